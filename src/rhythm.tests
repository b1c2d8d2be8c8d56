expect parse_meter("3/4") == :three_four
expect parse_meter("6/8") is none

test "an eighth on a beat has a second one to be beamed to" {
  for bar in easy_bars {
    var time = 0
    for at, length in bar {
      if length == :eighth and time % 2 == 0 { expect bar[at + 1] == :eighth }
      time += length.eighths
    }
  }
}

fn written(text: Str, offset: Int = 0) -> Rhythm {
  Rhythm { lengths: text.words().map(word => parse_length(word) else panic("no length")), offset }
}

fn Rhythm.text(self, meter: Meter) -> Text {
  @bars(meter).map(bar => bar.map(length => length.text).join(" ")).join(" | ")
}

expect written("e q q. h h. w").lengths.map(length => length.eighths) == [1, 2, 3, 4, 6, 8]
expect ["", "e.", "w.", "q..", "Q", "4"].all(word => parse_length(word) is none)

test "a rhythm is cut at the bar lines, and so is its mirror image" {
  london_bridge = written("q. e q q q q")
  expect london_bridge.text(:four_four) == "q. e q q | q q"
  expect london_bridge.mirrored(:four_four).text(:four_four) == "q q | q q e q."
  expect london_bridge.mirrored(:four_four).offset == 4

  birthday = written("e e q q q h", 4)
  expect birthday.text(:three_four) == "e e | q q q | h"
  expect birthday.mirrored(:three_four).text(:three_four) == "h | q q q | e e"
  expect birthday.mirrored(:three_four).offset == 2
}

test "the first note that crosses a bar line is named" {
  expect written("q q q h q").bars(:four_four) fails Crossing { at: 3 }
  expect written("w w w w w").bars(:three_four) fails Crossing { at: 0 }
  expect written("e e e e h", 2).bars(:four_four) fails Crossing { at: 4 }
}
