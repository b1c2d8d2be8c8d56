expect parse_meter("3/4") == :three_four
expect parse_meter("6/8") is none

test "an eighth on a beat has a second one to be beamed to" {
  for bar in patterns {
    var time = 0
    for at, length in bar {
      if length == :eighth and time % 2 == 0 { expect bar[at + 1] == :eighth }
      time += length.eighths
    }
  }
}

test "a line can hold any number of notes that fits its bars" {
  meter = each(Meter.all)
  var rng = random.new(1)
  for note_count in meter.bars_per_line..=(meter.bars_per_line - 1) * meter.beats * 2 + 1 {
    for _ in 0..50 {
      bars = draw_line(meter, note_count, edit rng)
      expect bars.size == meter.bars_per_line
      expect bars.flat_map(bar => bar).size == note_count
      expect bars.all(bar => bar.sum(length => length.eighths) == meter.beats * 2)
    }
  }
}

test "lines are whole, and start only where they may, even if that's just every sixth note" {
  meter = each(Meter.all)
  offset = each(0..6)
  var rng = random.new(offset)
  for note_count in min_notes..150 {
    can_start_line = List.filled_by(note_count, at => at == 0 or at % 6 == offset)
    var start = 0
    for line in draw(meter, can_start_line, edit rng) {
      expect can_start_line[start] and line.size == meter.bars_per_line
      start += line.sum(bar => bar.size)
    }

    expect start == note_count
  }
}

fn written(text: Str, offset: Int = 0) -> Rhythm {
  Rhythm { lengths: text.words().map(word => parse_length(word) else panic("no length")), offset }
}

fn Rhythm.text(self, meter: Meter) -> Text {
  @bars(meter).map(bar => bar.map(length => length.text).join(" ")).join(" | ")
}

expect written("e q q. h h. w").lengths.map(length => length.eighths) == [1, 2, 3, 4, 6, 8]
expect ["", "e.", "w.", "q..", "Q", "4"].all(word => parse_length(word) is none)

test "a rhythm is cut at the bar lines, and so is its mirror image" {
  london_bridge = written("q. e q q q q")
  expect london_bridge.text(:four_four) == "q. e q q | q q"
  expect london_bridge.mirrored(:four_four).text(:four_four) == "q q | q q e q."
  expect london_bridge.mirrored(:four_four).offset == 4

  birthday = written("e e q q q h", 4)
  expect birthday.text(:three_four) == "e e | q q q | h"
  expect birthday.mirrored(:three_four).text(:three_four) == "h | q q q | e e"
  expect birthday.mirrored(:three_four).offset == 2
}

test "the first note that crosses a bar line is named" {
  expect written("q q q h q").bars(:four_four) fails Crossing { at: 3 }
  expect written("w w w w w").bars(:three_four) fails Crossing { at: 0 }
  expect written("e e e e h", 2).bars(:four_four) fails Crossing { at: 4 }
}
