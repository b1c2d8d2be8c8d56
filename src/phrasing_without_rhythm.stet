// Sets a melody in lines when the motif has no rhythm, so that any note may have any length. Every
// line has the same number of easy bars.
//
// A motif that has one goes to phrasing_with_rhythm.stet. Seeds depend on each way's own choices,
// so neither can stand in for the other.
import random { Rng }
import ./rhythm { Bar, Meter, Phrase }

table bars_per_line(meter: Meter) -> Int {
  :two_four                 => 8
  :three_four or :four_four => 4
}

// A line gets about this many notes at most, which leaves room to read them.
table notes_per_line(meter: Meter) -> Int {
  :two_four   => 22
  :three_four => 15
  :four_four  => 20
}

// Enough for a note in each bar of one line, in any meter.
const min_notes = 8

fn pick_easy_bar(meter: Meter, note_count: Int, edit rng: Rng) -> Bar {
  claim rhythm.is_full(result, meter) and result.size == note_count

  eighths = meter.bar_eighths()
  fitting = rhythm.easy_bars.filter(
    bar => bar.size == note_count and bar.sum(length => length.eighths) == eighths
  )
  fitting[rng.below(fitting.size)]
}

// Picks one line's bars. The last is one long note, where the singers can breathe.
fn pick_easy_line(meter: Meter, note_count: Int, edit rng: Rng) -> Phrase {
  claim every bar in result { rhythm.is_full(bar, meter) }
  claim result.sum(bar => bar.size) == note_count

  most_in_bar = meter.bar_eighths()
  var bars = List<Bar>(), left = note_count - 1
  for later_bars in reverse 1..bars_per_line(meter) - 1 {
    // Stay near an even share, and leave as many notes as the later bars can hold.
    share = (left + rng.below(later_bars + 1)) / (later_bars + 1)
    fewest = max(max(share - 1, 1), left - later_bars * most_in_bar)
    most = min(min(share + 1, most_in_bar), left - later_bars)
    count = rng.between(fewest, most)
    bars.push(pick_easy_bar(meter, count, edit rng))
    left -= count
  }

  bars.push(pick_easy_bar(meter, left, edit rng))
  bars.push(pick_easy_bar(meter, 1, edit rng))
  bars
}

// Returns where the line that begins at `start` should end, so that the lines come out about even.
fn even_break(meter: Meter, start: Int, can_start_line: [Bool]) -> Int {
  left = can_start_line.size - start
  if left <= notes_per_line(meter) { return can_start_line.size }
  even_end = start + left.ceil_div(left.ceil_div(notes_per_line(meter)))
  shift = [0, -1, 1, -2, 2, -3, 3].first_where(nearby => can_start_line[even_end + nearby])
    else panic("one of any six notes in a row can start a line")
  even_end + shift
}

// Returns the lines for a melody, given whether each of its notes may start a line.
pub fn set_evenly(meter: Meter, can_start_line: [Bool], edit rng: Rng) -> List<Phrase> {
  require can_start_line.size >= min_notes
  claim rhythm.are_full(result, meter)
  claim rhythm.note_count_of(result) == can_start_line.size

  var phrases = List<Phrase>(), start = 0
  while start != can_start_line.size {
    end = even_break(meter, start, can_start_line)
    phrases.push(pick_easy_line(meter, end - start, edit rng))
    start = end
  }

  phrases
}
