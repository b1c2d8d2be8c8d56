// Sets a melody in lines when the motif has a rhythm. Its copies are runs whose lengths are fixed,
// and easy bars go around them. A line has as many bars as will fit.
//
// A motif that has none goes to phrasing_without_rhythm.stet.
import random { Rng }
import ./rhythm { Length, Meter, Phrase, Rhythm }
import ./staff

// The notes from `start` have to have this rhythm, and stay on one line.
pub data Run { start: Int, timing: Rhythm }

// A bar or a part of one, between two offsets, and how many notes it's to have.
data Span { from: Int, to: Int, note_count: Int }

// As crowded as 23 notes in eight bars of 2/4, which a melody without a rhythm can have.
const max_line_width = 702

// Not even eighths could fit more.
const max_line_notes = 31

// A line with fewer notes looks empty.
const min_line_notes = 6

fn fewest_notes(meter: Meter, from: Int, to: Int) -> Int {
  rhythm.easy_fillings(meter, from, to).map(lengths => lengths.size).min()
    else panic("eighths can fill any time")
}

// The fewest notes that lead from a bar line up to a run, and from its end to the next bar line.
fn notes_before(timing: Rhythm, meter: Meter) -> Int { fewest_notes(meter, 0, timing.offset) }

fn notes_after(timing: Rhythm, meter: Meter) -> Int {
  end = timing.end_offset(meter)
  if end == 0 { 0 } else { fewest_notes(meter, end, meter.bar_eighths()) }
}

// How many notes it takes for a line to be able to end between two runs, on a note that fills its
// bar. There's no run before the melody's first gap, or after its last.
pub fn min_gap(before: Rhythm?, after: Rhythm?, meter: Meter) -> Int {
  finishing = before.map(timing => notes_after(timing, meter)) else 0
  leading = after.map(timing => notes_before(timing, meter)) else 0
  finishing + 1 + leading
}

// Up to three notes for every two beats, which is about as busy as a melody without a rhythm.
fn Span.most_notes(self) -> Int { (3 * (@to - @from)).ceil_div(4) }

// Picks easy lengths for notes that begin at the offset `from`, cross or reach a bar line, and end
// at the offset `to`.
fn pick_between(meter: Meter, note_count: Int, from: Int, to: Int, edit rng: Rng) -> List<Length> {
  bar = meter.bar_eighths()
  var spans = List<Span>()
  if from > 0 {
    spans.push(Span { from, to: bar, note_count: fewest_notes(meter, from, bar) })
  }

  spans.push(Span { from: 0, to, note_count: fewest_notes(meter, 0, to) })
  while spans.sum(span => span.most_notes()) < note_count {
    spans.insert(spans.size - 1, Span { from: 0, to: bar, note_count: 1 })
  }

  for _ in spans.sum(span => span.note_count)..note_count {
    spare = spans.map(span => F64(span.most_notes() - span.note_count))
    spans[rng.weighted(spare) else panic("the bars have room for every note")].note_count += 1
  }

  var lengths = List<Length>()
  for span in spans {
    fitting =
      rhythm.easy_fillings(meter, span.from, span.to).filter(easy => easy.size == span.note_count)
    lengths.append(rng.choice(fitting) else panic("an easy bar has that many notes there"))
  }

  lengths
}

// Picks the line of notes `start..end`. The last fills its bar, where the singers can breathe.
fn pick_line_around(meter: Meter, start: Int, end: Int, runs: [Run], edit rng: Rng) -> Phrase {
  var lengths = List<Length>(), offset = 0
  for run in runs {
    if run.start < start or run.start >= end { continue }
    gap = run.start - start - lengths.size
    lengths.append(pick_between(meter, gap, offset, run.timing.offset, edit rng))
    lengths.extend(run.timing.lengths)
    offset = run.timing.end_offset(meter)
  }

  lengths.append(pick_between(meter, end - 1 - start - lengths.size, offset, 0, edit rng))
  lengths.push(rhythm.length_of(meter.bar_eighths()))
  Rhythm { lengths }.bars(meter) catch _ { panic("no note crosses a bar line") }
}

// Whether a line may end with each note. A run shares its line with the rest of its bars.
fn can_end_line(meter: Meter, note_count: Int, runs: [Run]) -> List<Bool> {
  var can_end = List.filled(note_count, true)
  for run in runs {
    first = run.start - notes_before(run.timing, meter)
    end = run.start + run.timing.lengths.size + notes_after(run.timing, meter)
    for at in first..end { can_end[at] = false }
  }

  can_end
}

// Picks the line that begins at `start`. It's as long as will fit, to save paper, unless that
// leaves just a few notes for the last line.
fn pick_next_line(
  meter: Meter,
  width: Int,
  start: Int,
  runs: [Run],
  can_end: [Bool],
  edit rng: Rng,
) -> Phrase {
  left = can_end.size - start
  var fitting = List<Phrase>(), most = 0
  for size in 1..=min(left, max_line_notes) {
    if not can_end[start + size - 1] { continue }
    phrase = pick_line_around(meter, start, start + size, runs, edit rng)
    if staff.natural_width(phrase) > width { continue }
    fitting.push(phrase)
    most = size
  }

  share = if most < left < most + min_line_notes { left.ceil_div(2) } else { most }
  fitting.min_by(phrase => (phrase.sum(bar => bar.size) - share).abs())
    else panic("any one run fits on a line")
}

// Returns the lines for a melody. Its runs are in order, with `min_gap` notes or more around each.
// No line needs more than `room`, since squeezing it could push a flag into the next note.
pub fn set_around_runs(
  meter: Meter,
  room: Int,
  note_count: Int,
  runs: [Run],
  edit rng: Rng,
) -> List<Phrase> {
  claim rhythm.are_full(result, meter)
  claim rhythm.note_count_of(result) == note_count

  can_end = can_end_line(meter, note_count, runs)
  var phrases = List<Phrase>(), start = 0
  while start != note_count {
    phrase = pick_next_line(meter, min(room, max_line_width), start, runs, can_end, edit rng)
    if phrase.any(bar => bar.sum(length => length.eighths) != meter.bar_eighths()) {
      panic("a bar isn't full")
    }

    start += phrase.sum(bar => bar.size)
    phrases.push(phrase)
  }

  phrases
}
