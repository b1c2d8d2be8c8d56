// Meters, the lengths of notes, and the bars and rhythms that are made of them, including the easy
// bars that fill a melody.

pub table Meter | beats: Int {
  two_four      | 2
  three_four    | 3
  four_four     | 4
}

pub table Length | eighths: Int | text: Str {
  eighth         | 1            | "e"
  quarter        | 2            | "q"
  dotted_quarter | 3            | "q."
  half           | 4            | "h"
  dotted_half    | 6            | "h."
  whole          | 8            | "w"
}

pub type Bar = List<Length>

// The bars that are printed on one line.
pub type Phrase = List<Bar>

// The lengths of a run of notes, which begins `offset` eighths after a bar line.
pub data Rhythm { lengths: List<Length>, offset: Int = 0 }

// The first note that would cross a bar line, counted from 0.
pub data Crossing { at: Int }

pub const eighths_per_beat = 2

// Bars that a class can clap, as the number of eighths in each note. Each meter has one for every
// number of notes that fits, and an eighth that's on a beat is always the first of a pair.
pub const easy_bars: List<Bar> = """
  4 22 31 112 211 1111
  6 42 24 222 312 114 1122 2112 2211 11112 11211 21111 111111
  8 44 62 224 422 314 2222 3122 2231 2114 11222 22112 21122 11114 31112 112112 111122 211112 221111 1111112 1121111 1111211 11111111
  """.words()
  .map(word => word.bytes.map(digit => length_of(digit - '0')))

pub fn length_of(eighths: Int) -> Length {
  Length.all.first_where(length => length.eighths == eighths) else panic("no note is that long")
}

pub fn Meter.text(self) -> Text { "{@beats}/4" }

pub fn parse_meter(text: Str) -> Meter? { Meter.all.first_where(meter => meter.text() == text) }

pub fn parse_length(text: Str) -> Length? { Length.all.first_where(length => length.text == text) }

pub fn Meter.bar_eighths(self) -> Int { @beats * eighths_per_beat }

// How many eighths after a bar line the last note ends.
pub fn Rhythm.end_offset(self, meter: Meter) -> Int {
  (@offset + @lengths.sum(length => length.eighths)) % meter.bar_eighths()
}

// From last to first, and ending as far before a bar line as this begins after one.
pub fn Rhythm.mirrored(self, meter: Meter) -> Rhythm {
  Rhythm {
    lengths: @lengths.reversed(),
    offset: (-@end_offset(meter)).floor_mod(meter.bar_eighths()),
  }
}

// Whether a bar line falls inside this note.
pub spec fn crosses(timing: Rhythm, at: Int, meter: Meter) -> Bool {
  0 <= at < timing.lengths.size and {
    onset = timing.offset + timing.lengths[..at].sum(length => length.eighths)
    onset % (2 * meter.beats) + timing.lengths[at].eighths > 2 * meter.beats
  }
}

// Cuts the notes at the bar lines. The first and last bars may be incomplete.
pub fn Rhythm.bars(self, meter: Meter) -> List<Bar> {
  require 0 <= @offset < meter.bar_eighths()
  claim succeeds == every at in 0..@lengths.size { not crosses(self, at, meter) }

  var bars = List<Bar>(), bar = List<Length>(), time = @offset
  for at, length in @lengths {
    invariant time == (@offset + @lengths[..at].sum(each => each.eighths)) % (2 * meter.beats)

    bar.push(length)
    time += length.eighths
    if time > meter.bar_eighths() { fail Crossing { at } }
    if time == meter.bar_eighths() {
      bars.push(replace(edit bar, []))
      time = 0
    }
  }

  if not bar.is_empty() { bars.push(bar) }
  bars
}

pub spec fn is_full(bar: Bar, meter: Meter) -> Bool {
  bar.sum(length => length.eighths) == 2 * meter.beats
}

pub spec fn are_full(phrases: [Phrase], meter: Meter) -> Bool {
  every phrase in phrases {
    every bar in phrase { is_full(bar, meter) }
  }
}

pub spec fn note_count_of(phrases: [Phrase]) -> Int {
  phrases.sum(phrase => phrase.sum(bar => bar.size))
}

pub fn lengths_of(phrases: [Phrase]) -> List<Length> {
  phrases.flat_map(phrase => phrase).flat_map(bar => bar)
}

// Returns each way that the easy bars fill the time between two offsets in a bar. Half a beat at
// either end gets an eighth.
pub fn easy_fillings(meter: Meter, from: Int, to: Int) -> List<List<Length>> {
  (lead, trail) = (from % eighths_per_beat, to % eighths_per_beat)
  var fillings = List<List<Length>>()
  for bar in easy_bars {
    var inside = List.filled(lead, Length.eighth), time = 0
    for length in bar {
      if from + lead <= time and time + length.eighths <= to - trail { inside.push(length) }
      time += length.eighths
    }

    inside.grow_by(trail, :eighth)
    if time == meter.bar_eighths() and inside.sum(length => length.eighths) == to - from {
      fillings.push_unique(inside)
    }
  }

  fillings
}
