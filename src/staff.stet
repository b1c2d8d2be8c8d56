// Draws one line of music, with x from its left end and y from its middle line.
import markup
import ./glyphs
import ./pitch { Pitch }
import ./rhythm { Bar, Length, Meter, Rhythm }
import ./scale { Scale }

// `signature_drop` is how many steps lower its sharps and flats stand than the treble clef's.
pub table Clef | middle_line: Pitch | signature_drop: Int {
  treble       | 34                 | 0
  bass         | 22                 | 2
}

pub data Staff { clef: Clef, scale: Scale }

// A drawn line. `xs` has the center of each note, and its ink stays between `top` and `bottom`.
pub data Line { marks: List<Html>, xs: List<Int> = [], top: Int = -37, bottom: Int = 37 }

const middle_c = 28
const step_height = 5
const stem_length = 33
const stem_offset = 6
const max_beam_slope = 7
const accidental_width = 10
const bar_padding = 16
const meter_width = 20

// Where each sharp or flat of a signature stands, in steps above the treble clef's middle line.
const sharp_steps = [4, 1, 5, 2, -1, 3, 0]
const flat_steps = [0, 3, -1, 2, -2, 1, -3]

// A note's share of the line's width.
table room(length: Length) -> Int {
  :eighth               => 22
  :quarter              => 30
  :dotted_quarter       => 36
  :half or :dotted_half => 42
  :whole                => 48
}

// A line of these bars is stretched or squeezed from this width.
pub fn natural_width(bars: [Bar]) -> Int {
  bars.sum(bar => bar_padding + bar.sum(length => room(length)))
}

pub fn clef_for(low: Pitch, high: Pitch) -> Clef {
  if low + high >= 2 * middle_c { :treble } else { :bass }
}

pub fn Staff.y(self, note: Pitch) -> Int { (@clef.middle_line - note) * step_height }

// Where the clef and the key signature end.
fn Staff.opening_width(self) -> Int { 46 + @scale.signature.abs() * accidental_width }

// What's left for the bars of a line that shows its meter.
pub fn Staff.room_for_bars(self, width: Int) -> Int { width - @opening_width() - meter_width }

fn Staff.blank_line(self, width: Int) -> Line {
  var marks = List<Html>()
  for y in -20..=20 by 10 {
    marks.push(
      "<line class='staff' x2='{width}' y1='{y}' y2='{y}' stroke='#000' stroke-width='0.9'/>"
    )
  }

  marks.push(glyphs.at(21, 0, match @clef {
    :treble => glyphs.treble_clef
    :bass => glyphs.bass_clef
  }))

  (steps, sign) = if @scale.signature > 0 {
    (sharp_steps, glyphs.sharp)
  } else {
    (flat_steps, glyphs.flat)
  }

  for i in 0..@scale.signature.abs() {
    marks.push(
      glyphs.at(46 + i * accidental_width, (@clef.signature_drop - steps[i]) * step_height, sign)
    )
  }

  Line { marks }
}

fn Line.reach(edit self, y: Int) {
  @top = min(@top, y)
  @bottom = max(@bottom, y)
}

fn Line.add_head(edit self, x: Int, y: Int, length: Length) {
  for distance in 30..=y.abs() by 10 {
    ledger_y = distance * y.sign()
    @marks.push(
      "<line class='ledger' x1='{x - 10}' x2='{x + 10}' y1='{ledger_y}' y2='{ledger_y}' stroke='#000' stroke-width='1.1'/>"
    )
  }

  head = match length {
    :eighth | :quarter | :dotted_quarter => glyphs.black_head
    :half | :dotted_half => glyphs.half_head
    :whole => glyphs.whole_head
  }

  @marks.push("<g class='note {length.name}' transform='translate({x} {y})'>{head}</g>")
  if length is :dotted_quarter | :dotted_half {
    dot_y = if y % 10 == 0 { y - step_height } else { y }  // A dot always stands in a space.
    @marks.push("<circle cx='{x + 13}' cy='{dot_y}' r='1.9'/>")
  }

  @xs.push(x)
  @reach(y - 2 * step_height)  // Room for a dot, or the key's ring.
  @reach(y + step_height)
}

// Stems point toward the middle line. This is -1 for up, and 1 for down.
fn stem_direction(y: Int) -> Int {
  if y > 0 { -1 } else { 1 }
}

fn Line.add_stem(edit self, x: Int, y: Int, tip: Int) {
  @marks.push(
    "<line x1='{x}' x2='{x}' y1='{y + (tip - y).sign()}' y2='{tip}' stroke='#000' stroke-width='1.2'/>"
  )
  @reach(tip)
}

fn Line.add_note(edit self, x: Int, y: Int, length: Length) {
  @add_head(x, y, length)
  if length == :whole { return }
  direction = stem_direction(y)
  stem_x = x - direction * stem_offset
  tip = direction * max(direction * y + stem_length, 0)
  @add_stem(stem_x, y, tip)
  if length == :eighth {
    @marks.push(
      glyphs.at(stem_x, tip, if direction < 0 { glyphs.up_flag } else { glyphs.down_flag })
    )
  }
}

// Adds two eighths under a beam.
fn Line.add_pair(edit self, heads: [(Int, Int); 2]) {
  direction = stem_direction(heads[0].1 + heads[1].1)
  nearest = max(direction * heads[0].1, direction * heads[1].1)  // The head that's nearer the beam.
  var tips = List<(Int, Int)>()
  for (x, y) in heads {
    slope = min(nearest - direction * y, max_beam_slope)
    tip = direction * (max(nearest + stem_length, max_beam_slope) - slope)
    @add_head(x, y, :eighth)
    @add_stem(x - direction * stem_offset, y, tip)
    tips.push((x - direction * stem_offset, tip))
  }

  ((x1, y1), (x2, y2)) = (tips[0], tips[1])
  @marks.push(
    "<path class='beam' d='M{x1} {y1}L{x2} {y2}v{-4 * direction}L{x1} {y1 - 4 * direction}z' stroke='#000' stroke-width='1.2'/>"
  )
}

// Only two eighths that fill a beat are beamed. The bar has to begin on a beat.
fn Line.add_bar(edit self, bar: Bar, heads: [(Int, Int)]) {
  var at = 0
  while at < bar.size {
    is_on_beat = bar[..at].sum(length => length.eighths) % rhythm.eighths_per_beat == 0
    if is_on_beat and bar[at..] is [:eighth, :eighth, ..] {
      @add_pair([heads[at], heads[at + 1]])
      at += 2
    } else {
      @add_note(heads[at].0, heads[at].1, bar[at])
      at += 1
    }
  }
}

fn Line.add_bar_line(edit self, x: Int) {
  @marks.push(
    "<line class='bar' x1='{x}' x2='{x}' y1='-20' y2='20' stroke='#000' stroke-width='1.2'/>"
  )
}

fn Line.add_meter(edit self, left: Int, meter: Meter) {
  @marks.push(
    "<g font-family='Times New Roman, Liberation Serif, serif' font-size='29' font-weight='bold' text-anchor='middle'><text x='{left + 9}'>{meter.beats}</text><text x='{left + 9}' y='20'>4</text></g>"
  )
}

// Draws note heads with no stems or bars, for notes that have no rhythm.
pub fn Staff.draw_pitches(self, notes: [Pitch], width: Int) -> Line {
  var line = @blank_line(width)
  spacing = (width - @opening_width()) / notes.size
  for at, note in notes {
    line.add_head(@opening_width() + spacing / 2 + at * spacing, @y(note), :quarter)
  }

  line
}

// Draws a few notes in their rhythm. They're evenly spaced, so that each has room for its name.
pub fn Staff.draw_rhythm(self, notes: [Pitch], timing: Rhythm, meter: Meter, width: Int) -> Line {
  require notes.size == timing.lengths.size

  var line = @blank_line(width)
  line.add_meter(@opening_width(), meter)
  left = @opening_width() + meter_width
  spacing = (width - left) / notes.size

  // A head stands left of the middle of its space, since a dot or a flag may follow it.
  heads = List.filled_by(notes.size, at => (left + at * spacing + spacing * 2 / 5, @y(notes[at])))
  bars = timing.bars(meter) catch _ { panic("no note of a request's rhythm crosses a bar line") }
  for bar in bars {
    line.add_bar(bar, heads[line.xs.size..])
    if line.xs.size < notes.size {
      line.add_bar_line(left + line.xs.size * spacing)
    } else if timing.end_offset(meter) == 0 {
      line.add_bar_line(width)
    }
  }

  line
}

// Draws a line of bars. The first line of a melody has a `meter` to show.
pub fn Staff.draw_bars(
  self,
  notes: [Pitch],
  bars: [Bar],
  width: Int,
  meter: Meter?,
  is_last: Bool,
) -> Line {
  require notes.size == bars.sum(bar => bar.size)

  var line = @blank_line(width), left = @opening_width()
  if meter is some(shown) {
    line.add_meter(left, shown)
    left += meter_width
  }

  total_room = natural_width(bars)
  var used = 0
  for bar in bars {
    used += bar_padding
    var heads = List<(Int, Int)>()
    for length in bar {
      heads.push((left + used * (width - left) / total_room, @y(notes[line.xs.size + heads.size])))
      used += room(length)
    }

    line.add_bar(bar, heads)
    line.add_bar_line(left + used * (width - left) / total_room)
  }

  if is_last {
    line.marks.push("<path d='M{width - 4} -20h4v40h-4zM{width - 9} -20h1.2v40h-1.2z'/>")
  }

  line
}
