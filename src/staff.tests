const treble = Staff { clef: :treble, scale: Scale { signature: 0 } }

fn Line.count(self, text: Str) -> Int { Html.join(@marks).text().count(text) }

test "notes stand on the right lines" {
  expect treble.y(30) == 20 and treble.y(38) == -20  // E4 and F5
  bass = Staff { ..treble, clef: :bass }
  expect bass.y(18) == 20 and bass.y(26) == -20  // G2 and A3
}

expect clef_for(26, 35) == :treble
expect clef_for(18, 28) == :bass

test "a note outside the staff has ledger lines as far as its head" {
  (note, count) = each((29, 0), (28, 1), (27, 1), (26, 2), (39, 0), (40, 1), (42, 2))
  expect treble.draw_pitches([Pitch(note)], 200).count("ledger") == count
}

test "the signature has its sharps or flats" {
  signature = each(-7..=7)
  line = Staff { ..treble, scale: Scale { signature } }.draw_pitches([30], 300)
  expect line.count(glyphs.sharp.text()) == max(signature, 0)
  expect line.count(glyphs.flat.text()) == max(-signature, 0)
}

test "eighths are beamed within a beat, and flagged after a dotted note" {
  bar: Bar = [:dotted_quarter, :eighth, :eighth, :eighth, :quarter]
  line = treble.draw_bars([30, 31, 32, 33, 34], [bar], 400, none, false)
  expect line.count("beam") == 1 and line.count(glyphs.up_flag.text()) == 1
  expect line.xs.size == 5 and line.xs.is_sorted()
}

test "a line's extent covers a beam over a wide leap" {
  line = treble.draw_bars([14, 48], [[:eighth, :eighth]], 400, none, false)
  expect line.top == treble.y(48) - stem_length and line.bottom == treble.y(14) + step_height
}

test "an eighth that doesn't fill a beat with the next one has a flag" {
  cases: List<(Bar, Int, Int)> = [
    ([:eighth, :quarter, :eighth], 0, 2),
    ([:eighth, :dotted_quarter], 0, 1),
    ([:dotted_quarter, :eighth, :eighth, :dotted_quarter], 0, 2),  // A beat begins between them.
    ([:eighth, :eighth, :eighth, :quarter, :eighth], 1, 2),
  ]
  (bar, beams, flags) = each(cases)
  line = treble.draw_bars(bar.map(_ => Pitch(30)), [bar], 400, none, false)
  expect line.count("beam") == beams and line.count(glyphs.up_flag.text()) == flags
}

test "a motif has its meter, and a bar line wherever a bar ends" {
  // From beat 1, 2 or 3, these are `q q q | e e e`, `q q | q e e e` and `q | q q e e | e`.
  lengths: List<Length> = [:quarter, :quarter, :quarter, :eighth, :eighth, :eighth]
  (offset, bar_lines) = each((0, 1), (2, 1), (4, 2))
  line =
    treble.draw_rhythm(lengths.map(_ => Pitch(30)), Rhythm { lengths, offset }, :three_four, 330)
  expect line.count(">3</text>") == 1 and line.count("class='bar'") == bar_lines
  expect line.count("beam") == 1 and line.count(glyphs.up_flag.text()) == 1
}

test "a motif's notes have room for their names, under the widest signature" {
  staff = Staff { ..treble, scale: Scale { signature: 7 } }
  timing = Rhythm { lengths: [:eighth, :eighth, :whole, :whole, :whole, :whole], offset: 6 }
  line = staff.draw_rhythm([30, 31, 32, 33, 34, 35], timing, :four_four, 330)
  expect line.count("class='bar'") == 5
  for at in 1..6 { expect line.xs[at] - line.xs[at - 1] >= 32 }
}
