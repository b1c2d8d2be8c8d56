// The notes that a melody may use, and the clef that they're written in.
import ./cadence
import ./motif { Motif }
import ./pitch { Pitch }
import ./scale { Scale }
import ./staff { Clef }

pub data Range { low: Pitch, high: Pitch, clef: Clef }

pub fn Range.new(low: Pitch, high: Pitch) -> Range {
  Range { low, high, clef: staff.clef_for(low, high) }
}

pub fn Range.has(self, note: Int) -> Bool { @low <= note <= @high }

// Leaves two steps below the motif and three above, and at least an octave, so it has a home note.
fn around(tune: Motif) -> Range {
  claim every note in tune { result.low <= note <= result.high }
  claim result.high - result.low >= 7

  bottom = tune.min() else panic("a motif has notes")
  top = tune.max() else panic("a motif has notes")
  low = (bottom - 2).clamp(0, pitch.highest - pitch.steps_per_octave)
  Range(low, min(max(top + 3, low + pitch.steps_per_octave), pitch.highest))
}

// Returns the range for a teacher who gives none. It keeps its clef if it grows for a cadence.
pub fn default_for(tune: Motif, scale: Scale, has_cadence: Bool) -> Range {
  plain = around(tune)
  if not has_cadence { return plain }
  (low, high) = cadence.make_room(plain.low, plain.high, scale)
  Range { ..plain, low, high }
}
