// The ending that walks down the scale to its home note: sol, fa, mi, re, do.
import ./pitch { Pitch }
import ./scale { Scale }

pub const steps_down = 4

// Whether the last five notes go down by step to the home note. The claims are judged by this
// definition, so the code doesn't share it.
pub spec fn walks_home(notes: [Pitch], scale: Scale) -> Bool {
  last = notes.size - 1
  notes.size >= 5
    and is_home(notes[last], scale)
    and every back in 1..5 { notes[last - back] == notes[last] + back }
}

// Whether there's a home note from `low` up, with the scale's fifth note no higher than `high`.
pub spec fn has_room(low: Int, high: Int, scale: Scale) -> Bool {
  any home in low..high - 3 { is_home(home, scale) }
}

spec fn is_home(step: Int, scale: Scale) -> Bool {
  0 <= step <= pitch.highest and pitch.letter_of(step) == scale.tonic()
}

// Whether the melody ends with a cadence, in any octave.
pub fn ends(notes: [Pitch], scale: Scale) -> Bool {
  claim result == walks_home(notes, scale)

  if notes.size <= steps_down { return false }
  for at in notes.size - steps_down..notes.size {
    if notes[at] != notes[at - 1] - 1 { return false }
  }

  pitch.letter_of(notes[notes.size - 1]) == scale.tonic()
}

// Returns the cadence in each octave that fits between `low` and `high`, from the lowest up.
pub fn within(low: Pitch, high: Pitch, scale: Scale) -> List<List<Pitch>> {
  claim result.is_empty() != has_room(low, high, scale)
  claim every notes in result { notes.size == 5 and walks_home(notes, scale) }
  claim every home in low..high - 3 {
    if is_home(home, scale) {
      any notes in result { notes[4] == home }
    }
  }

  var found = List<List<Pitch>>()
  for home in low..=high - steps_down {
    if pitch.letter_of(home) != scale.tonic() { continue }
    found.push(List.filled_by(steps_down + 1, at => Pitch(home + steps_down - at)))
  }

  found
}

// Widens a range by the fewest steps that make room for a cadence, and downward in a tie.
pub fn make_room(low: Pitch, high: Pitch, scale: Scale) -> (Pitch, Pitch) {
  claim result.0 <= low and high <= result.1 and has_room(result.0, result.1, scale)
  claim if has_room(low, high, scale) { result == (low, high) }

  // No other octave needs fewer steps, or as few and more of them downward.
  claim every home in 0..pitch.highest - 3 {
    if is_home(home, scale) {
      (bottom, top) = (min(low, home), max(high, home + 4))
      result.1 - result.0 < top - bottom
        or (result.1 - result.0 == top - bottom and result.0 <= bottom)
    }
  }

  within(0, pitch.highest, scale)
      .map(notes => (min(low, notes[steps_down]), max(high, notes[0])))
      .min_by(((bottom, top)) => (top - bottom, bottom))
    else panic("every scale has a cadence on the staff")
}
