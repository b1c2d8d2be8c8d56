// The motif, its disguises, and how to tell an echo from other notes.
import ./pitch { Pitch }

pub type Motif = List<Pitch> where 5 <= it.size <= 6

pub table Disguise | label: Str {
  higher           | "higher"
  upside_down      | "upside down"
  backward         | "backward"
}

// What each disguise means, in steps on the staff. The claims are judged by this definition, so the
// code doesn't share it.
pub spec fn wears(notes: [Pitch], disguise: Disguise, motif: Motif) -> Bool {
  notes.size == motif.size and match disguise {
    :higher => notes[0] > motif[0]
      and every i in 0..motif.size { notes[i] - notes[0] == motif[i] - motif[0] }
    :upside_down => every i in 0..motif.size { notes[i] - notes[0] == motif[0] - motif[i] }
    :backward => every i in 0..motif.size { notes[i] == motif[motif.size - 1 - i] }
  }
}

// Whether the notes have the motif's shape, at any height, either way up and in either direction.
pub spec fn has_shape(notes: [Pitch], motif: Motif) -> Bool {
  last = motif.size - 1
  notes.size == motif.size
    and (every i in 0..=last { notes[i] - notes[0] == motif[i] - motif[0] }
      or every i in 0..=last { notes[i] - notes[0] == motif[0] - motif[i] }
      or every i in 0..=last { notes[i] - notes[0] == motif[last - i] - motif[last] }
      or every i in 0..=last { notes[i] - notes[0] == motif[last] - motif[last - i] })
}

// Whether the notes are a copy of the model at some height.
fn is_parallel(notes: [Pitch], model: [Pitch]) -> Bool {
  if notes.size != model.size { return false }
  for i, note in notes {
    if note - model[i] != notes[0] - model[0] { return false }
  }

  true
}

// Whether the notes are the model's reflection in some line or space.
fn is_mirrored(notes: [Pitch], model: [Pitch]) -> Bool {
  if notes.size != model.size { return false }
  for i, note in notes {
    if note + model[i] != notes[0] + model[0] { return false }
  }

  true
}

pub fn is_disguised(notes: [Pitch], disguise: Disguise, motif: Motif) -> Bool {
  claim result == wears(notes, disguise, motif)

  match disguise {
    :higher => is_parallel(notes, motif) and notes[0] > motif[0]
    :upside_down => is_mirrored(notes, motif)
    :backward => notes == motif.reversed()
  }
}

// Whether a pupil could take these notes for an echo, whichever disguises the class has learned.
pub fn resembles(notes: [Pitch], motif: Motif) -> Bool {
  claim result == has_shape(notes, motif)

  // So a search for the shape can't overlook an echo.
  claim every disguise: Disguise {
    if wears(notes, disguise, motif) { result }
  }

  backward = motif.reversed()
  is_parallel(notes, motif)
    or is_mirrored(notes, motif)
    or is_parallel(notes, backward)
    or is_mirrored(notes, backward)
}

pub spec fn fits(
  notes: [Pitch],
  disguise: Disguise,
  motif: Motif,
  low: Pitch,
  high: Pitch,
) -> Bool {
  wears(notes, disguise, motif) and every note in notes { low <= note <= high }
}

// Returns every copy of the motif in this disguise that fits between `low` and `high`.
pub fn copies(motif: Motif, disguise: Disguise, low: Pitch, high: Pitch) -> List<List<Pitch>> {
  claim every notes in result { wears(notes, disguise, motif) }
  claim every notes in result {
    every note in notes { low <= note <= high }
  }

  // So a range is only said to have no room for a disguise when that's true.
  claim every notes: List<Pitch> {
    if fits(notes, disguise, motif, low, high) { result.has(notes) }
  }

  var found = List<List<Pitch>>()
  for first in low..=high {
    invariant every notes: List<Pitch> {
      if fits(notes, disguise, motif, low, high) and notes[0] < first { found.has(notes) }
    }

    steps: List<Int> = match disguise {
      :higher => motif.map(note => first + (note - motif[0]))
      :upside_down => motif.map(note => first - (note - motif[0]))
      :backward => motif.reversed().map(note => Int(note))
    }

    if steps[0] != first or (disguise == :higher and first <= motif[0]) { continue }
    if steps.all(step => low <= step <= high) { found.push(steps.map(step => Pitch(step))) }
  }

  found
}
