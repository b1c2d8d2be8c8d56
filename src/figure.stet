// The runs of notes that are planted in a melody, with gaps between them.
import random { Rng }
import ./motif { Disguise }
import ./pitch { Pitch }
import ./puzzle { Request }
import ./rhythm { Rhythm }

pub data Figure {
  notes: List<Pitch>,
  timing: Rhythm? = none,  // The lengths that it has to have, from its first note.
  flaw: Flaw? = none,      // Only a near miss has one.
}

// A near miss would be `echo`, but for its note at `wrong_note`.
pub data Flaw { echo: List<Pitch>, wrong_note: Size }

// Returns the rhythm of this echo and of any near miss of it, if the motif has one.
pub fn timing_of(echo: [Pitch], request: Request) -> Rhythm? {
  tune = try request.rhythm
  if request.mirrors(echo) { tune.mirrored(request.meter) } else { tune }
}

fn pick_copy(disguise: Disguise, request: Request, edit rng: Rng) -> List<Pitch> {
  rng.choice(motif.copies(request.motif, disguise, request.range.low, request.range.high))
    else panic("every learned disguise fits the range")
}

pub fn pick_echo(disguise: Disguise, request: Request, edit rng: Rng) -> Figure {
  notes = pick_copy(disguise, request, edit rng)
  timing = timing_of(notes, request)
  Figure { notes, timing }
}

// Moves one note of an echo by a step or two. Returns none if that's no good as a near miss.
pub fn pick_near_miss(disguise: Disguise, request: Request, edit rng: Rng) -> Figure? {
  echo = pick_copy(disguise, request, edit rng)
  at = rng.below(echo.size)
  shifts = [-2, -1, -1, 1, 1, 2]
  moved = echo[at] + shifts[rng.below(shifts.size)]
  if not request.range.has(moved) { return none }
  var notes = copy echo
  notes[at] = moved
  if motif.resembles(notes, request.motif) { return none }
  Figure { notes, timing: timing_of(echo, request), flaw: Flaw { echo, wrong_note: at } }
}

// Returns the scale's nearest home note, or the note itself if the range has none.
pub fn home_near(note: Pitch, request: Request) -> Figure {
  var homes = List<Pitch>()
  for step in request.range.low..=request.range.high {
    if pitch.letter_of(step) == request.scale.tonic() { homes.push(step) }
  }

  Figure { notes: [homes.min_by(home => (home - note).abs()) else note] }
}
