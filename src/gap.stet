// Joins two runs of notes with singable steps, and repairs any accidental copy that this makes.
import random { Rng }
import ./motif { Motif }
import ./pitch { Pitch }
import ./puzzle { Request, widest_move }
import ./range { Range }

const repairs_per_note = 4

// How much a singer likes a move of this many steps.
table ease(distance: Int) -> F64 {
  0    => 1.0
  1    => 10.0
  else => 2.5
}

// Returns the notes in the range that can follow `previous`, and reach `target` in `moves` more.
fn choices(previous: Pitch, target: Pitch, moves: Int, range: Range) -> List<Pitch> {
  var notes = List<Pitch>()
  for note in max(range.low, previous - widest_move)..=min(range.high, previous + widest_move) {
    if (target - note).abs() <= moves * widest_move { notes.push(note) }
  }

  notes
}

// Adds `size` notes that lead from the last of `notes` toward `target`.
fn walk(edit notes: List<Pitch>, size: Int, target: Pitch, request: Request, edit rng: Rng) {
  for moves in reverse 1..size + 1 {
    previous = notes[notes.size - 1]
    candidates = choices(previous, target, moves, request.range)
    weights = candidates.map(note => {
      distance = (target - note).abs()

      // Favor notes that leave nothing but steps to come, and a line that doesn't just rock.
      approach = if moves == 1 { ease(distance) } else if distance <= moves { 4.0 } else { 1.0 }
      is_rocking = notes.size >= 2 and note == notes[notes.size - 2]
      ease((note - previous).abs()) * approach * (if is_rocking { 0.3 } else { 1.0 })
    })

    notes.push(candidates[rng.weighted(weights) else panic("the target is within reach")])
  }
}

// Returns the start of a copy of the motif that uses a note of the gap, which is `first..end`.
fn find_accident(notes: [Pitch], first: Int, end: Int, tune: Motif) -> Int? {
  for start in max(first - tune.size + 1, 0)..end {
    if motif.resembles(notes[start..].first_items(tune.size), tune) { return start }
  }

  none
}

// Moves notes of the gap until no copy uses them, and returns whether that worked.
fn repair(edit notes: List<Pitch>, first: Int, end: Int, request: Request, edit rng: Rng) -> Bool {
  for _ in 0..repairs_per_note * (end - first) {
    start = find_accident(notes, first, end, request.motif) else return true
    at = rng.between(max(start, first), min(start + request.motif.size, end) - 1)
    others =
      choices(notes[at - 1], notes[at + 1], 1, request.range).filter(note => note != notes[at])
    if rng.choice(others) is some(note) { notes[at] = note }
  }

  false
}

// Returns at least `min_size` notes to go between two runs, or none if this try couldn't be
// repaired. Each run has to be as long as the motif, or else be one end of the melody. Then no copy
// can touch two gaps, and filling one can't spoil another.
//
// A long gap tends to fall behind and end in a rush of thirds, which can't be moved to repair a
// copy. One that `lingers` has more notes once it's there, so it can lead into `after` in any way.
pub fn fill(
  before: [Pitch],
  after: [Pitch],
  min_size: Int,
  request: Request,
  edit rng: Rng,
  lingers: Bool = false,
) -> List<Pitch>? {
  distance = (after[0] - before[before.size - 1]).abs()
  size = max(min_size, distance * 3 / 4)
  var notes = copy before
  walk(edit notes, size, after[0], request, edit rng)
  if lingers and size > min_size { walk(edit notes, min_size, after[0], request, edit rng) }
  (first, end) = (before.size, notes.size)
  notes.extend(after)
  if not repair(edit notes, first, end, request, edit rng) { return none }
  copy notes[first..end]
}
