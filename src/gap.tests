import ./helpers { usual }

// A motif that a singable line falls into all the time.
const rising = Request {
  ..usual,
  motif: [10, 11, 12, 13, 14],
  learned: [:higher],
  echo_count: 1,
  near_miss_count: 0,
  range: Range(0, 69),
}

test "an accidental copy is repaired, by moving only notes of the gap" (seed: u32) {
  var notes: List<Pitch> = [10, 11, 12, 13, 14, 15, 16], rng = random.new(seed)
  expect find_accident(notes, 2, 5, rising.motif) == 0
  if repair(edit notes, 2, 5, rising, edit rng) {
    expect find_accident(notes, 2, 5, rising.motif) is none
  }

  expect notes[..2] == [10, 11] and notes[5..] == [15, 16]
}

test "any two notes can be joined, by steps and thirds that make no copy" {
  var rng = random.new(1)
  for from in 0..=69 by 3 {
    for to in 0..=69 {
      middle = fill([from], [to], 2, rising, edit rng) else panic("not repaired")
      var notes: List<Pitch> = [from]
      notes.extend(middle)
      notes.push(to)
      for at in 1..notes.size {
        expect (notes[at] - notes[at - 1]).abs() <= 2
        expect not motif.resembles(notes[at - 1..].first_items(5), rising.motif)
      }
    }
  }
}

test "gives up when every filling is a copy" {
  flat = Request { ..rising, motif: [9, 9, 9, 9, 9], range: Range(9, 9) }
  var rng = random.new(1)
  expect fill(flat.motif, flat.motif, 2, flat, edit rng) is none
}
