import ./compose
import ./helpers { usual }
import ./puzzle { Request }
import ./range { Range }
import ./rhythm { Rhythm }

test "numbers the echoes in order, and gives identical disguises one bracket" {
  request = Request {
    ..usual,
    motif: [10, 11, 12, 13, 14],
    echo_count: 3,
    near_miss_count: 1,
    range: Range(8, 16),
  }

  parts: List<List<Pitch>> = [
    [12, 13, 14, 15, 16],
    [16, 16],
    [14, 13, 12, 11, 10],
    [10, 10],
    [11, 12, 14, 14, 15],
    [15, 14],
    [12, 11, 10, 9, 8],
  ]
  notes = parts.flat_map(part => part)
  miss = NearMiss { start: 14, echo: [11, 12, 13, 14, 15], wrong_note: 2 }
  made = Puzzle.checked(request, notes, [notes.map(_ => [:whole])], [miss])
  expect marks(made).map(mark => "{mark.start}: {mark.labels.join(" ")}") == [
    "0: 1. higher by 2 steps",
    "7: 2. upside down = backward",
    "14: near miss (higher)",
    "21: 3. upside down",
  ]
  expect marks(made).map(mark => mark.ink)
    == [color(:higher), color(:upside_down), near_miss_ink, color(:upside_down)]
}

test "a near miss is labeled backward just if it has the mirrored rhythm" (seed: u64) {
  // Backward, this motif is also upside down, and the range has room for no other such copy.
  request = Request {
    ..usual,
    motif: [10, 11, 12, 13, 14],
    learned: Disguise.all.filter(disguise => disguise != :higher),
    echo_count: 2,
    near_miss_count: 4,
    range: Range(10, 14),
    rhythm: Rhythm { lengths: [:eighth, :eighth, :eighth, :eighth, :half] },
  }

  (asked, label) = each(
    (request, "near miss (backward)"),
    (Request { ..request, learned: [:upside_down] }, "near miss (upside down)"),
    (Request { ..request, rhythm: none }, "near miss (upside down)"),
  )
  expect marks(compose.compose(asked, seed)).count(mark => mark.labels == [label]) == 4
}
