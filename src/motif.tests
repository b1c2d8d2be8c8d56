const tune: Motif = [10, 11, 12, 14, 11]

fn disguises(notes: [Pitch], motif: Motif) -> List<Disguise> {
  Disguise.all.filter(disguise => is_disguised(notes, disguise, motif))
}

expect disguises([13, 14, 15, 17, 14], tune) == [:higher]
expect disguises([10, 9, 8, 6, 9], tune) == [:upside_down]
expect disguises([15, 14, 13, 11, 14], tune) == [:upside_down]
expect disguises([11, 14, 12, 11, 10], tune) == [:backward]

test "a copy that's unchanged, lower or doubly disguised resembles an echo, but isn't one" {
  look_alikes: List<List<Pitch>> = [
    [10, 11, 12, 14, 11],
    [9, 10, 11, 13, 10],
    [12, 15, 13, 12, 11],
    [11, 8, 10, 11, 12],
  ]
  notes = each(look_alikes)
  expect resembles(notes, tune)
  expect disguises(notes, tune).is_empty()
}

expect not resembles([10, 11, 12, 14, 12], tune)
expect not resembles([10, 11, 12, 14], tune)

test "two disguises can make identical notes" {
  expect disguises([14, 13, 12, 11, 10], [10, 11, 12, 13, 14]) == [:upside_down, :backward]
  expect disguises([8, 8, 8, 8, 8], [7, 7, 7, 7, 7]) == [:higher, :upside_down]
}

test "lists the copies that fit in a range" {
  expect copies(tune, :higher, 9, 16) == [[11, 12, 13, 15, 12], [12, 13, 14, 16, 13]]
  expect copies(tune, :higher, 0, 14).is_empty()
  expect copies(tune, :upside_down, 10, 15) == [[14, 13, 12, 10, 13], [15, 14, 13, 11, 14]]
  expect copies(tune, :backward, 0, 69) == [[11, 14, 12, 11, 10]]
}
