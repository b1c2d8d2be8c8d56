import crc
import ./helpers { Few, lengths_that_fit, usual }
import ./key
import ./motif { Motif }
import ./rhythm { Rhythm }
import ./scale { Scale }

// The model reads a melody as a pupil would, by the moves from each note to the next.
fn moves(notes: [Pitch]) -> List<Int> {
  List.filled_by(notes.size - 1, i => notes[i + 1] - notes[i])
}

fn flipped(steps: [Int]) -> List<Int> { steps.map(step => -step) }

fn pupil_names(notes: [Pitch], request: Request) -> List<Disguise> {
  tune = request.motif
  request.learned.filter(disguise => match disguise {
    :higher => moves(notes) == moves(tune) and notes[0] > tune[0]
    :upside_down => moves(notes) == flipped(moves(tune))
    :backward => notes.reversed() == tune
  })
}

fn looks_alike(notes: [Pitch], tune: [Pitch]) -> Bool {
  [moves(tune), moves(tune).reversed()].any(
    steps => moves(notes) == steps or moves(notes) == flipped(steps)
  )
}

fn expect_fair(made: Puzzle, request: Request) {
  notes = made.notes
  size = request.motif.size
  var starts = List<Int>(), names = List<Disguise>()
  for start in 0..=notes.size - size {
    run = notes[start..start + size]
    if not looks_alike(run, request.motif) { continue }
    expect not pupil_names(run, request).is_empty()
    starts.push(start)
    names.append(pupil_names(run, request))
  }

  expect starts == made.echo_starts and starts.size == request.echo_count
  if request.echo_count >= request.learned.size {
    expect request.learned.all(disguise => names.has(disguise))
  }

  expect notes.all(note => request.range.low <= note <= request.range.high)

  expect made.near_misses.size == request.near_miss_count
  for miss in made.near_misses {
    expect not pupil_names(miss.echo, request).is_empty()
    expect List
        .filled_by(size, i => notes[miss.start + i] != miss.echo[i])
        .count(differs => differs)
      == 1
    expect (notes[miss.start + miss.wrong_note] - miss.echo[miss.wrong_note]).abs() <= 2
    starts.push(miss.start)
  }

  starts.sort()
  for i in 1..starts.size { expect starts[i] - starts[i - 1] >= size + 2 }
  is_mid_figure = List.filled_by(notes.size, at => starts.any(start => start < at < start + size))
  for i, move in moves(notes) { expect is_mid_figure[i + 1] or move.abs() <= 2 }

  var line_start = 0
  for line in made.phrases {
    expect not is_mid_figure[line_start]
    expect line.all(bar => bar.sum(length => length.eighths) == request.meter.beats * 2)
    expect line.last()?.size == 1
    line_start += line.sum(bar => bar.size)
  }

  expect line_start == notes.size
  if request.has_cadence {
    expect moves(notes.last_items(5)) == [-1, -1, -1, -1]
    expect pitch.letter_of(notes[notes.size - 1]) == request.scale.tonic()
  }

  for start in made.echo_starts { expect_in_rhythm(made, start, notes[start..start + size]) }
  for miss in made.near_misses { expect_in_rhythm(made, miss.start, miss.echo) }
}

// A backward copy is right if it has the motif's rhythm when the whole melody is read from its end.
fn expect_in_rhythm(made: Puzzle, start: Int, echo: [Pitch]) {
  tune = made.request.rhythm else return
  var lengths = rhythm.lengths_of(made.phrases), first = start
  if pupil_names(echo, made.request).has(:backward) {
    lengths.reverse()
    first = lengths.size - start - echo.size
  }

  expect lengths[first..first + echo.size] == tune.lengths
  expect lengths[..first].sum(length => length.eighths) % (2 * made.request.meter.beats)
    == tune.offset
}

// Picks any rhythm that has no note across a bar line.
fn with_some_rhythm(request: Request, seed: u64) -> Request {
  var rng = random.new(seed)
  var tune = Rhythm { lengths: [], offset: 2 * rng.below(request.meter.beats) }
  for _ in request.motif {
    fitting = lengths_that_fit(tune, request.meter)
    tune.lengths.push(fitting[rng.below(fitting.size)])
  }

  Request { ..request, rhythm: tune }
}

test "any motif with room above it makes a fair puzzle" (
  tune: Motif,
  first: Disguise,
  others: List<Disguise>,
  extra_echoes: Few,
  near_miss_count: Few,
  meter: Meter,
  scale: Scale,
  seed: u64,
) {
  bottom = tune.min() else panic("a motif has notes")
  top = tune.max() else panic("a motif has notes")
  request = Request {
    ..usual,
    motif: tune,
    learned: Disguise.all.filter(disguise => disguise == first or others.has(disguise)),
    echo_count: 1 + extra_echoes,
    near_miss_count,
    range: Range(max(bottom - 2, 0), min(top + 2, pitch.highest)),
    scale,
    meter,
  }

  if top == pitch.highest and request.learned.has(:higher) {
    expect compose(request, seed) fails :no_room(:higher)
  } else {
    expect_fair(compose(request, seed), request)
    expect_fair(compose(with_some_rhythm(request, seed), seed), request)
  }
}

// Narrow motifs are the ones that are symmetric, and that gaps copy by accident.
test "every motif of three pitches makes a fair puzzle in a range of four" {
  size = each(5, 6)
  for code in 0..Int(3).pow(size) {
    tune: Motif = List.filled_by(size, i => Pitch(28 + code / Int(3).pow(i) % 3))
    request = Request { ..usual, motif: tune, range: Range(28, 31), meter: Meter.all[code % 3] }
    expect_fair(compose(request, u64(code)), request)
    expect_fair(compose(with_some_rhythm(request, u64(code)), u64(code)), request)
  }
}

test "a melody begins and ends on the scale's home note" (seed: u64) {
  request = Request { ..usual, scale: Scale { signature: 1 } }
  notes = compose(each(request, with_some_rhythm(request, seed)), seed).notes
  expect notes.first() == 32 and notes.last() == 32
}

test "the seed decides the melody" {
  expect compose(usual, 1) == compose(usual, 1)
  expect compose(usual, 1).notes != compose(usual, 2).notes
}

test "says why a range won't do" {
  expect compose(Request { ..usual, range: Range(29, 35) }, 1) fails :motif_out_of_range
  expect compose(Request { ..usual, range: Range(26, 31) }, 1) fails :motif_out_of_range
  expect compose(Request { ..usual, range: Range(26, 32) }, 1) fails :no_room(:higher)
  flat = Request { ..usual, motif: [9, 9, 9, 9, 9], learned: [:backward], range: Range(9, 9) }
  expect compose(flat, 1) fails :too_cramped
}

// C4 to E4, where a run of D4s can't be left or entered except by a step.
const three_notes = Request { ..usual, range: Range(28, 30) }

test "a motif that fits in just some orders isn't refused for its seed" {
  // The backward echo, C4 D4 D4 D4 D4, can only go on to the upside-down D4 D4 D4 D4 E4.
  // With the second motif, the backward echo can only come after one of the upside-down copies.
  tunes: List<Motif> = [[29, 29, 29, 29, 28], [28, 29, 29, 29, 29]]
  request = Request { ..three_notes, motif: each(tunes) }
  expect_fair(compose(request, u64(each(0..8))), request)
}

// A teacher may come back for the key to a page that an earlier version printed.
test "a seed gives the melody that it always has" {
  expect compose(Request { ..usual, echo_count: 2, near_miss_count: 1 }, 7).notes == [
    28, 26, 27, 29, 31, 33, 35, 34, 33, 31, 34, 35, 34, 33, 32, 30, 31, 32, 33, 35, 32, 31, 30, 29,
    27, 28, 32, 30, 29, 28, 27, 26, 28,
  ]
}

fn checksum(request: Request) -> u32 {
  made = compose(request, 2)
  lengths = made.phrases.flat_map(phrase => phrase).map(bar => bar.map(length => length.eighths))
  marks = key.marks(made).map(mark => (mark.start, mark.labels, mark.wrong_note else -1))
  crc.crc32(0, "{made.notes} {lengths} {marks}")
}

test "a seed gives the rhythm and the marks that it always has, for few copies or many" {
  requests = [
    Request { ..usual, echo_count: 1, near_miss_count: 0, meter: :two_four },
    Request { ..usual, meter: :three_four },
    Request { ..usual, echo_count: 100, near_miss_count: 100 },
  ]
  expect requests.map(request => checksum(request)) == [1_663_735_262, 619_510_064, 3_010_971_681]
}

test "a seed gives the puzzle that it always has, with a cadence or after a dead end" {
  dead_ends = Request {
    ..three_notes,
    motif: [29, 30, 30, 30, 30],
    learned: [:upside_down],
    echo_count: 40,
  }

  requests = [
    Request { ..usual, has_cadence: true },
    rising,
    Request { ..falling, range: Range(26, 39) },
    Request { ..rising, rhythm: ends_long, range: Range(26, 39) },
    dead_ends,
    Request { ..dead_ends, rhythm: ends_long },
  ]
  expect requests.map(request => checksum(request))
    == [3_962_972_135, 595_028_893, 4_010_450_222, 2_874_252_549, 1_049_305_543, 255_600_677]
}

test "a copy that's a dead end is passed over for one that isn't" {
  // Upside down, this is D4 C4 C4 C4 C4, or else E4 D4 D4 D4 D4, which no note can follow.
  request = Request {
    ..three_notes,
    motif: [29, 30, 30, 30, 30],
    learned: [:upside_down],
    echo_count: 40,
  }

  expect_fair(compose(request, u64(each(0..4))), request)
}

// Whether any notes at all lead from this echo to the same one again, with no look-alike on the
// way. It tries every run of notes that can be reached.
fn can_recur(echo: List<Pitch>, request: Request) -> Bool {
  var waiting: List<List<Pitch>> = [echo], seen = Set<List<Pitch>>()
  while waiting.pop() is some(run) {
    for next in request.range.low..=request.range.high {
      following = run[1..] + [Pitch(next)]
      if following == echo { return true }
      if looks_alike(following, request.motif) or seen.has(following) { continue }
      seen.add(following)
      waiting.push(following)
    }
  }

  false
}

test "in two or three notes, a disguise is refused just when none of its echoes can come twice" {
  (size, width, disguise) = (each(5, 6), each(2, 3), each(Disguise.all))
  for code in 0..Int(width).pow(size) {
    tune: Motif = List.filled_by(size, i => Pitch(28 + code / Int(width).pow(i) % width))
    request = Request { ..usual, motif: tune, learned: [disguise], range: Range(28, 27 + width) }
    echoes = motif.copies(tune, disguise, request.range.low, request.range.high)
    if echoes.is_empty() {
      expect compose(request, u64(code)) fails :no_room(_)
    } else if echoes.any(echo => can_recur(echo, request)) {
      expect_fair(compose(request, u64(code)), request)
      expect_fair(compose(with_some_rhythm(request, u64(code)), u64(code)), request)
    } else {
      expect compose(request, u64(code), drafts: 3) fails :too_cramped  // Few, to save time.
    }
  }
}

test "the disguises take turns" (extra_echoes: Few, seed: u64) {
  request = Request { ..usual, echo_count: 1 + extra_echoes }
  made = compose(request, seed)
  names = made.echo_starts.flat_map(start => pupil_names(made.run_at(start), request))
  for one in Disguise.all {
    expect Disguise.all.all(
      other => names.count(name => name == one) <= names.count(name => name == other) + 1
    )
  }
}

test "a wide leap in the motif doesn't make a wide range too cramped" {
  // Each of these echoes is spoiled if the gap before it ends with a third.
  request = each(
    Request { ..usual, motif: [47, 19, 47, 19, 21], learned: [:higher], range: Range(17, 50) },
    Request {
      ..usual,
      motif: [66, 65, 3, 2, 4],
      learned: [:upside_down, :backward],
      echo_count: 6,
      near_miss_count: 5,
      range: Range(0, 68),
    },
  )
  expect_fair(compose(request, 0, drafts: 1), request)
}

// If the motif's shape overlaps itself, the one note beside a figure can spoil it. A leap in the
// motif puts the figures far apart, so that the gaps have little freedom to avoid that note.
test "every motif with wide leaps that can overlap itself makes a fair puzzle at the first draft" {
  (size, leap, disguise) = (each(5, 6), each(12, 30, 55), each(Disguise.all))
  all_moves = [-leap, -2, -1, 0, 1, 2, leap]
  for code in 0..all_moves.size.pow(size - 1) {
    var heights: List<Int> = [0]
    for i in 0..size - 1 {
      heights.push(heights[i] + all_moves[code / all_moves.size.pow(i) % all_moves.size])
    }

    bottom = heights.min() else panic("a motif has notes")
    span = (heights.max() else panic("a motif has notes")) - bottom
    if not (leap <= span <= leap + 8) { continue }
    tune: Motif = heights.map(height => Pitch(2 + height - bottom))
    if not can_overlap(tune) { continue }
    request = Request { ..usual, motif: tune, learned: [disguise], range: Range(0, span + 5) }
    expect_fair(compose(request, u64(code), drafts: 1), request)
  }
}

// Whether a singable move before or after the motif can make a second run that looks like it.
fn can_overlap(tune: [Pitch]) -> Bool {
  [copy tune, tune.reversed()].any(notes => {
    [-2, -1, 0, 1, 2].any(
      move => looks_alike([Pitch(notes[0] + move)] + notes[..notes.size - 1], tune)
    )
  })
}

// Whether the motif is five notes of a scale, up or down, and so has the shape of a cadence.
fn is_scale(tune: [Pitch]) -> Bool { looks_alike([4, 3, 2, 1, 0], tune) }

test "any other motif makes a fair puzzle that walks down to home" (
  tune: Motif,
  extra_echoes: Few,
  near_miss_count: Few,
  meter: Meter,
  scale: Scale,
  seed: u64,
) {
  bottom = tune.min() else panic("a motif has notes")
  top = tune.max() else panic("a motif has notes")
  request = Request {
    ..usual,
    motif: tune,
    learned: [:upside_down, :backward],
    echo_count: 1 + extra_echoes,
    near_miss_count,
    range: Range(max(bottom - 11, 0), min(top + 11, pitch.highest)),
    scale,
    meter,
    has_cadence: true,
  }

  if is_scale(tune) { return }
  expect_fair(compose(request, seed), request)
  expect_fair(compose(with_some_rhythm(request, seed), seed), request)
}

// C4 to G4, where the cadence can only be reached from below or by a repeat.
const five_notes = Request { ..usual, range: Range(28, 32), has_cadence: true }

// With the notes before it, the cadence could complete a copy of any of these.
test "a motif that has a part of the cadence makes a fair puzzle in the narrowest range" {
  (size, disguise) = (each(5, 6), each(Disguise.upside_down, Disguise.backward))
  for code in 0..Int(5).pow(size - 3) {
    for top in [30, 31, 32] {
      lead = List.filled_by(size - 3, i => Pitch(28 + code / Int(5).pow(i) % 5))
      tune: Motif = lead + List.filled_by(3, i => Pitch(top - i))
      if is_scale(tune) { continue }
      request = Request {
        ..five_notes,
        motif: tune,
        learned: [disguise],
        meter: Meter.all[code % 3],
      }

      expect_fair(compose(request, u64(code)), request)
      expect_fair(compose(with_some_rhythm(request, u64(code)), u64(code)), request)
    }
  }
}

test "six notes of a scale aren't made by the cadence and the note before it" (seed: u64) {
  request = Request { ..usual, motif: [28, 29, 30, 31, 32, 33], has_cadence: true }
  expect_fair(compose(request, seed), request)
}

test "the cadence is in the octave that's nearest to the last copy" {
  home = each(7, 28, 49)
  tune: Motif = usual.motif.map(note => Pitch(note - 28 + home))
  request = Request { ..five_notes, motif: tune, learned: [:backward], range: Range(0, 69) }
  expect compose(request, u64(each(0..4))).notes.last() == home
}

test "a range that can't hold the cadence is refused for that, whatever else it lacks" {
  (low, high) = each((28, 31), (29, 38), (28, 28))
  expect compose(Request { ..five_notes, range: Range(low, high) }, 1) fails :no_room_for_cadence
}

const rising = Request { ..usual, motif: [28, 29, 30, 31, 32], has_cadence: true }
const falling = Request { ..rising, motif: [32, 31, 30, 29, 28] }
const ends_long = Rhythm { lengths: [:quarter, :quarter, :quarter, :quarter, :whole] }

test "a cadence that's an echo is the last of the stated number" (
  extra_echoes: Few,
  near_miss_count: Few,
  seed: u64,
) {
  request = Request {
    ..each(
      rising,
      Request { ..rising, meter: :two_four },
      Request { ..rising, learned: [:backward], range: Range(0, 69) },  // Only at its own pitch.
      Request { ..falling, range: Range(26, 39) },                      // Only an octave higher.
      Request { ..rising, learned: [:upside_down], rhythm: ends_long },
      Request { ..rising, rhythm: ends_long.mirrored(:four_four) },
      // Only where it isn't backward.
      Request { ..rising, rhythm: ends_long, range: Range(26, 39) },
    ),
    echo_count: 1 + extra_echoes,
    near_miss_count,
  }

  made = compose(request, seed)
  expect_fair(made, request)
  expect made.echo_starts.last() == made.notes.size - 5
}

test "a cadence that's an echo takes its disguise's turn" (extra_echoes: Few, seed: u64) {
  request = Request { ..falling, range: Range(26, 39), echo_count: 1 + extra_echoes }
  made = compose(request, seed)
  higher = made.echo_starts.count(start => pupil_names(made.run_at(start), request).has(:higher))
  expect higher == request.echo_count.ceil_div(3)
}

test "a cadence that could be taken for an echo, but can't be one, is refused" {
  request = each(
    falling,                                      // Unchanged.
    Request { ..falling, range: Range(21, 35) },  // Unchanged, or lower.
    Request { ..rising, learned: [:higher] },
    Request { ..rising, motif: [29, 30, 31, 32, 33], learned: [:backward] },
    Request { ..rising, rhythm: ends_long },  // Backward, it ends on a quarter.
  )
  expect compose(request, 1) fails :cadence_looks_alike
}
