import ./helpers { usual }

const lesson = Request {
  ..usual,
  motif: [10, 11, 12, 14, 11],
  learned: [:higher, :backward],
  echo_count: 1,
  near_miss_count: 0,
  range: Range(8, 16),
}

const higher: List<Pitch> = [11, 12, 13, 15, 12]

fn check(request: Request, notes: [Pitch], near_misses: List<NearMiss> = []) -> List<Int> {
  Puzzle.checked(request, notes, [notes.map(_ => [:whole])], near_misses).echo_starts
}

test "finds echoes at both ends, and ones that share a note" {
  expect check(lesson, higher + [10]) == [0]
  expect check(lesson, [9, 9] + higher) == [2]
  expect find_echoes([11, 14, 12, 11, 10, 11, 12, 13, 15, 12], lesson) == [0, 5]
  expect find_echoes(higher + [13, 14, 16, 13], lesson) == [0, 4]
}

test "two echoes need two notes between them" {
  request = Request { ..lesson, echo_count: 2 }
  expect check(request, higher + [13, 14, 16, 13]) fails :spacing
  expect check(request, higher + higher) fails :spacing
  expect check(request, higher + [10] + higher) fails :spacing
  expect check(request, higher + [10, 10] + higher) == [0, 7]
}

test "refuses too few echoes, or too many" {
  expect check(lesson, []) fails :echo_count
  expect check(lesson, higher + higher) fails :echo_count
}

test "refuses an unchanged copy, or one in a disguise that wasn't learned" {
  expect check(lesson, higher + lesson.motif) fails :look_alike
  expect check(lesson, higher + [14, 13, 12, 10, 13]) fails :look_alike
}

test "refuses a note outside the range" {
  expect check(lesson, higher + [10, 8, 10, 12, 14, 16]) == [0]
  expect check(lesson, higher + [each(7, 17)]) fails :range
}

test "disguises that make identical notes count as one" {
  rising = Request { ..lesson, motif: [10, 11, 12, 13, 14], learned: Disguise.all }
  expect check(rising, [14, 13, 12, 11, 10]) == [0]
  expect rising.disguises_of([14, 13, 12, 11, 10]) == [:upside_down, :backward]
}

test "a near miss is wrong in one note, where it says" {
  request = Request { ..lesson, near_miss_count: 1 }
  miss = NearMiss { start: 7, echo: higher, wrong_note: 3 }
  expect check(request, higher + [10, 10, 11, 12, 13, 14, 12], [miss]) == [0]
  expect check(request, higher + [10, 10, 11, 12, 13, 14, 13], [miss]) fails :near_miss
  expect check(request, higher + [10, 10, 11, 12, 14, 15, 12], [miss]) fails :near_miss
  expect check(request, higher + [10, 10, 11, 12, 13, 14], [miss]) fails :near_miss
  expect check(request, higher + [10, 10, 11, 12, 13, 14, 12]) fails :near_miss
}

test "a near miss is listed once, in any order" {
  request = Request { ..lesson, near_miss_count: 2 }
  spoiled: List<Pitch> = [11, 12, 13, 14, 12]
  notes = spoiled + [10, 10] + higher + [10, 10] + spoiled
  first = NearMiss { start: 0, echo: higher, wrong_note: 3 }
  last = NearMiss { ..first, start: 14 }
  expect check(request, notes, [first, last]) == [7]
  expect check(request, notes, [last, first]) == [7]
  expect check(request, notes, [first, first]) fails :spacing
  expect check(Request { ..lesson, near_miss_count: 3 }, notes, [last, last, last]) fails :spacing
}

test "a near miss can't overlap an echo" {
  request = Request { ..lesson, near_miss_count: 1 }
  after = NearMiss { start: 4, echo: higher, wrong_note: 0 }
  expect check(request, higher + [12, 13, 15, 12], [after]) fails :spacing
  before = NearMiss { start: 0, echo: higher, wrong_note: 4 }
  expect check(request, [11, 12, 13, 15] + higher, [before]) fails :spacing
}

test "a leap is refused before, between and after the hidden runs, but not inside one" {
  request = Request { ..lesson, near_miss_count: 1 }
  miss = NearMiss { start: 9, echo: higher, wrong_note: 3 }

  // The echo is at 2 and the near miss at 9. Each ends with a leap, and each gap move is a third.
  notes: List<Pitch> = [11, 13] + higher + [10, 9] + [11, 12, 13, 16, 12] + [14, 12]
  expect check(request, notes, [miss]) == [2]

  // Each of these makes a fourth.
  (at, note) = each((0, 10), (7, 9), (8, 8), (14, 15), (15, 11))
  var broken = copy notes
  broken[at] = note
  expect check(request, broken, [miss]) fails :leap
}

// The motif is `q | h q q | h`, from beat 4. Backward, that's `h | q q h | q` from beat 3.
const with_upbeat = Request {
  ..lesson,
  rhythm: Rhythm { lengths: [:quarter, :half, :quarter, :quarter, :half], offset: 6 },
}

fn check_bars(request: Request, notes: [Pitch], bars: Str, near_misses: List<NearMiss> = []) {
  phrase = bars.split('|').map(bar => bar.words().filter_map(word => rhythm.parse_length(word)))
  _ = Puzzle.checked(request, notes, [phrase], near_misses)
}

test "an echo has to have the motif's lengths, and its place in the bar" {
  notes: List<Pitch> = [10] + higher + [11]
  check_bars(with_upbeat, notes, "h. q | h q q | h h")
  expect check_bars(with_upbeat, notes, "h. q | q h q | h h") fails :rhythm
  expect check_bars(with_upbeat, notes, "h. q | h q q | q h.") fails :rhythm
  expect check_bars(with_upbeat, notes, "q q h | q q h | w") fails :rhythm
  expect check_bars(with_upbeat, notes, "h h | q q h | q h.") fails :rhythm
}

test "an echo has to have the mirror image just if the key calls it backward" {
  (forward, mirrored) = ("h. q | h q q | h h", "h h | q q h | q h.")
  notes: List<Pitch> = [14, 14, 13, 12, 11, 10, 10]
  both = Request { ..with_upbeat, motif: [10, 11, 12, 13, 14], learned: Disguise.all }
  check_bars(both, notes, mirrored)
  expect check_bars(both, notes, forward) fails :rhythm
  expect check_bars(both, notes, "w | h q q | h q q") fails :rhythm

  upside_down = Request { ..both, learned: [:upside_down] }
  check_bars(upside_down, notes, forward)
  expect check_bars(upside_down, notes, mirrored) fails :rhythm
}

test "a near miss has to have the rhythm of the echo that it spoils" {
  request = Request { ..with_upbeat, near_miss_count: 1 }
  notes: List<Pitch> = [10] + higher + [10, 10, 11, 14, 13, 11, 10, 10]
  miss = NearMiss { start: 8, echo: [11, 14, 12, 11, 10], wrong_note: 2 }
  check_bars(request, notes, "h. q | h q q | h h | h h | q q h | q h.", [miss])
  expect check_bars(request, notes, "h. q | h q q | h h | h. q | h q q | h h", [miss]) fails :rhythm
}

test "a cadence has to walk down five notes to home, which fills its bar" {
  request = Request { ..lesson, range: Range(7, 16), has_cadence: true }
  notes = higher + [10, 10, 11, 10, 9, 8, 7]
  expect check(request, notes) == [0]
  expect check(Request { ..request, scale: Scale { signature: 1 } }, notes) fails :cadence
  expect check(request, notes + [7]) fails :cadence
  expect check_bars(request, notes, "q q q q | q q q q | q q q q") fails :cadence

  // Each of these makes a skip or a repeat.
  (at, note) = each((7, 10), (7, 12), (8, 11), (9, 10), (10, 9), (11, 8))
  var broken = copy notes
  broken[at] = note
  expect check(request, broken) fails :cadence
  expect check(Request { ..request, has_cadence: false }, broken) == [0]
}
