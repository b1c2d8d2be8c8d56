// A finished puzzle. The only way to make one is through a check of its rules, which finds the
// echoes by reading the melody, and doesn't trust where they were planted.
import ./cadence
import ./motif { Disguise, Motif }
import ./pitch { Pitch }
import ./range { Range }
import ./rhythm { Length, Meter, Phrase, Rhythm }
import ./scale { Scale }
import ./staff { Staff }

pub const max_count = 100

pub type EchoCount = Int where 1 <= it <= max_count
pub type NearMissCount = Int where 0 <= it <= max_count

// What the teacher asks for.
pub data Request {
  motif: Motif,
  learned: List<Disguise>,
  echo_count: EchoCount,
  near_miss_count: NearMissCount,
  range: Range,
  is_default_range: Bool = false,  // Whether it would have this range and clef without --range.
  scale: Scale,
  meter: Meter,
  rhythm: Rhythm? = none,  // The motif's, if it has one.
  has_cadence: Bool = false,
}

// The notes from `start` would be `echo`, but for the one at `wrong_note` within it.
pub data NearMiss { start: Size, echo: List<Pitch>, wrong_note: Size }

pub type Puzzle {
  pub readonly request: Request,
  pub readonly notes: List<Pitch>,
  pub readonly phrases: List<Phrase>,  // The lengths of the notes, in the same order.
  pub readonly echo_starts: List<Int>,
  pub readonly near_misses: List<NearMiss>,
}
  // The list has each echo once, however many disguises fit it, and there are as many as stated.
  claim @echo_starts == range_list(0, @notes.size)
    .filter(start => is_echo(window(@notes, start, @request), @request))
  claim @echo_starts.size == @request.echo_count
  // Nothing else could be taken for an echo.
  claim every start in 0..@notes.size {
    if motif.has_shape(window(@notes, start, @request), @request.motif) {
      is_echo(window(@notes, start, @request), @request)
    }
  }
  claim rhythm.are_full(@phrases, @request.meter)
  claim rhythm.note_count_of(@phrases) == @notes.size
  claim every note in @notes { @request.range.low <= note <= @request.range.high }
  claim @near_misses.size == @request.near_miss_count
  claim every miss in @near_misses {
    is_near(miss, window(@notes, miss.start, @request), @request)
  }
  // No near miss is listed twice, and no two echoes or near misses share a note or run together.
  claim are_apart(hidden_starts(@echo_starts, @near_misses), @request)
  // The gaps are singable: a leap of more than a third has both of its notes in one hidden run.
  claim every at in 1..@notes.size {
    if is_leap(@notes, at) {
      is_mid_run(at, hidden_starts(@echo_starts, @near_misses), @request)
    }
  }
  // Every echo has the motif's rhythm and place in the bar, and so has a near miss of one.
  claim every start in @echo_starts {
    keeps_rhythm(rhythm.lengths_of(@phrases), start, window(@notes, start, @request), @request)
  }
  claim every miss in @near_misses {
    keeps_rhythm(rhythm.lengths_of(@phrases), miss.start, miss.echo, @request)
  }
  // A cadence walks down to home, which fills the last bar.
  claim if @request.has_cadence {
    cadence.walks_home(@notes, @request.scale)
      and rhythm.lengths_of(@phrases).last()?.eighths == 2 * @request.meter.beats
  }

pub type BrokenRule =
  | echo_count
  | look_alike
  | range
  | near_miss
  | spacing
  | leap
  | rhythm
  | cadence

pub const min_gap = 2      // Notes between one hidden run and the next.
pub const widest_move = 2  // In a gap, which is a third.

// The notes from `start` that the motif would cover, or none of them if the melody ends first.
pub spec fn window(notes: [Pitch], start: Int, request: Request) -> [Pitch] {
  end = start + request.motif.size
  if start >= 0 and end <= notes.size { notes[start..end] } else { [] }
}

spec fn is_echo(notes: [Pitch], request: Request) -> Bool {
  any disguise in request.learned { motif.wears(notes, disguise, request.motif) }
}

spec fn is_near(miss: NearMiss, notes: [Pitch], request: Request) -> Bool {
  is_echo(miss.echo, request)
    and not is_echo(notes, request)
    and notes.size == miss.echo.size
    and miss.wrong_note < notes.size
    and every i in 0..notes.size { (notes[i] != miss.echo[i]) == (i == miss.wrong_note) }
}

// Where each hidden run starts, whether it's an echo or a near miss.
spec fn hidden_starts(echo_starts: [Int], near_misses: [NearMiss]) -> [Int] {
  echo_starts + near_misses.map(miss => Int(miss.start))
}

// Whether there are at least two notes between any two of the runs.
spec fn are_apart(starts: [Int], request: Request) -> Bool {
  every j in 0..starts.size {
    every i in 0..j { (starts[j] - starts[i]).abs() >= request.motif.size + 2 }
  }
}

// Whether this note is more than a third from the one before it.
spec fn is_leap(notes: [Pitch], at: Int) -> Bool {
  1 <= at < notes.size and (notes[at] - notes[at - 1]).abs() > 2
}

// Whether this note and the one before it are in the same run.
spec fn is_mid_run(at: Int, starts: [Int], request: Request) -> Bool {
  any start in starts { start < at < start + request.motif.size }
}

// Whether the key calls this echo backward, whatever else it calls it.
pub spec fn is_backward(echo: [Pitch], request: Request) -> Bool {
  request.learned.has(:backward) and motif.wears(echo, :backward, request.motif)
}

// Whether the melody's lengths from `start` are right for this echo. A backward one has the motif's
// from last to first, and ends as far before a bar line as the motif begins after one.
spec fn keeps_rhythm(lengths: [Length], start: Int, echo: [Pitch], request: Request) -> Bool {
  tune = request.rhythm else return true
  end = start + tune.lengths.size
  bar = 2 * request.meter.beats
  0 <= start
    and end <= lengths.size
    and if is_backward(echo, request) {
      lengths[start..end] == tune.lengths.reversed()
        and (lengths[..end].sum(length => length.eighths) + tune.offset) % bar == 0
    } else {
      lengths[start..end] == tune.lengths
        and lengths[..start].sum(length => length.eighths) % bar == tune.offset
    }
}

pub fn Request.staff(self) -> Staff { Staff { clef: @range.clef, scale: @scale } }

pub fn Request.range_text(self) -> Text {
  "{@scale.spell(@range.low).text()}-{@scale.spell(@range.high).text()}"
}

// Returns the learned disguises that turn the motif into these notes.
pub fn Request.disguises_of(self, notes: [Pitch]) -> List<Disguise> {
  claim result == @learned.filter(disguise => motif.wears(notes, disguise, @motif))
  claim result.is_empty() != is_echo(notes, self)

  @learned.filter(disguise => motif.is_disguised(notes, disguise, @motif))
}

// Whether this echo, or a near miss of it, takes the mirror image of the motif's rhythm.
pub fn Request.mirrors(self, echo: [Pitch]) -> Bool {
  claim result == (@rhythm is not none and is_backward(echo, self))

  @rhythm is not none and @disguises_of(echo).has(:backward)
}

fn find_echoes(notes: [Pitch], request: Request) -> List<Int> {
  claim if succeeds {
    result
      == range_list(0, notes.size).filter(start => is_echo(window(notes, start, request), request))
  }

  claim if succeeds {
    every start in 0..notes.size {
      if motif.has_shape(window(notes, start, request), request.motif) {
        is_echo(window(notes, start, request), request)
      }
    }
  }

  var starts = List<Int>()
  for start in 0..notes.size {
    run = notes[start..].first_items(request.motif.size)
    if not request.disguises_of(run).is_empty() {
      starts.push(start)
    } else if motif.resembles(run, request.motif) {
      fail BrokenRule.look_alike
    }
  }

  starts
}

fn NearMiss.is_in(self, notes: [Pitch], request: Request) -> Bool {
  claim result == is_near(self, window(notes, @start, request), request)

  size = request.motif.size
  if @start > notes.size - size or @wrong_note >= size or request.disguises_of(@echo).is_empty() {
    return false
  }

  run = notes[@start..@start + size]
  for i, note in run {
    if (note != @echo[i]) != (i == @wrong_note) { return false }
  }

  request.disguises_of(run).is_empty()
}

fn check_spacing(starts: [Int], request: Request) {
  claim succeeds == are_apart(starts, request)

  in_order = starts.sorted()
  for i in 1..in_order.size {
    if in_order[i] - in_order[i - 1] < request.motif.size + min_gap { fail BrokenRule.spacing }
  }
}

fn check_leaps(notes: [Pitch], starts: [Int], request: Request) {
  claim succeeds == every at in 1..notes.size {
    if is_leap(notes, at) { is_mid_run(at, starts, request) }
  }

  in_order = starts.sorted()
  for at in 1..notes.size {
    if (notes[at] - notes[at - 1]).abs() <= widest_move { continue }
    earlier = in_order.partition_point(start => start < at)
    if earlier == 0 or at >= in_order[earlier - 1] + request.motif.size { fail BrokenRule.leap }
  }
}

fn check_rhythm(lengths: [Length], start: Int, echo: [Pitch], request: Request) {
  claim succeeds == keeps_rhythm(lengths, start, echo, request)

  tune = request.rhythm else return
  if start < 0 or start > lengths.size - tune.lengths.size { fail BrokenRule.rhythm }
  end = start + tune.lengths.size
  bar = request.meter.bar_eighths()
  is_kept = if request.mirrors(echo) {
    lengths[start..end] == tune.lengths.reversed()
      and (lengths[..end].sum(length => length.eighths) + tune.offset) % bar == 0
  } else {
    lengths[start..end] == tune.lengths
      and lengths[..start].sum(length => length.eighths) % bar == tune.offset
  }

  if not is_kept { fail BrokenRule.rhythm }
}

fn check_cadence(notes: [Pitch], lengths: [Length], request: Request) {
  claim succeeds
    == (cadence.walks_home(notes, request.scale)
      and lengths.last()?.eighths == 2 * request.meter.beats)

  if not cadence.ends(notes, request.scale)
      or lengths.last()?.eighths != request.meter.bar_eighths() {
    fail BrokenRule.cadence
  }
}

pub fn Puzzle.checked(
  take request: Request,
  take notes: List<Pitch>,
  take phrases: List<Phrase>,
  take near_misses: List<NearMiss>,
) -> Puzzle {
  proved require rhythm.are_full(phrases, request.meter)
  proved require rhythm.note_count_of(phrases) == notes.size
  claim if succeeds { result.request == old request and result.notes == old notes }

  echo_starts = find_echoes(notes, request)
  if echo_starts.size != request.echo_count { fail BrokenRule.echo_count }
  if notes.any(note => not request.range.has(note)) { fail BrokenRule.range }
  if near_misses.size != request.near_miss_count
      or not near_misses.all(miss => miss.is_in(notes, request)) {
    fail BrokenRule.near_miss
  }

  starts = echo_starts + near_misses.map(miss => Int(miss.start))
  check_spacing(starts, request)
  check_leaps(notes, starts, request)

  lengths = rhythm.lengths_of(phrases)
  for start in echo_starts {
    check_rhythm(lengths, start, notes[start..start + request.motif.size], request)
  }

  for miss in near_misses { check_rhythm(lengths, miss.start, miss.echo, request) }
  if request.has_cadence { check_cadence(notes, lengths, request) }
  Puzzle { request, notes, phrases, echo_starts, near_misses }
}

// Returns as many notes as the motif has, from `start`.
pub fn Puzzle.run_at(self, start: Int) -> [Pitch] { @notes[start..start + @request.motif.size] }
