// Plants echoes and near misses in a melody.
import random { Rng }
import ./cadence
import ./ending { Ending }
import ./figure { Figure }
import ./gap
import ./motif { Disguise }
import ./page
import ./phrasing_with_rhythm { Run }
import ./phrasing_without_rhythm
import ./pitch { Pitch }
import ./puzzle { NearMiss, Puzzle, Request }
import ./range { Range }
import ./rhythm { Meter, Phrase }

pub type Refusal =
  | motif_out_of_range
  | no_room(Disguise)
  | too_cramped
  | no_room_for_cadence
  | cadence_looks_alike

type Plant = echo(Disguise) | near_miss(Disguise) | ending(Ending)

// A figure in its place in the melody.
data Planted { start: Size, figure: Figure }

// The melody so far, which begins with one figure and ends with the latest.
type Draft { notes: List<Pitch>, planted: List<Planted>, gaps_linger: Bool = false }

// One try nearly always works, unless the range has only a few notes or the motif has a wide leap.
const max_tries = 1000

// Once a plant has taken this many, the draft's long gaps get a few more notes.
const tries_before_lingering = 100

// In such a range, a figure may fit only next to certain others, so the order that's dealt matters.
const max_drafts = 200

// Deals out the echoes and near misses that come before the ending, and shuffles them. The
// disguises take turns, so that each is used about as often as the others. If one of the echoes is
// `already_dealt`, its disguise has just had a turn.
fn deal(request: Request, already_dealt: Disguise?, edit rng: Rng) -> List<Plant> {
  var turns = copy request.learned, plants = List<Plant>()
  rng.shuffle(edit turns)
  turns.sort_by(disguise => disguise == already_dealt)

  echo_count = if already_dealt is none { request.echo_count } else { request.echo_count - 1 }
  for i in 0..echo_count + request.near_miss_count {
    disguise = turns[i % turns.size]
    plants.push(if i < echo_count { :echo(disguise) } else { :near_miss(disguise) })
  }

  rng.shuffle(edit plants)
  plants
}

fn pick_figure(plant: Plant, last_note: Pitch, request: Request, edit rng: Rng) -> Figure? {
  match plant {
    :echo(disguise) => figure.pick_echo(disguise, request, edit rng)
    :near_miss(disguise) => figure.pick_near_miss(disguise, request, edit rng)
    :ending(last) => last.figure_after(last_note, request)
  }
}

fn Planted.end(self) -> Int { @start + @figure.notes.size }

fn Draft.new(opening: Figure) -> Draft {
  Draft { notes: opening.notes, planted: [Planted { start: 0, figure: opening }] }
}

fn Draft.latest(self) -> read Planted { @planted[@planted.size - 1] }

// Picks how many notes a gap has at least. Some rhythms need more than others to fill the bars
// around them.
fn pick_gap_size(before: Figure, after: Figure, meter: Meter, edit rng: Rng) -> Int {
  fewest = max(puzzle.min_gap, phrasing_with_rhythm.min_gap(before.timing, after.timing, meter))
  rng.between(fewest, max(fewest + 2, 5))
}

// Makes one try at adding a gap and then the plant, and returns whether that worked.
fn Draft.try_plant(edit self, plant: Plant, request: Request, edit rng: Rng) -> Bool {
  next = pick_figure(plant, @notes[@notes.size - 1], request, edit rng) else return false
  before = @latest().figure
  gap_size = pick_gap_size(before, next, request.meter, edit rng)
  steps =
    gap.fill(before.notes, next.notes, gap_size, request, edit rng, @gaps_linger) else return false
  @notes.extend(steps)
  start = @notes.size
  @notes.extend(next.notes)
  @planted.push(Planted { start, figure: next })
  true
}

// Removes the latest figure and the gap before it.
fn Draft.take_back(edit self) {
  _ = @planted.pop()
  @notes.truncate(@latest().end())
}

fn Draft.plant(edit self, plant: Plant, previous: Plant?, request: Request, edit rng: Rng) {
  for tries in 0..max_tries {
    if tries == tries_before_lingering { @gaps_linger = true }
    if @try_plant(plant, request, edit rng) { return }
  }

  // The previous figure may be a dead end, so try other copies in its place.
  again = previous else fail Refusal.too_cramped
  @take_back()
  for _ in 0..max_tries {
    if not @try_plant(again, request, edit rng) { continue }
    if @try_plant(plant, request, edit rng) { return }
    @take_back()
  }

  fail Refusal.too_cramped
}

fn pick_draft(request: Request, last: Ending, edit rng: Rng) -> Draft {
  claim if fails { fails Refusal.too_cramped }

  var draft = Draft(figure.home_near(request.motif[0], request))
  plants = deal(request, last.disguise(), edit rng) + [:ending(last)]
  for at, plant in plants { draft.plant(plant, plants.get(at - 1), request, edit rng) }
  draft
}

// A figure stays on one line, so that it can be seen at a glance and has a single bracket.
fn Draft.can_start_line(self) -> List<Bool> {
  claim result.size == @notes.size

  var can_start = List.filled(@notes.size, true)
  for each in @planted {
    for at in each.start + 1..each.end() { can_start[at] = false }
  }

  can_start
}

// Returns the figures that have a rhythm.
fn Draft.runs(self) -> List<Run> {
  @planted.filter_map(each => Run { start: each.start, timing: try each.figure.timing })
}

fn Draft.set_in_lines(self, request: Request, edit rng: Rng) -> List<Phrase> {
  if request.rhythm is none {
    return phrasing_without_rhythm.set_evenly(request.meter, @can_start_line(), edit rng)
  }

  room = page.room_for_bars(request)
  phrasing_with_rhythm.set_around_runs(request.meter, room, @notes.size, @runs(), edit rng)
}

fn Draft.near_misses(self) -> List<NearMiss> {
  @planted.filter_map(each => {
    flaw = try each.figure.flaw
    NearMiss { start: each.start, echo: flaw.echo, wrong_note: flaw.wrong_note }
  })
}

// The same request and seed always give the same puzzle.
pub fn compose(request: Request, seed: u64, drafts: Int = max_drafts) -> Puzzle {
  require not request.learned.is_empty()
  claim if succeeds { result.request == request }
  claim (fails Refusal.no_room_for_cadence)
    == (request.has_cadence
      and not cadence.has_room(request.range.low, request.range.high, request.scale))

  Range { low, high, .. } = request.range
  if request.has_cadence and cadence.within(low, high, request.scale).is_empty() {
    fail Refusal.no_room_for_cadence
  }

  if request.motif.any(note => not request.range.has(note)) { fail Refusal.motif_out_of_range }

  // Checked for all of them, so that a refusal doesn't depend on which ones the seed picks.
  for disguise in request.learned {
    if motif.copies(request.motif, disguise, low, high).is_empty() {
      fail Refusal.no_room(disguise)
    }
  }

  last = ending.for_request(request) else fail Refusal.cadence_looks_alike
  var rng = random.new(seed)
  for _ in 0..drafts {
    draft = pick_draft(request, last, edit rng) catch :too_cramped { continue }
    phrases = draft.set_in_lines(request, edit rng)
    return Puzzle.checked(request, draft.notes, phrases, draft.near_misses()) catch rule {
      panic("the melody broke the rule on {rule.name}")
    }
  }

  fail Refusal.too_cramped
}
