// Plants echoes and near misses in a melody.
import random { Rng }
import ./cadence
import ./ending { Ending }
import ./figure { Figure }
import ./gap
import ./motif { Disguise }
import ./page
import ./phrasing { Run }
import ./pitch { Pitch }
import ./puzzle { NearMiss, Puzzle, Request }
import ./rhythm { Rhythm }

pub type Refusal =
  | motif_out_of_range
  | no_room(Disguise)
  | too_cramped
  | no_room_for_cadence
  | cadence_looks_alike

type Plant = echo(Disguise) | near_miss(Disguise) | ending(Ending)

// The melody so far. Its last `last_run` notes are the latest figure, or else the opening note. The
// gap before that figure starts at `last_gap`.
type Draft {
  notes: List<Pitch>,
  can_start_line: List<Bool>,
  last_run: Size = 1,
  last_gap: Size = 1,
  near_misses: List<NearMiss> = [],
  runs: List<Run> = [],  // The figures that have a rhythm.
  gaps_linger: Bool = false,
}
  claim @can_start_line.size == @notes.size

// One try nearly always works, unless the range has only a few notes or the motif has a wide leap.
const max_tries = 1000

// Once a plant has taken this many, the draft's long gaps get a few more notes.
const tries_before_lingering = 100

// In such a range, a figure may fit only next to certain others, so the order that's dealt matters.
const max_drafts = 200

// Deals out the echoes and near misses that come before the ending, and shuffles them. The
// disguises take turns, so that each is used about as often as the others. If one of the echoes is
// `already_dealt`, its disguise has just had a turn.
fn deal(request: Request, already_dealt: Disguise?, edit rng: Rng) -> List<Plant> {
  var turns = copy request.learned, plants = List<Plant>()
  rng.shuffle(edit turns)
  turns.sort_by(disguise => disguise == already_dealt)

  echo_count = if already_dealt is none { request.echo_count } else { request.echo_count - 1 }
  for i in 0..echo_count + request.near_miss_count {
    disguise = turns[i % turns.size]
    plants.push(if i < echo_count { :echo(disguise) } else { :near_miss(disguise) })
  }

  rng.shuffle(edit plants)
  plants
}

fn pick_figure(plant: Plant, last_note: Pitch, request: Request, edit rng: Rng) -> Figure? {
  match plant {
    :echo(disguise) => figure.pick_echo(disguise, request, edit rng)
    :near_miss(disguise) => figure.pick_near_miss(disguise, request, edit rng)
    :ending(last) => last.figure_after(last_note, request)
  }
}

// Draws how many notes the next gap has at least. Some rhythms need more than others to fill the
// bars around them.
fn Draft.draw_gap_size(self, timing: Rhythm?, request: Request, edit rng: Rng) -> Int {
  fewest = max(puzzle.min_gap, phrasing.min_gap(@runs.last()?.timing, timing, request.meter))
  rng.between(fewest, max(fewest + 2, 5))
}

// Adds a gap and then the run, and returns false if this try at the gap failed.
fn Draft.lead_to(edit self, run: [Pitch], min_size: Int, request: Request, edit rng: Rng) -> Bool {
  steps = gap.fill(@notes.last_items(@last_run), run, min_size, request, edit rng, @gaps_linger)
    else return false
  @last_gap = @notes.size
  @notes.extend(steps)
  @notes.extend(run)

  // A run stays on one line, so that it can be seen at a glance and has a single bracket.
  @can_start_line.grow_by(steps.size + 1, true)
  @can_start_line.grow_by(run.size - 1, false)
  @last_run = run.size
  true
}

// Makes one try at adding the plant, and returns whether that worked.
fn Draft.try_plant(edit self, plant: Plant, request: Request, edit rng: Rng) -> Bool {
  next = pick_figure(plant, @notes[@notes.size - 1], request, edit rng) else return false
  gap_size = @draw_gap_size(next.timing, request, edit rng)
  if not @lead_to(next.notes, gap_size, request, edit rng) { return false }
  start = @notes.size - next.notes.size
  if next.timing is some(timing) { @runs.push(Run { start, timing }) }
  if next.flaw is some(flaw) {
    @near_misses.push(NearMiss { start, echo: flaw.echo, wrong_note: flaw.wrong_note })
  }

  true
}

// Removes the latest figure and the gap before it. It can't go back a second time in a row.
fn Draft.take_back(edit self, request: Request) {
  if @near_misses.last() is some(miss) and miss.start >= @last_gap { _ = @near_misses.pop() }
  if @runs.last() is some(run) and run.start >= @last_gap { _ = @runs.pop() }
  @notes.truncate(@last_gap)
  @can_start_line.truncate(@last_gap)
  @last_run = min(@notes.size, request.motif.size)
}

fn Draft.plant(edit self, plant: Plant, previous: Plant?, request: Request, edit rng: Rng) {
  for tries in 0..max_tries {
    if tries == tries_before_lingering { @gaps_linger = true }
    if @try_plant(plant, request, edit rng) { return }
  }

  // The previous figure may be a dead end, so try other copies in its place.
  again = previous else fail Refusal.too_cramped
  @take_back(request)
  for _ in 0..max_tries {
    if not @try_plant(again, request, edit rng) { continue }
    if @try_plant(plant, request, edit rng) { return }
    @take_back(request)
  }

  fail Refusal.too_cramped
}

fn draw_draft(request: Request, last: Ending, edit rng: Rng) -> Draft {
  claim if fails { fails Refusal.too_cramped }

  var draft = Draft {
    notes: figure.home_near(request.motif[0], request).notes,
    can_start_line: [true],
  }

  plants = deal(request, last.disguise(), edit rng) + [:ending(last)]
  for at, plant in plants { draft.plant(plant, plants.get(at - 1), request, edit rng) }
  draft
}

// The same request and seed always give the same puzzle.
pub fn compose(request: Request, seed: u64, drafts: Int = max_drafts) -> Puzzle {
  require not request.learned.is_empty()
  claim if succeeds { result.request == request }
  claim (fails Refusal.no_room_for_cadence)
    == (request.has_cadence and not cadence.has_room(request.low, request.high, request.scale))

  if request.has_cadence and cadence.within(request.low, request.high, request.scale).is_empty() {
    fail Refusal.no_room_for_cadence
  }

  if request.motif.any(note => note < request.low or note > request.high) {
    fail Refusal.motif_out_of_range
  }

  // Checked for all of them, so that a refusal doesn't depend on which ones the seed picks.
  for disguise in request.learned {
    if motif.copies(request.motif, disguise, request.low, request.high).is_empty() {
      fail Refusal.no_room(disguise)
    }
  }

  last = ending.for_request(request) else fail Refusal.cadence_looks_alike
  var rng = random.new(seed)
  for _ in 0..drafts {
    draft = draw_draft(request, last, edit rng) catch :too_cramped { continue }
    phrases = if request.rhythm is none {
      rhythm.draw(request.meter, draft.can_start_line, edit rng)
    } else {
      room = page.room_for_bars(request)
      phrasing.draw(request.meter, room, draft.notes.size, draft.runs, edit rng)
    }

    return Puzzle.checked(request, draft.notes, phrases, draft.near_misses) catch rule {
      panic("the melody broke the rule on {rule.name}")
    }
  }

  fail Refusal.too_cramped
}
