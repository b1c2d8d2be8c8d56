// Plants echoes and near misses in a melody.
import random { Rng }
import ./cadence
import ./gap
import ./motif { Disguise }
import ./page
import ./phrasing { Run }
import ./pitch { Pitch }
import ./puzzle { NearMiss, Puzzle, Request }
import ./rhythm { Rhythm }

pub type Refusal =
  | motif_out_of_range
  | no_room(Disguise)
  | too_cramped
  | no_room_for_cadence
  | cadence_looks_alike

type Plant = echo(Disguise) | near_miss(Disguise) | home | cadence

// A plant's notes. For a near miss, they differ from `echo` at `wrong_note`.
data Figure { notes: List<Pitch>, echo: List<Pitch>, wrong_note: Size? = none }

// The melody so far. Its last `last_run` notes are the latest figure, or else the opening note. The
// gap before that figure starts at `last_gap`.
type Draft {
  notes: List<Pitch>,
  can_start_line: List<Bool>,
  last_run: Size = 1,
  last_gap: Size = 1,
  near_misses: List<NearMiss> = [],
  runs: List<Run> = [],  // The figures that have a rhythm.
  gaps_linger: Bool = false,
}
  claim @can_start_line.size == @notes.size

// One try nearly always works, unless the range has only a few notes or the motif has a wide leap.
const max_tries = 1000

// Once a plant has taken this many, the draft's long gaps get a few more notes.
const tries_before_lingering = 100

// In such a range, a figure may fit only next to certain others, so the order that's dealt matters.
const max_drafts = 200

// Returns the cadences that the melody may end with. One that has the motif's shape has to be an
// echo, and an echo's rhythm has to let its last note fill a bar.
fn endings(request: Request) -> List<Figure> {
  cadence.within(request.low, request.high, request.scale).filter_map(notes => {
    if not motif.resembles(notes, request.motif) { return Figure { notes, echo: [] } }
    if request.disguises_of(notes).is_empty() { return none }
    figure = Figure { notes, echo: notes }
    timing = figure.timing(request) else return figure
    if timing.lengths.last()?.eighths == request.meter.bar_eighths() { figure } else { none }
  })
}

// Returns a disguise that the cadence wears, if the melody ends with one that's an echo.
fn disguise_of_ending(request: Request) -> Disguise? {
  if not request.has_cadence { return none }
  request.disguises_of(endings(request)[0].notes).first()
}

// Deals the disguises out in turn, so that each is used about as often as the others.
fn deal(request: Request, edit rng: Rng) -> List<Plant> {
  var turns = copy request.learned, plants = List<Plant>()
  rng.shuffle(edit turns)

  // A cadence that's an echo takes the first turn, though it comes last in the melody.
  var first_turn = 0
  if disguise_of_ending(request) is some(worn) {
    turns.sort_by(disguise => disguise != worn)
    first_turn = 1
  }

  for i in first_turn..request.echo_count + request.near_miss_count {
    disguise = turns[i % turns.size]
    plants.push(if i < request.echo_count { :echo(disguise) } else { :near_miss(disguise) })
  }

  rng.shuffle(edit plants)
  plants + [if request.has_cadence { :cadence } else { :home }]
}

fn draw_echo(disguise: Disguise, request: Request, edit rng: Rng) -> List<Pitch> {
  rng.choice(motif.copies(request.motif, disguise, request.low, request.high))
    else panic("every learned disguise fits the range")
}

// Moves one note of an echo by a step or two. Returns none if that's no good as a near miss.
fn spoil(echo: [Pitch], request: Request, edit rng: Rng) -> Figure? {
  at = rng.below(echo.size)
  shifts = [-2, -1, -1, 1, 1, 2]
  moved = echo[at] + shifts[rng.below(shifts.size)]
  if moved < request.low or moved > request.high { return none }
  var notes = copy echo
  notes[at] = moved
  if motif.resembles(notes, request.motif) { return none }
  Figure { notes, echo, wrong_note: at }
}

fn draw_figure(plant: Plant, last_note: Pitch, request: Request, edit rng: Rng) -> Figure? {
  match plant {
    :echo(disguise) => {
      echo = draw_echo(disguise, request, edit rng)
      Figure { notes: echo, echo }
    }
    :near_miss(disguise) => spoil(draw_echo(disguise, request, edit rng), request, edit rng)
    :home => Figure { notes: [home_near(last_note, request)], echo: [] }
    :cadence =>
      endings(request).min_by(ending => (ending.notes[cadence.steps_down] - last_note).abs())
  }
}

// Returns the scale's nearest home note, or the note itself if the range has none.
fn home_near(note: Pitch, request: Request) -> Pitch {
  var homes = List<Pitch>()
  for step in request.low..=request.high {
    if pitch.letter_of(step) == request.scale.tonic() { homes.push(step) }
  }

  homes.min_by(home => (home - note).abs()) else note
}

// Returns the rhythm that a figure has to have, if there is one.
fn Figure.timing(self, request: Request) -> Rhythm? {
  tune = try request.rhythm
  if @echo.is_empty() { return none }
  if request.mirrors(@echo) { tune.mirrored(request.meter) } else { tune }
}

// Draws how many notes the next gap has at least. Some rhythms need more than others to fill the
// bars around them.
fn Draft.draw_gap_size(self, timing: Rhythm?, request: Request, edit rng: Rng) -> Int {
  fewest = max(puzzle.min_gap, phrasing.min_gap(@runs.last()?.timing, timing, request.meter))
  rng.between(fewest, max(fewest + 2, 5))
}

// Adds a gap and then the run, and returns false if this try at the gap failed.
fn Draft.lead_to(edit self, run: [Pitch], min_size: Int, request: Request, edit rng: Rng) -> Bool {
  steps = gap.fill(@notes.last_items(@last_run), run, min_size, request, edit rng, @gaps_linger)
    else return false
  @last_gap = @notes.size
  @notes.extend(steps)
  @notes.extend(run)

  // A run stays on one line, so that it can be seen at a glance and has a single bracket.
  @can_start_line.grow_by(steps.size + 1, true)
  @can_start_line.grow_by(run.size - 1, false)
  @last_run = run.size
  true
}

// Makes one try at adding the plant, and returns whether that worked.
fn Draft.try_plant(edit self, plant: Plant, request: Request, edit rng: Rng) -> Bool {
  figure = draw_figure(plant, @notes[@notes.size - 1], request, edit rng) else return false
  var timing = figure.timing(request)

  // The melody's last note is always set to fill its bar, so no run may include it.
  if plant == :cadence and edit timing is some(fixed) { _ = fixed.lengths.pop() }
  gap_size = @draw_gap_size(timing, request, edit rng)
  if not @lead_to(figure.notes, gap_size, request, edit rng) { return false }
  start = @notes.size - figure.notes.size
  if timing is some(fixed) { @runs.push(Run { start, timing: fixed }) }
  if figure.wrong_note is some(wrong_note) {
    @near_misses.push(NearMiss { start, echo: figure.echo, wrong_note })
  }

  true
}

// Removes the latest figure and the gap before it. It can't go back a second time in a row.
fn Draft.take_back(edit self, request: Request) {
  if @near_misses.last() is some(miss) and miss.start >= @last_gap { _ = @near_misses.pop() }
  if @runs.last() is some(run) and run.start >= @last_gap { _ = @runs.pop() }
  @notes.truncate(@last_gap)
  @can_start_line.truncate(@last_gap)
  @last_run = min(@notes.size, request.motif.size)
}

fn Draft.plant(edit self, plant: Plant, previous: Plant?, request: Request, edit rng: Rng) {
  for tries in 0..max_tries {
    if tries == tries_before_lingering { @gaps_linger = true }
    if @try_plant(plant, request, edit rng) { return }
  }

  // The previous figure may be a dead end, so try other copies in its place.
  again = previous else fail Refusal.too_cramped
  @take_back(request)
  for _ in 0..max_tries {
    if not @try_plant(again, request, edit rng) { continue }
    if @try_plant(plant, request, edit rng) { return }
    @take_back(request)
  }

  fail Refusal.too_cramped
}

fn draw_draft(request: Request, edit rng: Rng) -> Draft {
  claim if fails { fails Refusal.too_cramped }

  var draft = Draft { notes: [home_near(request.motif[0], request)], can_start_line: [true] }
  plants = deal(request, edit rng)
  for at, plant in plants { draft.plant(plant, plants.get(at - 1), request, edit rng) }
  draft
}

// The same request and seed always give the same puzzle.
pub fn compose(request: Request, seed: u64, drafts: Int = max_drafts) -> Puzzle {
  require not request.learned.is_empty()
  claim if succeeds { result.request == request }
  claim (fails Refusal.no_room_for_cadence)
    == (request.has_cadence and not cadence.has_room(request.low, request.high, request.scale))

  if request.has_cadence and cadence.within(request.low, request.high, request.scale).is_empty() {
    fail Refusal.no_room_for_cadence
  }

  if request.motif.any(note => note < request.low or note > request.high) {
    fail Refusal.motif_out_of_range
  }

  // Checked for all of them, so that a refusal doesn't depend on which ones the seed picks.
  for disguise in request.learned {
    if motif.copies(request.motif, disguise, request.low, request.high).is_empty() {
      fail Refusal.no_room(disguise)
    }
  }

  if request.has_cadence and endings(request).is_empty() { fail Refusal.cadence_looks_alike }

  var rng = random.new(seed)
  for _ in 0..drafts {
    draft = draw_draft(request, edit rng) catch :too_cramped { continue }
    phrases = if request.rhythm is none {
      rhythm.draw(request.meter, draft.can_start_line, edit rng)
    } else {
      room = page.room_for_bars(request)
      phrasing.draw(request.meter, room, draft.notes.size, draft.runs, edit rng)
    }

    return Puzzle.checked(request, draft.notes, phrases, draft.near_misses) catch rule {
      panic("the melody broke the rule on {rule.name}")
    }
  }

  fail Refusal.too_cramped
}
