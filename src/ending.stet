// How a melody ends, which is settled before any of it is composed.
import ./cadence
import ./figure { Figure }
import ./motif { Disguise }
import ./pitch { Pitch }
import ./puzzle { Request }

// A cadence has a figure for each octave that it may be in. It wears a disguise if it's an echo.
pub type Ending = home | cadence(octaves: List<Figure>, disguise: Disguise?)

// Returns none if the request has a cadence that can't be in any octave.
pub fn for_request(request: Request) -> Ending? {
  if not request.has_cadence { return :home }
  octaves = cadence.within(request.range.low, request.range.high, request.scale)
    .filter_map(notes => cadence_figure(notes, request))

  // Any octave would give the same disguise. They all have one shape, so if one is higher or upside
  // down, they all are. Backward is listed after those two, and fits just one octave.
  lowest = try octaves.first()
  disguise = request.disguises_of(lowest.notes).first()
  :cadence(octaves, disguise)
}

// A cadence that has the motif's shape has to be an echo, in an echo's rhythm. Returns none if this
// one can't be.
fn cadence_figure(notes: [Pitch], request: Request) -> Figure? {
  if not motif.resembles(notes, request.motif) { return Figure { notes } }
  if request.disguises_of(notes).is_empty() { return none }
  var timing = figure.timing_of(notes, request) else return Figure { notes }

  // Every line ends on a note that's set to fill its bar. So the rhythm has to agree with that, and
  // fixes only the notes before it.
  last_length = timing.lengths.pop()
  if last_length?.eighths != request.meter.bar_eighths() { return none }
  Figure { notes, timing }
}

// Returns the disguise that the ending wears, if it's one of the echoes.
pub fn Ending.disguise(self) -> Disguise? {
  match self {
    :home => none
    :cadence(_, disguise) => disguise
  }
}

// Returns the figure whose home note is nearest to the melody so far.
pub fn Ending.figure_after(self, note: Pitch, request: Request) -> Figure {
  match self {
    :home => figure.home_near(note, request)
    :cadence(octaves, _) => octaves.min_by(each => (each.notes[cadence.steps_down] - note).abs())
      else panic("a cadence has an octave")
  }
}
