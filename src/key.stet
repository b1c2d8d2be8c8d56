// The answer key's brackets and labels.
import markup
import ./motif { Disguise }
import ./pitch { Pitch }
import ./puzzle { NearMiss, Puzzle }

// A bracket over the run of notes from `start`. Each label is a row of text above it.
pub data Mark { start: Int, labels: List<Text>, ink: Text, wrong_note: Size? = none }

const near_miss_ink = "#666"
const overhang = 13
const label_height = 13

// A label always goes with a color, so the page also works in black and white.
pub table color(disguise: Disguise) -> Str {
  :higher      => "#0b62b0"
  :upside_down => "#c2410c"
  :backward    => "#15803d"
}

// The learned disguises that these notes wear.
spec fn worn(notes: [Pitch], made: Puzzle) -> [Disguise] {
  made.request.learned.filter(disguise => motif.wears(notes, disguise, made.request.motif))
}

// Whether the mark is for the echo at `start`, with a row that names each disguise that fits it.
pub spec fn names_echo(mark: Mark, start: Int, made: Puzzle) -> Bool {
  disguises = worn(puzzle.window(made.notes, start, made.request), made)
  mark.start == start
    and mark.wrong_note is none
    and mark.labels.size == disguises.size > 0
    and every row in 0..disguises.size { mark.labels[row].contains(disguises[row].label) }
}

// Whether the mark points to the near miss's wrong note, and says so if its rhythm is backward.
pub spec fn rings(mark: Mark, miss: NearMiss, made: Puzzle) -> Bool {
  mark.start == miss.start
    and mark.wrong_note == miss.wrong_note
    and if made.request.rhythm is not none and puzzle.is_backward(miss.echo, made.request) {
      mark.labels.size == 1 and mark.labels[0].contains("backward")
    }
}

fn echo_mark(made: Puzzle, start: Int, number: Int) -> Mark {
  claim names_echo(result, start, made)

  notes = made.run_at(start)
  disguises = made.request.disguises_of(notes)
  var labels = List<Text>()
  for disguise in disguises {
    lead = if labels.is_empty() { "{number}." } else { "=" }
    rise = notes[0] - made.request.motif[0]
    detail = if disguise == :higher { " by {rise.with_noun("step", "steps")}" } else { "" }
    labels.push("{lead} {disguise.label}{detail}")
  }

  Mark { start, labels, ink: color(disguises[0]) }
}

fn near_miss_mark(made: Puzzle, miss: NearMiss) -> Mark {
  claim rings(result, miss, made)

  // The label has to explain a mirrored rhythm, even if another disguise fits the echo too.
  disguise = if made.request.mirrors(miss.echo) {
    Disguise.backward
  } else {
    made.request.disguises_of(miss.echo)[0]
  }

  Mark {
    start: miss.start,
    labels: ["near miss ({disguise.label})"],
    ink: near_miss_ink,
    wrong_note: miss.wrong_note,
  }
}

// Returns a mark for each echo and each near miss, in the melody's order.
pub fn marks(made: Puzzle) -> List<Mark> {
  claim every start in made.echo_starts {
    any mark in result { names_echo(mark, start, made) }
  }

  claim every miss in made.near_misses {
    any mark in result { rings(mark, miss, made) }
  }

  // So nothing else is marked, and nothing is marked twice.
  claim result.size == made.request.echo_count + made.request.near_miss_count
  claim result.count(mark => mark.wrong_note is none) == made.request.echo_count

  var all = List<Mark>()
  for index, start in made.echo_starts { all.push(echo_mark(made, start, index + 1)) }
  for miss in made.near_misses { all.push(near_miss_mark(made, miss)) }
  all.sorted_by(mark => mark.start)
}

// Draws the mark for note heads at `xs` and `ys`, on a line whose ink runs from `top` to `bottom`.
pub fn Mark.draw(self, xs: [Int], ys: [Int], top: Int, bottom: Int) -> Html {
  (left, right, y) = (xs[0] - overhang, xs[xs.size - 1] + overhang, top - 6)
  var labels = List<Html>()
  for row, label in @labels {
    labels.push(
      "<text x='{(left + right) / 2}' y='{y - 6 - (@labels.size - 1 - row) * label_height}'>{label}</text>"
    )
  }

  bracket: Html = "<path d='M{left} {y + 8}V{y}H{right}v8' fill='none' stroke='{@ink}'/>"
  if @wrong_note is some(at) {
    return """
      <g class="near-miss" fill="{@ink}" font-size="12" text-anchor="middle" stroke-width="1.3">{labels}<g stroke-dasharray="4 3">{bracket}</g>
      <circle cx="{xs[at]}" cy="{ys[at]}" r="11" fill="#fde68a" stroke="{@ink}"/></g>
      """
  }

  """
    <g class="echo" fill="{@ink}" font-size="13" font-weight="bold" text-anchor="middle" stroke-width="2">{labels}{bracket}
    <rect x="{left}" y="{y}" width="{right - left}" height="{bottom + 4 - y}" opacity="0.1"/></g>
    """
}
