// Lays out the printed page, as SVG.
import markup
import ./foot
import ./glyphs
import ./key
import ./motif { Disguise }
import ./puzzle { Puzzle, Request }
import ./staff { Line }

// A finished page, and how long it is in millimeters.
pub data Page { svg: Text, length: Int }

// A4, in millimeters.
const a4_width = 210
pub const a4_length = 297

// The rest are in the drawing's own units. A page grows longer than A4 if the melody needs room.
const page_width = 900
const min_page_height = (a4_length * page_width).ceil_div(a4_width)
const margin = 55
const line_width = page_width - 2 * margin
const motif_width = 330
const header_top = 150
const min_between_lines = 44  // Enough for a bracket with two rows of labels.
const max_between_lines = 84
const legend_row_height = 40

table explanation(disguise: Disguise) -> Str {
  :higher      => "Same moves, same sizes, from a higher note."
  :upside_down => "Opposite moves, same sizes, from any note."
  :backward    => "The very same notes, from last to first."
}

// A tiny tune, and what each disguise does to it, as the heights of its dots.
const plain_sketch = [7, -7, -3, 1]

table sketch(disguise: Disguise) -> [Int; 4] {
  :higher      => [0, -14, -10, -6]
  :upside_down => [-7, 7, 3, -1]
  :backward    => [1, -3, -7, 7]
}

// How wide the bars of any line can be without being squeezed.
pub fn room_for_bars(request: Request) -> Int { request.staff().room_for_bars(line_width) }

fn draw_sketch(heights: [Int], ink: Str) -> Html {
  var marks = List<Html>()
  for i, y in heights {
    marks.push("<circle cx='{9 * i}' cy='{y}' r='2.6'/>")
    if i > 0 {
      marks.push("<line x1='{9 * (i - 1)}' y1='{heights[i - 1]}' x2='{9 * i}' y2='{y}'/>")
    }
  }

  "<g fill='{ink}' stroke='{ink}'>{marks}</g>"
}

fn draw_legend_row(disguise: Disguise) -> Html {
  ink = key.color(disguise)
  """
    {draw_sketch(plain_sketch, "#666")}
    <path d="M35 1h11m-4 -3l4 3l-4 3" fill="none" stroke="#666"/>
    {glyphs.at(54, 0, draw_sketch(sketch(disguise), ink))}
    <text x="98" y="-3" font-weight="bold" fill="{ink}">{disguise.label}</text>
    <text x="98" y="14" font-size="14">{explanation(disguise)}</text>
    """
}

// Draws the motif beside the disguises to look for, and returns that with its height.
fn draw_motif(request: Request) -> (Html, Int) {
  line = if request.rhythm is some(timing) {
    request.staff().draw_rhythm(request.motif, timing, request.meter, motif_width)
  } else {
    request.staff().draw_pitches(request.motif, motif_width)
  }

  var legend = List<Html>()
  for row, disguise in request.learned {
    legend.push(glyphs.at(375, 32 + row * legend_row_height, draw_legend_row(disguise)))
  }

  middle = 24 - line.top
  var names = List<Html>()
  for at, note in request.motif {
    names.push(
      "<text x='{line.xs[at]}' y='{line.bottom + 14}'>{request.scale.spell(note).text()}</text>"
    )
  }

  drawing: Html = """
    <text font-weight="bold">The motif</text>
    <g class="motif" transform="translate(0 {middle})">{line.marks}<g font-size="13" text-anchor="middle" fill="#555">{names}</g></g>
    <text x="372" font-weight="bold">How it may be disguised</text>
    {legend}
    """
  (drawing, max(middle + line.bottom + 14, 6 + request.learned.size * legend_row_height))
}

fn draw_task(request: Request) -> Html {
  advice = if request.rhythm is none {
    "Count steps on the staff, and ignore the rhythm and the bar lines."
  } else {
    "The rhythm is a clue, but count steps on the staff to be sure."
  }

  // Even if none is planted, some may come by chance.
  warning = "Beware of near misses, which have one wrong note."
  """
    <text font-size="18">This melody hides exactly <tspan font-weight="bold">{request.echo_count.with_noun("echo", "echoes")}</tspan> of the motif. Bracket each echo and name its disguise.</text>
    <text y="23" font-size="14">{advice} {warning}</text>
    """
}

fn draw_melody(made: Puzzle) -> List<Line> {
  meter = made.request.meter
  var lines = List<Line>(), first = 0
  for bars in made.phrases {
    end = first + bars.sum(bar => bar.size)
    lines.push(
      made.request.staff().draw_bars(
        made.notes[first..end],
        bars,
        line_width,
        if first == 0 { meter } else { none },
        is_last: end == made.notes.size,
      )
    )
    first = end
  }

  lines
}

// Stacks the lines evenly, spread out if there's room, and returns them with their height.
fn stack(lines: [Line], room: Int) -> (Html, Int) {
  top = lines.map(line => line.top).min() else panic("a melody has a line")
  bottom = lines.map(line => line.bottom).max() else panic("a melody has a line")
  between_lines = (room / lines.size - (bottom - top)).clamp(min_between_lines, max_between_lines)
  spacing = between_lines + bottom - top
  var drawn = List<Html>()
  for row, line in lines {
    drawn.push(
      "<g class='line' transform='translate(0 {(row + 1) * spacing - bottom})'>{line.marks}</g>\n"
    )
  }

  (Html.join(drawn), lines.size * spacing)
}

fn draw_page(request: Request, seed: u64, subtitle: Html, lines: [Line], footnote: Str?) -> Page {
  (motif_drawing, motif_height) = draw_motif(request)
  task_top = header_top + motif_height + 44
  melody_top = task_top + 30
  (melody, melody_height) = stack(lines, min_page_height - foot.height - melody_top)
  height = max(melody_top + melody_height + foot.height, min_page_height)
  drawing: Html = """
    <rect width="{page_width}" height="{height}" fill="#fff"/>
    <text x="{margin}" y="90" font-family="Georgia, Liberation Serif, serif" font-size="36" font-weight="bold">Find the Tune’s Echoes</text>
    {glyphs.at(page_width - margin, 90, subtitle)}
    <path d="M{margin} 112h{line_width}" stroke="#bbb"/>
    {glyphs.at(margin, header_top, motif_drawing)}
    {glyphs.at(margin, task_top, draw_task(request))}
    {glyphs.at(margin, melody_top, melody)}
    {foot.draw(request, seed, footnote, left: margin, right: page_width - margin, bottom: height)}
    """

  length = height * a4_width / page_width

  // An Html can't have a style inside an svg, so the frame is plain text.
  svg = """
    <svg xmlns="http://www.w3.org/2000/svg" width="{a4_width}mm" height="{length}mm" viewBox="0 0 {page_width} {height}" font-family="Helvetica, Arial, Liberation Sans, sans-serif" font-size="15">
    <style>@page \{ size: {a4_width}mm {length}mm; margin: 0 }</style>
    {drawing.xml()}
    </svg>
    """
  Page { svg: svg + "\n", length }
}

// The page for pupils.
pub fn worksheet(made: Puzzle, seed: u64) -> Page {
  claim key.Mark.draw never called

  name: Html = `<text x="-250">Name</text><path d="M-202 2H0" stroke="#000"/>`
  draw_page(made.request, seed, name, draw_melody(made), footnote: none)
}

// The same page for the teacher, with the answers marked.
pub fn answer_key(made: Puzzle, seed: u64) -> Page {
  // No mark is lost on its way to the page, and no other is drawn.
  claim every start in made.echo_starts {
    any key.Mark.draw(mark, _, _, _, _) returned _ { key.names_echo(mark, start, made) }
  }

  claim key.Mark.draw.calls.size == made.request.echo_count + made.request.near_miss_count

  marks = key.marks(made)
  var lines = draw_melody(made), row = 0, first = 0
  for at, mark in marks {
    invariant every i in 0..at {
      any key.Mark.draw(drawn, _, _, _, _) returned _ { drawn == marks[i] }
    }

    while mark.start >= first + lines[row].xs.size {
      first += lines[row].xs.size
      row += 1
    }

    edit line = lines[row]
    heights = made.run_at(mark.start).map(note => made.request.staff().y(note))
    drawing =
      mark.draw(line.xs[mark.start - first..][..heights.size], heights, line.top, line.bottom)
    line.marks.insert(0, drawing)  // Behind the notes.
  }

  draw_page(
    made.request,
    seed,
    `<text text-anchor="end" font-size="24" font-weight="bold" fill="#b91c1c">Answer key</text>`,
    lines,
    footnote: "Near misses that came about by chance are not marked.",
  )
}
