// The foot of a page: its settings, and the line to type that makes it again.
import markup
import ./motif { Disguise }
import ./puzzle { Request }
import ./rhythm

// How much of the page is kept for the foot, up from its bottom edge.
pub const height = 70

const font_size = 12
const row_height = 14
const letters_per_row = 108  // At that size, a fixed-width letter is just over 7.2 wide.
const max_rows = 2           // The longest line to type takes this many.
const usual_rise = 40        // From the bottom edge up to the settings.
const unprintable = 24       // Printers can't reach this close to the edge.

// Returns what to type to get this request and seed again: the motif, and then each option with its
// value. None of it needs quotes in a shell.
fn arguments_for(request: Request, seed: u64) -> List<Text> {
  var parts: List<Text> = [request.motif.map(note => request.scale.spell(note).text()).join(" ")]
  if request.learned != Disguise.all {
    parts.append(request.learned.map(disguise => "--{disguise.name.replace("_", "-")}"))
  }

  parts.push("--echoes {request.echo_count}")
  parts.push("--near-misses {request.near_miss_count}")

  // A default range is left out, since typing one that grew for a cadence could change the clef.
  if not request.is_default_range { parts.push("--range {request.range_text()}") }
  parts.push("--scale {request.scale.short_name()}")
  parts.push("--meter {request.meter.text()}")
  if request.rhythm is some(timing) {
    parts.push("--rhythm {timing.lengths.map(length => length.text).join(",")}")
    parts.push("--first-beat {1 + timing.offset / rhythm.eighths_per_beat}")
  }

  if request.has_cadence { parts.push("--cadence") }
  parts.push("--seed {seed}")
  parts
}

// Breaks the line to type between its options. Each later row begins with the space before its
// first option, so the rows join up again when they're copied.
fn wrap(parts: [Text]) -> List<Text> {
  var rows: List<Text> = [parts[0]]
  for part in parts[1..] {
    if rows[rows.size - 1].size + 1 + part.size > letters_per_row { rows.push("") }
    rows[rows.size - 1].add(" {part}")
  }

  rows
}

// Returns how far above the bottom edge the settings stand, with this many rows under them.
fn rise(row_count: Int) -> Int {
  // The foot stays clear of the melody above it, and of the paper's edge.
  claim if row_count <= max_rows { result + font_size <= height }
  claim result - row_count * row_height >= unprintable

  max(usual_rise, unprintable + row_count * row_height)
}

// Draws the settings and any footnote, and under them the line to type.
pub fn draw(
  request: Request,
  seed: u64,
  footnote: Str?,
  left: Int,
  right: Int,
  bottom: Int,
) -> Html {
  rows = wrap(arguments_for(request, seed))
  y = bottom - rise(rows.size)
  note: Html = if footnote is some(words) {
    "<text x='{right}' y='{y}' font-size='{font_size}' text-anchor='end'>{words}</text>"
  } else {
    ""
  }

  var spans = List<Html>()
  for at, row in rows {
    spans.push("<tspan x='{left}' y='{y + (at + 1) * row_height}'>{row}</tspan>")
  }

  """
    <text x="{left}" y="{y}" font-size="{font_size}" fill="#666">{request.scale.name()}, range {request.range_text()}, seed {seed}</text>{note}
    <text class="again" x="{left}" y="{y + row_height}" font-family="Menlo, Consolas, Liberation Mono, monospace" font-size="{font_size}" fill="#333">{spans}</text>
    """
}
