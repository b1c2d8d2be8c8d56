import ./compose
import ./helpers { Few, usual }
import ./motif { Motif }
import ./pitch { Pitch }
import ./range { Range }
import ./rhythm { Meter, Rhythm }
import ./scale { Scale }

const lesson = Request { ..usual, learned: [:higher, :backward] }

test "the worksheet has every note and bar, and states the task" (seed: u64) {
  made = compose.compose(lesson, seed)
  svg = worksheet(made, seed).svg
  expect svg.count("class='note ") == lesson.motif.size + made.notes.size
  expect svg.count("class='bar'") == made.phrases.sum(phrase => phrase.size)
  expect svg.contains(">5 echoes<") and svg.contains("seed {seed}<")
}

test "the worksheet names only the disguises that the class has learned" {
  svg = worksheet(
    compose.compose(Request { ..lesson, echo_count: 1, near_miss_count: 0 }, 1),
    1,
  ).svg
  expect svg.contains(">1 echo<") and svg.contains(">higher<") and svg.contains(">backward<")
  expect not svg.contains("upside down")
}

test "every page warns of near misses, and only the key says that some aren't marked" (
  first: Disguise,
  others: List<Disguise>,
  extra_echoes: Few,
  near_miss_count: Few,
  meter: Meter,
  seed: u64,
) {
  learned = Disguise.all.filter(disguise => disguise == first or others.has(disguise))
  request = Request { ..lesson, learned, echo_count: 1 + extra_echoes, near_miss_count, meter }
  made = compose.compose(request, seed)
  pages = [worksheet(made, seed).svg, answer_key(made, seed).svg]
  expect pages.map(svg => svg.count("Beware of near misses, which have one wrong note.")) == [1, 1]
  expect pages.map(svg => svg.count("Near misses that came about by chance are not marked."))
    == [0, 1]
}

test "a usual puzzle fits on A4, and a long one makes the page longer" {
  expect worksheet(compose.compose(lesson, 1), 1).svg.contains("height=\"297mm\"")
  expect not worksheet(compose.compose(Request { ..lesson, echo_count: 30 }, 1), 1).svg
    .contains("height=\"297mm\"")
}

test "the key has every mark and the seed, and the worksheet gives none away" (seed: u64) {
  made = compose.compose(lesson, seed)
  (pupil, teacher) = (worksheet(made, seed).svg, answer_key(made, seed).svg)
  expect teacher.count("class=\"echo\"") == 5 and teacher.count("class=\"near-miss\"") == 3
  expect teacher.contains("seed {seed}<")
  expect not pupil.contains("class=\"echo\"") and not pupil.contains("class=\"near-miss\"")
}

test "each sketch in the legend shows its own disguise, and no other" {
  // A sketch's heights run down the page, and its last dot is doubled to make a motif of five.
  disguise = each(Disguise.all)
  (plain, shown) = (plain_sketch.map(y => Pitch(30 - y)), sketch(disguise).map(y => Pitch(30 - y)))
  tune: Motif = plain + [plain[3]]
  notes = if disguise == :backward { [shown[0]] + shown } else { shown + [shown[3]] }
  expect Disguise.all.filter(each => motif.is_disguised(notes, each, tune)) == [disguise]
}

test "a row of the legend has its disguise's name, words and sketch" {
  (disguise, name, words) = each(
    (Disguise.higher, "higher", "from a higher note"),
    (Disguise.upside_down, "upside down", "Opposite moves, same sizes"),
    (Disguise.backward, "backward", "from last to first"),
  )
  row = draw_legend_row(disguise).text()
  expect row.contains(">{name}<") and row.contains(words)
  expect row.contains(draw_sketch(sketch(disguise), key.color(disguise)).text())
}

const london_bridge = Request {
  ..usual,
  motif: [32, 33, 32, 31, 30, 31],
  range: Range(28, 35),
  rhythm: Rhythm { lengths: [:dotted_quarter, :eighth, :quarter, :quarter, :quarter, :quarter] },
}

test "with a rhythm, both pages draw the motif in it, and say that it's a clue" {
  made = compose.compose(london_bridge, 1)
  svg = each(worksheet(made, 1).svg, answer_key(made, 1).svg)
  expect svg.contains(">The rhythm is a clue, but count steps on the staff to be sure. Beware of")
  expect not svg.contains("ignore the rhythm")
  (heading, _) = svg.cut_text("class='line'")
  expect heading.count("class='note dotted_quarter'") == 1 and heading.count("class='bar'") == 1
  expect heading.count(">4</text>") == 2 and heading.count(">G4</text>") == 2
}

test "with a rhythm, an eighth has room for its flag under any signature" (
  scale: Scale,
  seed: u64,
) {
  timing = Rhythm { lengths: [:eighth, :quarter, :eighth, :eighth, :quarter, :eighth] }
  request = Request { ..london_bridge, scale, meter: :two_four, rhythm: timing }
  for line in draw_melody(compose.compose(request, seed)) {
    for at in 1..line.xs.size { expect line.xs[at] - line.xs[at - 1] >= 22 }
  }
}

// Whether the run is what these words of the legend describe, to a pupil who knows nothing else.
fn fits_phrase(phrase: Str, run: [Pitch], tune: Motif) -> Bool {
  moves = List.filled_by(tune.size - 1, i => (run[i + 1] - run[i], tune[i + 1] - tune[i]))
  match phrase {
    "Same moves" => moves.all(((a, b)) => a.sign() == b.sign())
    "Opposite moves" => moves.all(((a, b)) => a.sign() == -b.sign())
    "same sizes" => moves.all(((a, b)) => a.abs() == b.abs())
    "from a higher note" => run[0] > tune[0]
    "from any note" => true
    "The very same notes" => run.sorted() == tune.sorted()
    "from last to first" => run.reversed() == tune
    else => panic("the pupil can't read \"{phrase}\"")
  }
}

// With so few pitches, many runs come close to being an echo.
type C4ToG4 = Pitch where 28 <= it <= 32

test "a pupil who trusts the legend finds every echo, and nothing else" (
  notes: [C4ToG4; 6],
  has_six: Bool,
  seed: u64,
) {
  tune: Motif = notes[..if has_six { 6 } else { 5 }].map(note => Pitch(note))
  made = compose.compose(Request { ..usual, motif: tune }, seed)
  for disguise in Disguise.all {
    phrases = explanation(disguise).trim_suffix(".").split_text(", ").list()
    for start in 0..=made.notes.size - tune.size {
      run = made.run_at(start)
      expect phrases.all(phrase => fits_phrase(phrase, run, tune))
        == made.request.disguises_of(run).has(disguise)
    }
  }
}
