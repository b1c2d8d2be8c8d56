// These tests run the real main on a simulated machine.
import crc
import server/scenarios { CommandResult, read_file, read_file_bytes, run_command, write_file }
import ./helpers { Few, lengths_that_fit }
import ./pitch { Pitch }
import ./rhythm { Length, Meter, Rhythm }
import ./scale { Scale }

const tune = "C4 D4 E4 G4 D4"
const london_bridge = "G4 A4 G4 F4 E4 F4 --rhythm q.,e,q,q,q,q"
const birthday = "G4 G4 A4 G4 C5 B4 --rhythm e,e,q,q,q,h --meter 3/4 --first-beat 3"

const long_page =
  "C4 F4 E4 F4 A4 G4 --scale F --rhythm q,q.,e,q,q,q. --first-beat 4 --cadence --seed 3"

fn with_tool(scene: fn()) { scenarios.run(main, autostart: false, scene) }

// Returns how long a page is in mm. It has to tell a browser to print it at that size.
fn length_of(svg: Str) -> Int {
  length =
    svg.split_text(" height=\"").get(1)?.cut('m').0.to_int() else panic("the page has no length")
  expect svg.contains("<style>@page \{ size: 210mm {length}mm; margin: 0 }</style>")
  length
}

// Returns the line to type from the foot of a page, whether or not it wraps.
fn line_at_foot(svg: Str) -> Text {
  (_, some(rest)) = svg.cut_text("<text class=\"again\"") else panic("the foot has no line to type")
  (inside, _) = rest.cut_text("</text>")
  inside.split('<').map(piece => copy (piece.cut('>').1 else "")).join("")
}

fn scale_notice(name: Str) -> Text {
  "echoes: --cadence walks down to the home note of {name}, the simplest major scale that fits: --scale chooses another\n"
}

fn length_notice(millimeters: Int) -> Text {
  "echoes: the page is {millimeters} mm long, which is longer than A4: print it to PDF and fit that to the paper, or ask for fewer echoes or near misses\n"
}

// All that a teacher has to be told about the worksheet that these arguments made.
fn notices_for(arguments: Str, worksheet: Str) -> Text {
  var notices = ""
  if arguments.contains("--cadence") and not arguments.contains("--scale") {
    (_, some(scale_shown)) =
      worksheet.cut_text(", range ").0.cut_last('>') else panic("the page has no scale")
    notices.add(scale_notice(scale_shown))
  }

  if length_of(worksheet) > 297 { notices.add(length_notice(length_of(worksheet))) }
  notices
}

// Returns the worksheet and the key, from a run that has to succeed and print only its notices.
fn saved_pages(arguments: Str) -> (Text, Text) {
  ended = run_command("{arguments} --out p.svg --key k.svg")
  expect ended.exit_code == 0 and ended.stdout == ""
  worksheet = read_file("p.svg") else panic("no worksheet")
  key = read_file("k.svg") else panic("no key")
  expect ended.stderr == notices_for(arguments, worksheet)
    and length_of(key) == length_of(worksheet)
  (worksheet, key)
}

// Near middle C, so that either clef may come up.
type G3ToE4 = Pitch where 25 <= it <= 30

// What a teacher might type. Any option may be left out.
data Lesson {
  notes: [G3ToE4; 6],
  has_six: Bool,
  disguises: (Bool, Bool, Bool),
  extra_echoes: Few?,
  near_misses: Few?,
  beyond_motif: (Few, Few)?,
  scale: Scale,
  names_scale: Bool,
  meter: Meter?,
  rhythm: ([Length; 6], Few)?,
  has_cadence: Bool,
  seed: u64?,
}

fn Lesson.arguments(self) -> Text {
  notes = @notes[..if @has_six { 6 } else { 5 }]
  var typed = notes.map(note => @scale.spell(note).text()).join(" ")
  if @disguises.0 { typed.add(" --higher") }
  if @disguises.1 { typed.add(" --upside-down") }
  if @disguises.2 { typed.add(" --backward") }
  if @extra_echoes is some(more) { typed.add(" --echoes {1 + 3 * more}") }
  if @near_misses is some(count) { typed.add(" --near-misses {count}") }
  if @beyond_motif is some((below, above)) {
    typed.add(" --range {@scale.spell(25 - below).text()}-{@scale.spell(31 + above).text()}")
  }

  if @names_scale { typed.add(" --scale {@scale.short_name()}") }
  if @meter is some(given) { typed.add(" --meter {given.text()}") }
  if @rhythm is some((lengths, beats_in)) {
    meter = @meter else Meter.four_four
    var timing = Rhythm { lengths: [], offset: 2 * (beats_in % meter.beats) }
    for length in lengths[..notes.size] {
      fits = lengths_that_fit(timing, meter).has(length)
      timing.lengths.push(if fits { length } else { :eighth })
    }

    typed.add(" --rhythm '{timing.lengths.map(length => length.text).join(" ")}'")
    typed.add(" --first-beat {1 + timing.offset / 2}")
  }

  if @has_cadence { typed.add(" --cadence") }
  if @seed is some(seed) { typed.add(" --seed {seed}") }
  typed
}

// A lesson may only be refused for its cadence, which needs room and mustn't look like the motif.
fn is_refused(arguments: Str) -> Bool {
  ended = run_command(arguments)
  expect ended.exit_code == 0 or (ended.exit_code == 2 and ended.stderr.contains("--cadence"))
  ended.exit_code != 0
}

// ---- What the pages show ----

test "the options reach the page" with scenarios {
  with_tool(() => {
    (svg, key) = saved_pages(
      "E4 F#4 G4 B4 A4 F#4 --backward --echoes 2 --near-misses 0 --range D4-E5 --scale Em --meter 3/4"
    )
    expect svg.contains(">2 echoes<")
      and svg.contains("E minor, range D4-E5")
      and svg.contains(">3</text>")
    expect svg.contains(">backward<") and not svg.contains(">higher<")
    expect not key.contains(">near miss (")
  })
}

test "both pages say that an echo's moves keep their sizes" with scenarios {
  with_tool(() => {
    // Notes 4 to 8 are A4 G4 F4 E4 F4, which goes the opposite way at each move but is no echo.
    (worksheet, key) = saved_pages("{tune} --seed 1")
    for svg in [worksheet, key] {
      expect svg.contains(">Same moves, same sizes, from a higher note.<")
      expect svg.contains(">Opposite moves, same sizes, from any note.<")
    }
  })
}

test "both pages warn of near misses, even if none is planted, since some come by chance"
    with scenarios {
  // In the second, notes 2 to 6 are D4 E4 F4 D4 E4, which is one note from the echo D4 E4 F4 A4 E4.
  arguments = each("--seed 7", "--near-misses 0 --seed 1")
  with_tool(() => {
    (worksheet, key) = saved_pages("{tune} {arguments}")
    expect [worksheet, key].all(
      svg => svg.contains("Beware of near misses, which have one wrong note.")
    )
    chance_note = "Near misses that came about by chance are not marked."
    expect key.contains(chance_note) and not worksheet.contains(chance_note)
  })
}

test "with --cadence, both pages show the range that was used" with scenarios {
  (arguments, range) = each(
    ("{tune} --seed 1 --sound t.wav", "A3-C5"),
    ("E4 F#4 G4 B4 A4 F#4 --scale Em --meter 3/4 --seed 2", "C4-E5"),
    ("C4 F4 E4 F4 A4 G4 --scale F --rhythm q,q.,e,q,q,q. --first-beat 4 --seed 3", "A3-D5"),
    ("{birthday} --seed 4", "E4-G5"),                     // A step up is fewer than two down.
    ("B4 A4 G4 A4 B4 B4 --meter 2/4 --seed 5", "C4-E5"),  // Two steps either way.
    ("C4 D4 E4 D4 D4 --range C4-G4 --echoes 100 --near-misses 100 --seed 6", "C4-G4"),
  )
  with_tool(() => {
    (worksheet, key) = saved_pages("{arguments} --cadence")
    expect worksheet.contains(", range {range}, ") and key.contains(", range {range}, ")
  })
}

test "with the rhythm of a usual tune, nine seeds in ten fit A4" with scenarios {
  arguments = each(london_bridge, birthday)
  with_tool(() => {
    pages = List.filled_by(50, seed => run_command("{arguments} --seed {seed}").stdout)
    expect pages.count(svg => svg.contains("height=\"297mm\"")) >= 45
  })
}

// ---- Making a puzzle again ----

test "both pages show the seed that was given" with scenarios {
  with_tool(() => {
    (worksheet, key) = saved_pages("E4 F#4 G4 B4 A4 F#4 --scale Em --meter 3/4 --seed 123456")
    expect worksheet.contains(", seed 123456<") and key.contains(", seed 123456<")
  })
}

test "the seed on either page makes both pages again" with scenarios {
  with_tool(() => {
    first = saved_pages(tune)
    for svg in [first.0, first.1] {
      (seed, _) = svg.split_text(", seed ").get(1)?.cut('<') else panic("the page has no seed")
      expect saved_pages("{tune} --seed {seed}") == first
    }
  })
}

test "a key that's made with an option forgotten has another foot than the worksheet"
    with scenarios {
  with_tool(() => {
    (worksheet, key) = saved_pages("{tune} --near-misses 2 --seed 1")
    (_, wrong_key) = saved_pages("{tune} --seed 1")
    expect line_at_foot(wrong_key) != line_at_foot(worksheet)
    expect saved_pages(line_at_foot(worksheet)).1 == key
  })
}

test "the foot's line is the motif, the options and the seed, however they were typed"
    with scenarios {
  longest = "C#4 D#4 E#4 G#4 F#4 D#4 --echoes 3 --near-misses 1 --range A#3-D#5 --scale A#m --meter 3/4 --rhythm q,q.,e,q,q,h --first-beat 3 --cadence --seed 18446744073709551615"
  (arguments, line) = each(
    (
      "--seed=01 c4,d4 e4,g4,d4",
      "{tune} --echoes 5 --near-misses 3 --scale C --meter 4/4 --seed 1",
    ),
    (
      "A3 B3 C4 A3 A3 --scale C --cadence --seed 1",  // Typing its range would change the clef.
      "A3 B3 C4 A3 A3 --echoes 5 --near-misses 3 --scale C --meter 4/4 --cadence --seed 1",
    ),
    (
      "{tune} --range A3-C5 --seed 1",  // That's the default.
      "{tune} --echoes 5 --near-misses 3 --scale C --meter 4/4 --seed 1",
    ),
    ("{longest} --higher --upside-down --backward --sound t.wav", copy longest),
  )
  with_tool(() => {
    (worksheet, _) = saved_pages(arguments)
    expect line_at_foot(worksheet) == line and length_of(worksheet) == 297
  })
}

test "the line at the foot of either page makes both again" (lesson: Lesson) with scenarios {
  with_tool(() => {
    if is_refused(lesson.arguments()) { return }
    pages = saved_pages(lesson.arguments())
    expect line_at_foot(pages.1) == line_at_foot(pages.0)
    expect saved_pages(line_at_foot(pages.0)) == pages
  })
}

test "a seed gives the sound that it always has, and the pages that were last recorded"
    with scenarios {
  (arguments, checksums) = each(
    ("{tune} --seed 7", [876_708_221, 2_446_404_715, 2_353_707_056]),
    ("E4 F#4 G4 B4 A4 F#4 --meter 3/4 --seed 4", [3_971_817_265, 3_589_269_885, 1_362_654_402]),
    (
      "C3 D3 E3 F3 G3 --meter 2/4 --near-misses 6 --seed 3",
      [298_728_131, 2_322_943_781, 2_681_668_867],
    ),
    ("{london_bridge} --seed 1", [16_410_196, 2_876_449_499, 2_120_177_320]),
    ("{birthday} --seed 2", [665_286_910, 1_303_296_808, 2_394_898_099]),
    (
      "C4 D4 E4 F4 G4 --rhythm 'e e e e h' --upside-down --backward --seed 3",
      [356_484_890, 3_878_474_267, 2_387_068_181],
    ),
  )
  with_tool(() => {
    _ = saved_pages("{arguments} --sound t.wav")
    for at, name in ["p.svg", "k.svg", "t.wav"] {
      expect Int(crc.crc32(0, read_file_bytes(name) else panic("not saved"))) == checksums[at]
    }
  })
}

// ---- Notices ----

test "says once that the pages are longer than A4" with scenarios {
  (arguments, length) = each((long_page, 333), ("C4 C4 G4 G4 A4 A4 --meter 3/4 --seed 42", 300))
  with_tool(() => {
    expect run_command("{arguments} --out p.svg --key k.svg")
      == CommandResult { stderr: length_notice(length) }
    expect ["p.svg", "k.svg"].all(
      name => length_of(read_file(name) else panic("not saved")) == length
    )
  })
}

test "names the scale that it chose for a cadence, but not one that was given" with scenarios {
  with_tool(() => {
    frere_jacques = "D4 E4 F#4 D4 D4 --cadence --seed 1 --out p.svg --key k.svg"
    expect run_command(frere_jacques) == CommandResult { stderr: scale_notice("G major") }
    expect run_command("{frere_jacques} --scale {each("D", "G")}") == CommandResult {}
  })
}

test "any page that's written has its notices, even if the key then can't be saved" (lesson: Lesson)
    with scenarios {
  with_tool(() => {
    arguments = lesson.arguments()
    if is_refused(arguments) { return }
    printed = run_command(arguments)
    expect printed.exit_code == 0 and printed.stderr == notices_for(arguments, printed.stdout)

    unsaved = "echoes: \"missing/a.svg\": no such file or folder\n"
    partly = run_command("{arguments} --key missing/a.svg")
    expect partly.exit_code == 1
      and partly.stderr == notices_for(arguments, partly.stdout) + unsaved
    expect run_command("{arguments} --out missing/a.svg")
      == CommandResult { exit_code: 1, stderr: unsaved }
  })
}

// ---- What is accepted, and what is refused ----

test "takes any rhythm that stays within its bars, with commas or spaces" with scenarios {
  with_tool(() => {
    _ = saved_pages("{tune} C4 --rhythm w,w,w,w,w,w")
    expect saved_pages("{tune} --rhythm 'e q., h w  h.' --seed 1")
      == saved_pages("{tune} --rhythm e,q.,h,w,h. --first-beat 1 --seed 1")
  })
}

test "takes either count up to 100, whatever the other is" with scenarios {
  (echoes, near_misses) = (each(1, 99, 100), each(0, 99, 100))
  with_tool(() => {
    (_, key) = saved_pages("{tune} --echoes {echoes} --near-misses {near_misses} --seed 2")
    expect key.count("class=\"echo\"") == echoes
    expect key.count("class=\"near-miss\"") == near_misses
  })
}

test "with a rhythm, the key marks as many as 100 echoes and 100 near misses" with scenarios {
  with_tool(() => {
    (_, key) =
      saved_pages("{tune} --rhythm e,q,e,h,e --meter 2/4 --echoes 100 --near-misses 100 --seed 4")
    expect key.count("class=\"echo\"") == 100 and key.count("class=\"near-miss\"") == 100
  })
}

const refusals: List<(Text, Text)> = [
  ("C4 D4 E4 G4", "a motif has five or six notes, such as C4 D4 E4 G4 D4, but this has 4"),
  ("{tune} C4 C4", "a motif has five or six notes, such as C4 D4 E4 G4 D4, but this has 7"),
  ("{tune} H4", "\"H4\" isn't a note: write a letter and an octave, such as C4, F#4 or Bb3"),
  ("{tune} C#4", "no major or natural minor scale has all of C4 D4 E4 G4 D4 C#4"),
  ("{tune} --scale D", "C4 isn't in D major, which has C#4"),
  ("{tune} --scale G --range C4-F5", "F5 isn't in G major, which has F#5"),
  ("{tune} --scale G#", "\"G#\" isn't a scale with a key signature, such as G, Bb or Em"),
  (
    "{tune} --rhythm z --meter 6/8 --scale X",  // Only one mistake is reported.
    "\"X\" isn't a scale with a key signature, such as G, Bb or Em",
  ),
  ("{tune} --range C4", "--range takes two notes, such as C4-E5"),
  ("{tune} --range C5-C4", "--range takes its lower note first"),
  ("{tune} --range D4-C5", "the motif doesn't fit in the range D4-C5"),
  (
    "{tune} --range C4-G4",
    "the range C4-G4 has no room for the disguise \"higher\": widen it, or name only the other disguises",
  ),
  (
    "C4 C4 C4 C4 C4 --backward --range C4-C4",
    "found no melody in the range C4-C4 without accidental copies: widen it",
  ),
  (
    "C4 C4 C4 C4 D4 --range C4-E4",
    "found no melody in the range C4-E4 without accidental copies: widen it",
  ),
  ("{tune} --meter 6/8", "--meter has to be 2/4, 3/4 or 4/4"),
  (
    "{tune} --rhythm q,q,e.,q,q",
    "--rhythm has \"e.\", which isn't a length: write e, q, q., h, h. or w",
  ),
  ("{tune} --rhythm q,q,q,q", "--rhythm needs a length for each of the motif's 5 notes, but has 4"),
  (
    "{tune} --rhythm q,q,q,q,q,q",
    "--rhythm needs a length for each of the motif's 5 notes, but has 6",
  ),
  ("{tune} --rhythm ,", "--rhythm needs a length for each of the motif's 5 notes, but has 0"),
  ("{tune} --rhythm q,q,q,h,q --key k.svg", "in --rhythm, note 4 would cross a bar line"),
  ("{tune} --rhythm w,w,w,w,w --first-beat 2", "in --rhythm, note 1 would cross a bar line"),
  ("{tune} --rhythm q,q,q,h,h --meter 3/4", "in --rhythm, note 5 would cross a bar line"),
  ("{tune} --rhythm q,q,q,q,q --meter 3/4 --first-beat 4", "--first-beat has to be 1 to 3 in 3/4"),
  ("{tune} --rhythm q,q,q,q,q --first-beat 0", "--first-beat has to be 1 to 4 in 4/4"),
  ("{tune} --rhythm q,q,q,q,q --first-beat 1.5", "--first-beat has to be 1 to 4 in 4/4"),
  ("{tune} --first-beat 2", "--first-beat needs --rhythm"),
  ("{tune} --first-beat 1", "--first-beat needs --rhythm"),
  (
    "C4 D4 E4 D4 D4 --range B3-F4 --cadence --key k.svg",
    "the range B3-F4 has no room for --cadence, which walks down five notes to the home note of C major: widen it",
  ),
  (
    "G4 F4 E4 D4 C4 --cadence --key k.svg",
    "--cadence would end the melody with the motif's own shape, which can't be an echo here: change the motif, the disguises, the range or any rhythm, or leave out --cadence",
  ),
]

test "says what's wrong with a request, and saves nothing" with scenarios {
  with_tool(() => {
    for (arguments, message) in refusals {
      expect run_command("{arguments} -o out.svg")
        == CommandResult { exit_code: 2, stderr: "echoes: {message}\n" }
    }

    expect read_file("out.svg") is none and read_file("k.svg") is none
  })
}

test "a count that's out of range is told its limits, however many digits it has" with scenarios {
  (option, least, other) =
    each(("--echoes", 1, "--near-misses 0"), ("--near-misses", 0, "--echoes 1"))
  (other_count, outputs) = (each("", other), each("", "-o p.svg --key k.svg --sound t.wav"))
  with_tool(() => {
    for count in ["-1", "{least - 1}", "101"]
        + List.filled_by(42, more => "999" + "9".repeat(more)) {
      expect run_command("{tune} {other_count} {option} {count} {outputs}") == CommandResult {
        exit_code: 2,
        stderr: "echoes: {option} must be {least} to 100 (see --help)\n",
      }

      expect ["p.svg", "k.svg", "t.wav"].all(name => read_file_bytes(name) is none)
    }
  })
}

// ---- Saving the files ----

test "prints a puzzle, or saves the same one" with scenarios {
  with_tool(() => {
    printed = run_command("{tune} --seed 7")
    expect printed.exit_code == 0 and printed.stdout.starts_with("<svg ")
    expect printed.stdout.contains("C major, range A3-C5, seed 7<")
    expect run_command("c4,d4,e4,g4,d4 --seed 7 -o puzzle.svg") == CommandResult {}
    expect read_file("puzzle.svg") == printed.stdout
  })
}

test "reports a file that can't be saved" with scenarios {
  with_tool(() => {
    expect run_command("{tune} -o missing/out.svg") == CommandResult {
      exit_code: 1,
      stderr: "echoes: \"missing/out.svg\": no such file or folder\n",
    }
  })
}

test "keeps the worksheet if the key can't be saved, and doesn't go on to the sound"
    with scenarios {
  with_tool(() => {
    arguments = "{tune} --cadence --seed 1"
    expect run_command("{arguments} --out p.svg --key missing/k.svg --sound t.wav")
      == CommandResult {
        exit_code: 1,
        stderr: scale_notice("C major") + "echoes: \"missing/k.svg\": no such file or folder\n",
      }

    expect read_file("p.svg") == run_command(arguments).stdout and read_file_bytes("t.wav") is none
  })
}

test "saves the key, but never in place of the worksheet" with scenarios {
  with_tool(() => {
    worksheet = run_command("{tune} --seed 7 --key key.svg").stdout
    expect read_file("key.svg")?.contains("Answer key") == true
    expect run_command("{tune} --seed 7 -o both.svg --key ./both.svg") == CommandResult {
      exit_code: 2,
      stderr: "echoes: --key names the same file as another output\n",
    }

    expect read_file("both.svg") == worksheet
  })
}

test "saves the sound, but never in place of a page" with scenarios {
  with_tool(() => {
    short = "{tune} --echoes 1 --near-misses 0 -o out.svg --key key.svg"
    expect run_command("{short} --sound tune.wav") == CommandResult {}
    wav = read_file_bytes("tune.wav") else panic("no sound was saved")
    expect wav.starts_with("RIFF") and wav.le32(4) == u32(wav.size - 8)
    for name in ["out.svg", "key.svg"] {
      expect run_command("{short} --sound {name}").exit_code == 2
      expect read_file(name)?.starts_with("<svg ") == true
    }
  })
}

test "writes nothing if two outputs name a file that's already there" with scenarios {
  with_tool(() => {
    write_file("old.svg", "last week's")
    expect run_command("{tune} --key old.svg --sound ./old.svg") == CommandResult {
      exit_code: 2,
      stderr: "echoes: --sound names the same file as another output\n",
    }

    expect read_file("old.svg") == "last week's"
  })
}
