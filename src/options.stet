// The command line, and the request that it stands for. foot.stet writes a request back as options.
import cli
import ./cadence
import ./motif { Disguise, Motif }
import ./pitch { Pitch, Spelling }
import ./puzzle { EchoCount, NearMissCount, Request }
import ./range { Range }
import ./rhythm { Length, Meter, Rhythm }
import ./scale { Scale }

// Hides a motif of five or six notes, such as C4 D4 E4 G4 D4, in a melody, and prints the puzzle
// as an SVG page. If you name no disguise, it uses all three. A near miss is a copy that has one
// wrong note. To give the motif a rhythm that every echo keeps, as in Happy Birthday, write:
// G4 G4 A4 G4 C5 B4 --rhythm e,e,q,q,q,h --meter 3/4 --first-beat 3
// The clef is bass if the middle of the range is below middle C, so a higher --range gets the
// treble clef. Growing the default range for --cadence never changes the clef.
pub data Options {
  notes: List<Text>,  // the motif, where C4 is middle C, as in C4, F#4 or Bb3
  higher: Bool,  // hide copies that are moved higher
  upside_down: Bool,  // hide copies that are turned upside down
  backward: Bool,  // hide copies that are played backward
  echoes: EchoCount = 5,  // how many copies to hide
  near_misses: NearMissCount = 3,  // how many to plant: more may come by chance, even with 0
  range: Text?,  // such as C4-E5 (default: a little wider than the motif)
  scale: Text?,  // such as G, Bb or Em (default: the simplest major scale that fits)
  meter: Text = "4/4",  // 2/4, 3/4 or 4/4
  rhythm: Text?,  // a length for each note: e (eighth), q (quarter), q., h (half), h. or w (whole)
  first_beat: Text?,  // with --rhythm, the beat of the bar that the motif begins on (1 by default)
  // end by walking down five notes to home (sol fa mi re do): the default range grows to fit them
  cadence: Bool,
  seed: u64?,        // make the same puzzle again, with the other options from the foot of its page
  out: cli.File?,    // save the puzzle here, and don't print it
  key: cli.File?,    // also save the answer key, as SVG
  sound: cli.File?,  // also save the motif and the melody, as WAV
}

Options is cli.Cli {
  notes as "NOTE",
  range as "--range LOW-HIGH",
  scale as "--scale NAME",
  meter as "--meter TIME",
  rhythm as "--rhythm LENGTHS",
  first_beat as "--first-beat N",
  out as "-o --out"
}

pub type Mistake { pub message: Text }

fn parse_note(text: Str) -> Spelling {
  pitch.parse(text) else fail Mistake {
    message: "\"{text}\" isn't a note: write a letter and an octave, such as C4, F#4 or Bb3",
  }
}

fn parse_range(text: Str) -> List<Spelling> {
  (first, some(second)) = text.cut('-')
    else fail Mistake { message: "--range takes two notes, such as C4-E5" }
  (low, high) = (parse_note(first), parse_note(second))
  if low.pitch > high.pitch {
    fail Mistake { message: "--range takes its lower note first" }
  }

  [low, high]
}

fn parse_length(text: Str) -> Length {
  rhythm.parse_length(text) else fail Mistake {
    message: "--rhythm has \"{text}\", which isn't a length: write e, q, q., h, h. or w",
  }
}

fn parse_beat(text: Str, meter: Meter) -> Int {
  if text.to_int() is some(beat) and 1 <= beat <= meter.beats { return beat }
  fail Mistake { message: "--first-beat has to be 1 to {meter.beats} in {meter.text()}" }
}

fn Options.motif_rhythm(self, tune: Motif, meter: Meter) -> Rhythm? {
  if @rhythm is not some(text) {
    if @first_beat is not none { fail Mistake { message: "--first-beat needs --rhythm" } }
    return none
  }

  lengths = text.replace(",", " ").words().list().map(word => parse_length(word))
  if lengths.size != tune.size {
    fail Mistake {
      message: "--rhythm needs a length for each of the motif's {tune.size} notes, but has {lengths.size}",
    }
  }

  beat = if @first_beat is some(typed) { parse_beat(typed, meter) } else { 1 }
  timing = Rhythm { lengths, offset: (beat - 1) * rhythm.eighths_per_beat }
  _ = timing.bars(meter) catch crossing {
    fail Mistake { message: "in --rhythm, note {crossing.at + 1} would cross a bar line" }
  }

  timing
}

// The staff shows no accidentals, so a typed note that isn't in the scale would be changed.
fn choose_scale(name: Text?, notes: [Spelling]) -> Scale {
  if name is not some(text) {
    return scale.simplest_with(notes) else fail Mistake {
      message: "no major or natural minor scale has all of {notes.map(note => note.text()).join(" ")}",
    }
  }

  chosen = scale.parse(text) else fail Mistake {
    message: "\"{text}\" isn't a scale with a key signature, such as G, Bb or Em",
  }

  if notes.first_where(note => not chosen.has(note)) is some(stray) {
    fail Mistake {
      message: "{stray.text()} isn't in {chosen.name()}, which has {chosen.spell(stray.pitch).text()}",
    }
  }

  chosen
}

fn Options.names(self, disguise: Disguise) -> Bool {
  match disguise {
    :higher => @higher
    :upside_down => @upside_down
    :backward => @backward
  }
}

fn Options.learned(self) -> List<Disguise> {
  named = Disguise.all.filter(disguise => @names(disguise))
  if named.is_empty() { Disguise.all } else { named }
}

pub fn Options.request(self) -> Request {
  claim if succeeds {
    result.echo_count == @echoes and result.near_miss_count == @near_misses
  }

  // The class has learned the disguises that are named, or all three if none is.
  claim if succeeds {
    names_none = not (@higher or @upside_down or @backward)
    result.learned.has(:higher) == (@higher or names_none)
      and result.learned.has(:upside_down) == (@upside_down or names_none)
      and result.learned.has(:backward) == (@backward or names_none)
  }

  // A rhythm is never dropped or made up, and it can be written in the meter.
  claim if succeeds { (result.rhythm is none) == (@rhythm is none) }
  claim if @rhythm is none and @first_beat is not none { fails }
  claim if succeeds and result.rhythm is some(timing) {
    timing.lengths.size == result.motif.size
      and 0 <= timing.offset < 2 * result.meter.beats
      and every at in 0..timing.lengths.size { not rhythm.crosses(timing, at, result.meter) }
  }

  // A cadence is never dropped or made up, and the default range has room for it.
  claim if succeeds { result.has_cadence == @cadence }
  claim if succeeds and @cadence and @range is none {
    cadence.has_room(result.range.low, result.range.high, result.scale)
  }

  typed = @notes.join(" ").replace(",", " ").words().list().map(word => parse_note(word))
  tune = Motif.of(typed.map(note => note.pitch)) else fail Mistake {
    message: "a motif has five or six notes, such as C4 D4 E4 G4 D4, but this has {typed.size}",
  }

  ends: List<Spelling> = if @range is some(text) { parse_range(text) } else { [] }
  chosen_scale = choose_scale(@scale, typed + ends)
  default_range = range.default_for(tune, chosen_scale, @cadence)
  chosen_range = if ends is [low, high] { Range(low.pitch, high.pitch) } else { default_range }
  meter = rhythm.parse_meter(@meter)
    else fail Mistake { message: "--meter has to be 2/4, 3/4 or 4/4" }
  Request {
    motif: tune,
    learned: @learned(),
    echo_count: @echoes,
    near_miss_count: @near_misses,
    range: chosen_range,
    is_default_range: chosen_range == default_range,
    scale: chosen_scale,
    meter,
    rhythm: @motif_rhythm(tune, meter),
    has_cadence: @cadence,
  }
}

// A class may read only one clef.
pub proof fn cadence_never_changes_clef(given: Options) {
  claim if Options { ..given, cadence: true }.request() returns with_cadence
      and Options { ..given, cadence: false }.request() returns without {
    with_cadence.staff().clef == without.staff().clef
  }
}
