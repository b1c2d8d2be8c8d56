// Major and natural minor scales, which decide the key signature and how each step sounds.
import ./pitch { Accidental, Letter, Pitch, Spelling }

// A key signature: a number of sharps, or below zero, of flats.
pub type Signature = Int where -7 <= it <= 7

pub data Scale { signature: Signature, is_minor: Bool = false }

// A minor scale's home note is this much further round the circle of fifths than its major's.
const minor_fifths = 3

// Reads a name such as G, Bb or F#m.
pub fn parse(text: Str) -> Scale? {
  (letter, accidental, mode) = try pitch.parse_letter(text)
  if mode != "" and mode != "m" { return none }
  is_minor = mode == "m"
  fifths = letter.fifths + 7 * accidental.semitones
  Scale {
    signature: try Signature.of(if is_minor { fifths - minor_fifths } else { fifths }),
    is_minor,
  }
}

// Returns the major scale with the fewest sharps or flats that has all of these notes.
pub fn simplest_with(notes: [Spelling]) -> Scale? {
  var majors = List<Scale>()
  for signature in -7..=7 { majors.push(Scale { signature }) }
  majors.filter(major => notes.all(note => major.has(note))).min_by(major => major.signature.abs())
}

pub fn Scale.accidental(self, letter: Letter) -> Accidental {
  // A scale is seven neighbors on the circle of fifths, from one before its major's home note.
  if letter.fifths < @signature - 1 { return :sharp }
  if letter.fifths > @signature + 5 { return :flat }
  :natural
}

pub fn Scale.spell(self, step: Pitch) -> Spelling {
  Spelling { pitch: step, accidental: @accidental(pitch.letter_of(step)) }
}

pub fn Scale.has(self, note: Spelling) -> Bool { @spell(note.pitch) == note }

pub fn Scale.tonic(self) -> Letter {
  fifths = if @is_minor { @signature + minor_fifths } else { @signature }
  Letter.all[(4 * fifths).floor_mod(pitch.steps_per_octave)]  // A fifth is four steps.
}

// As `parse` reads it, such as F#m.
pub fn Scale.short_name(self) -> Text {
  mode = if @is_minor { "m" } else { "" }
  "{@tonic().text}{@accidental(@tonic()).sign}{mode}"
}

pub fn Scale.name(self) -> Text {
  mode = if @is_minor { "minor" } else { "major" }
  "{@tonic().text}{@accidental(@tonic()).sign} {mode}"
}
