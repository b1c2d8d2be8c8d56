// Places on the staff, and the notes that a teacher types.

// A line or a space, counted in steps from C0. Sharps and flats belong to the scale, so all of the
// puzzle's arithmetic is in steps on the staff.
pub type Pitch = Int where 0 <= it <= highest

pub const highest = 69  // B9, the last note whose octave has one digit.
pub const steps_per_octave = 7

pub table Letter | text: Str | semitones: Int | fifths: Int {
  c              | "C"       | 0              | 0
  d              | "D"       | 2              | 2
  e              | "E"       | 4              | 4
  f              | "F"       | 5              | -1
  g              | "G"       | 7              | 1
  a              | "A"       | 9              | 3
  b              | "B"       | 11             | 5
}

pub table Accidental | sign: Str | semitones: Int {
  flat               | "b"       | -1
  natural            | ""        | 0
  sharp              | "#"       | 1
}

// A note as it's written, such as F#4.
pub data Spelling { pitch: Pitch, accidental: Accidental }

pub fn letter_of(pitch: Pitch) -> Letter { Letter.all[pitch % steps_per_octave] }

pub fn Spelling.text(self) -> Text {
  "{letter_of(@pitch).text}{@accidental.sign}{@pitch / steps_per_octave}"
}

// Reads a letter in either case and its accidental, and returns them with the text that follows.
pub fn parse_letter(text: Str) -> (Letter, Accidental, Str)? {
  initial = text.first_bytes(1)
  letter = try Letter.from_name(initial.lower_ascii())
  rest = text[initial.size..]
  if rest.strip_prefix("#") is some(after) { return (letter, :sharp, after) }
  if rest.strip_prefix("b") is some(after) { return (letter, :flat, after) }
  (letter, :natural, rest)
}

// Reads a note such as C4, which is middle C, or Bb3.
pub fn parse(text: Str) -> Spelling? {
  (letter, accidental, digit) = try parse_letter(text)
  if digit.size != 1 { return none }
  octave = try digit.parse_digits(10)
  Spelling { pitch: Int(octave) * steps_per_octave + Int(letter), accidental }
}
