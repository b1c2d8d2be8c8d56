fn spelled(name: Str) -> Text {
  scale = parse(name) else panic("not a scale")
  var notes = List<Text>()
  for step in 28..35 { notes.push(scale.spell(step).text()) }
  "{scale.name()}: {notes.join(" ")}"
}

expect spelled("C") == "C major: C4 D4 E4 F4 G4 A4 B4"
expect spelled("D") == "D major: C#4 D4 E4 F#4 G4 A4 B4"
expect spelled("Eb") == "Eb major: C4 D4 Eb4 F4 G4 Ab4 Bb4"
expect spelled("am") == "A minor: C4 D4 E4 F4 G4 A4 B4"
expect spelled("F#m") == "F# minor: C#4 D4 E4 F#4 G#4 A4 B4"
expect spelled("Cb") == "Cb major: Cb4 Db4 Eb4 Fb4 Gb4 Ab4 Bb4"

test "every scale is read back from its short name" {
  scale = Scale { signature: each(-7..=7), is_minor: each(false, true) }
  expect parse(scale.short_name()) == scale
}

test "a scale needs a key signature" {
  expect parse(each("", "H", "G#", "Dbm", "C4", "Cmm")) is none
}

fn simplest(names: Str) -> Text? {
  simplest_with(names.words().filter_map(name => pitch.parse(name))).map(scale => scale.name())
}

expect simplest("C4 D4 E4") == "C major"
expect simplest("D4 F#4 A4") == "G major"
expect simplest("A4 C#5") == "D major"
expect simplest("Bb3 F4") == "F major"
expect simplest("F4 F#4") is none
