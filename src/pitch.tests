expect parse("C4") == Spelling { pitch: 28, accidental: :natural }
expect parse("f#4") == Spelling { pitch: 31, accidental: :sharp }
expect parse("bb3") == Spelling { pitch: 27, accidental: :flat }
expect parse("b9") == Spelling { pitch: highest, accidental: :natural }

test "anything but a letter, an accidental and an octave is refused" {
  expect parse(each("", "C", "4", "H4", "C10", "C-1", "C##4", "C#", "é4", "Cé", "C4 ")) is none
}

test "every note reads back as it's written" {
  note = Spelling { pitch: each(0..=highest), accidental: each(Accidental.all) }
  expect parse(note.text()) == note
}
