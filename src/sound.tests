import ./compose
import ./helpers { usual }
import ./puzzle { Request }
import ./rhythm { Rhythm }

fn hertz(name: Str) -> Text {
  frequency(pitch.parse(name) else panic("not a note")).to_fixed(2)
}

expect hertz("A4") == "440.00"
expect hertz("C4") == "261.63"
expect hertz("F#5") == "739.99"
expect hertz("Bb2") == "116.54"
expect hertz("Cb4") == hertz("B3")

test "a tone has its length, and begins and ends in silence" {
  note = pitch.parse(each("Cb0", "A4", "B#9"))
  bytes = Tone { note, eighths: 3 }.samples()
  expect bytes.size == 2 * 44_100
  expect bytes.le16(0) == 0 and bytes.le16(bytes.size - 2) == 0
  expect bytes.any(byte => byte != 0)
}

test "the header gives the sizes, up to the most that the format can hold" {
  bytes = header(3)
  expect bytes.size == header_size
  expect bytes.le32(4) == 88_236 and bytes.le32(40) == 88_200
  expect header(146_087).le32(40) == 4_294_957_800
}

test "the opening motif has its rhythm, and then the usual rest" {
  request = Request {
    ..usual,
    learned: [:backward],
    echo_count: 1,
    near_miss_count: 0,
    rhythm: Rhythm { lengths: [:quarter, :dotted_quarter, :eighth, :half, :whole], offset: 6 },
  }

  opening = score(compose.compose(request, 1)).first_items(6)
  expect opening.map(tone => "{tone.note?.text() else "rest"} {tone.eighths}")
    == ["C4 2", "D4 3", "E4 1", "G4 4", "D4 8", "rest 6"]
}
