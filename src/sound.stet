// Plays the motif and then the melody, as a 16-bit mono WAV file.
import math { tau }
import ./pitch { Spelling }
import ./puzzle { Puzzle }
import ./rhythm

// A note or a rest.
data Tone { note: Spelling?, eighths: Int }

const sample_rate = 44_100
const bytes_per_sample = 2
const samples_per_eighth = sample_rate / 3  // 90 beats a minute.
const header_size = 44

// The loudness of the note itself and of each overtone. They add up to less than full scale.
const partials = [0.5, 0.2, 0.08, 0.04]
const attack_seconds = 0.008
const release_seconds = 0.04

fn frequency(note: Spelling) -> F64 {
  octave = note.pitch / pitch.steps_per_octave
  above_a =
    pitch.letter_of(note.pitch).semitones + note.accidental.semitones - pitch.Letter.a.semitones
  440.0 * F64(2).pow(F64(octave - 4) + F64(above_a) / 12.0)
}

fn score(made: Puzzle) -> List<Tone> {
  scale = made.request.scale
  var tones = List<Tone>()
  for at, note in made.request.motif {
    eighths = if made.request.rhythm is some(timing) { timing.lengths[at].eighths } else { 2 }
    tones.push(Tone { note: scale.spell(note), eighths })
  }

  tones.push(Tone { note: none, eighths: 6 })
  for at, length in rhythm.lengths_of(made.phrases) {
    tones.push(Tone { note: scale.spell(made.notes[at]), eighths: length.eighths })
  }

  tones
}

// A struck note that dies away. It starts and ends in silence, so that repeated notes are heard.
fn Tone.samples(self) -> List<u8> {
  count = @eighths * samples_per_eighth
  note = @note else return List.filled(count * bytes_per_sample, u8(0))
  hertz = frequency(note)
  var bytes = List<u8>()
  for index in 0..count {
    time = F64(index) / F64(sample_rate)
    time_left = F64(count - 1 - index) / F64(sample_rate)
    var level = 0.0
    for i, loudness in partials {
      multiple = F64(i + 1)

      // An overtone above half the sample rate would be heard as a wrong note.
      if 2.0 * multiple * hertz >= F64(sample_rate) { break }
      level += loudness * (-1.2 * multiple * time).exp() * (tau * multiple * hertz * time).sin()
    }

    fade = min(min(time / attack_seconds, time_left / release_seconds), 1.0)
    sample = (level * fade * 32767.0).to_int(-32767, 32767) else panic("the partials are too loud")
    bytes.put_le16(u16.wrap(sample))  // Two's complement.
  }

  bytes
}

// The format's 32-bit sizes hold 146,087 eighths. The counts' limits keep a melody under 14,000
// notes, which would fit even if each were a whole note.
fn header(eighths: Int) -> List<u8> {
  data_size = eighths * samples_per_eighth * bytes_per_sample
  var bytes = copy "RIFF".bytes
  bytes.put_le32(u32(header_size - 8 + data_size))
  bytes.extend("WAVEfmt ")
  bytes.put_le32(16)  // The size of the next six fields.
  bytes.put_le16(1)   // Uncompressed.
  bytes.put_le16(1)   // One channel.
  bytes.put_le32(sample_rate)
  bytes.put_le32(sample_rate * bytes_per_sample)
  bytes.put_le16(bytes_per_sample)
  bytes.put_le16(8 * bytes_per_sample)
  bytes.extend("data")
  bytes.put_le32(u32(data_size))
  bytes
}

// Passes the file to `add` a note at a time, since a long melody's sound is large.
pub fn write_wav<E>(made: Puzzle, add: fn([u8]) fails E) {
  tones = score(made)
  add(header(tones.sum(tone => tone.eighths)))

  // There are few different tones, so each is only worked out once.
  var known = Map<Tone, List<u8>>()
  for tone in tones { add(known.get_or_insert_by(tone, () => tone.samples())) }
}
