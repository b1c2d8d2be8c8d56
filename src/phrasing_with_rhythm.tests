import ./helpers { lengths_that_fit }

import ./phrasing_without_rhythm

fn eighths(lengths: [Length]) -> Int { lengths.sum(length => length.eighths) }

test "any number of notes can go between two offsets, and only an eighth is off the beat" {
  meter = each(Meter.all)
  bar = meter.bar_eighths()
  (from, to) = (each(0..bar), each(0..bar))
  fewest = fewest_notes(meter, 0, to) + (if from > 0 { fewest_notes(meter, from, bar) } else { 0 })
  var rng = random.new(1)
  for note_count in fewest..max_line_notes {
    lengths = pick_between(meter, note_count, from, to, edit rng)
    expect lengths.size == note_count
    var time = from
    for length in lengths {
      expect time % 2 == 0 or length == :eighth
      expect time % bar + length.eighths <= bar
      time += length.eighths
    }

    expect time % bar == to
  }
}

// Every rhythm of this many notes that begins on a beat, and has no note across a bar line.
fn every_rhythm(meter: Meter, size: Int) -> List<Rhythm> {
  if size == 0 {
    return List.filled_by(meter.beats, beat => Rhythm { lengths: [], offset: 2 * beat })
  }

  every_rhythm(meter, size - 1).flat_map(shorter => {
    lengths_that_fit(shorter, meter)
      .map(length => Rhythm { ..shorter, lengths: shorter.lengths + [length] })
  })
}

const least_room = 654  // Beside seven sharps.

// Sets the rhythms in turn, with `extra` more notes in each gap than it needs.
fn expect_set(meter: Meter, timings: [Rhythm], extra: Int, edit rng: Rng) {
  var runs = List<Run>(), note_count = 0
  for at, timing in timings {
    start = note_count + min_gap(timings.get(at - 1), timing, meter) + extra
    runs.push(Run { start, timing })
    note_count = start + timing.lengths.size
  }

  note_count += min_gap(timings.last(), none, meter) + extra
  phrases = set_around_runs(meter, least_room, note_count, runs, edit rng)
  lengths = rhythm.lengths_of(phrases)
  expect lengths.size == note_count
  for run in runs {
    expect lengths[run.start..][..run.timing.lengths.size] == run.timing.lengths
    expect eighths(lengths[..run.start]) % (2 * meter.beats) == run.timing.offset
  }

  var end = 0
  for phrase in phrases {
    expect phrase.all(bar => eighths(bar) == 2 * meter.beats)
    expect phrase.last()?.size == 1 and staff.natural_width(phrase) <= least_room
    end += phrase.sum(bar => bar.size)
    expect not runs.any(run => run.start < end < run.start + run.timing.lengths.size)
  }
}

test "every rhythm can be set before and after its mirror image" {
  (meter, size) = (each(Meter.all), each(5, 6))
  var rng = random.new(size)
  for at, timing in every_rhythm(meter, size) {
    expect_set(meter, [timing, timing.mirrored(meter), timing], at % 3, edit rng)
  }
}

test "a gap may be longer than a line" {
  meter = each(Meter.all)
  timing = Rhythm { lengths: [:eighth, :quarter, :eighth, :quarter, :eighth] }
  var rng = random.new(1)
  for extra in 0..60 { expect_set(meter, [timing, timing], extra, edit rng) }
}

test "a melody with no fixed runs can be as crowded as the fullest line here" {
  var rng = random.new(1)
  can_start_line = List.filled_by(66, at => at % 6 == 5)
  phrases = phrasing_without_rhythm.set_evenly(:two_four, can_start_line, edit rng)
  expect phrases.any(phrase => staff.natural_width(phrase) >= max_line_width)
}
