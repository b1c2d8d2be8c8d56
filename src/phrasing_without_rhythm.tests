test "a line can hold any number of notes that fits its bars" {
  meter = each(Meter.all)
  var rng = random.new(1)
  for note_count in bars_per_line(meter)..=(bars_per_line(meter) - 1) * meter.beats * 2 + 1 {
    for _ in 0..50 {
      bars = pick_easy_line(meter, note_count, edit rng)
      expect bars.size == bars_per_line(meter)
      expect bars.flat_map(bar => bar).size == note_count
      expect bars.all(bar => bar.sum(length => length.eighths) == meter.beats * 2)
    }
  }
}

test "lines are whole, and start only where they may, even if that's just every sixth note" {
  meter = each(Meter.all)
  offset = each(0..6)
  var rng = random.new(offset)
  for note_count in min_notes..150 {
    can_start_line = List.filled_by(note_count, at => at == 0 or at % 6 == offset)
    var start = 0
    for line in set_evenly(meter, can_start_line, edit rng) {
      expect can_start_line[start] and line.size == bars_per_line(meter)
      start += line.sum(bar => bar.size)
    }

    expect start == note_count
  }
}
