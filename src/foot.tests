import ./helpers { usual }
import ./rhythm { Length, Rhythm }
import ./scale { Scale }

test "the longest line to type takes no more rows than the foot has room for" {
  // Every note has a sharp, every length has a dot, and no option is left out.
  request = Request {
    ..usual,
    motif: [28, 29, 30, 32, 31, 29],
    learned: [:upside_down, :backward],
    echo_count: 100,
    near_miss_count: 100,
    is_default_range: false,
    scale: Scale { signature: 7, is_minor: true },
    meter: :three_four,
    rhythm: Rhythm { lengths: List.filled(6, Length.dotted_quarter) },
    has_cadence: true,
  }

  expect wrap(arguments_for(request, u64.max_value())).size == max_rows
}
