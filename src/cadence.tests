const c_major = Scale { signature: 0 }

expect within(28, 32, c_major) == [[32, 31, 30, 29, 28]]
expect within(28, 39, c_major) == [[32, 31, 30, 29, 28], [39, 38, 37, 36, 35]]
expect within(28, 39, Scale { signature: 1, is_minor: true }) == [[34, 33, 32, 31, 30]]
expect within(29, 38, c_major).is_empty()
expect within(0, 0, c_major).is_empty()

// The model tries one step more at a time, first downward and then upward.
fn grown(low: Pitch, high: Pitch, scale: Scale) -> (Int, Int) {
  for more in 0..7 {
    for (bottom, top) in [(low - more, Int(high)), (Int(low), high + more)] {
      if bottom < 0 or top > pitch.highest { continue }
      for home in bottom..=top - 4 {
        if pitch.letter_of(home) == scale.tonic() { return (bottom, top) }
      }
    }
  }

  panic("no room")
}

test "any range of an octave or more grows at one end, by the fewest steps" {
  scale = Scale { signature: each(0..7) }
  for low in 0..=pitch.highest {
    for high in low + 7..=pitch.highest {
      expect make_room(low, high, scale) == grown(low, high, scale)
    }
  }
}
