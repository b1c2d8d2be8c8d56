// What the tests of several modules share.
import ./motif { Disguise }
import ./puzzle { Request }
import ./range { Range }
import ./rhythm { Length, Meter, Rhythm }
import ./scale { Scale }

// C4 D4 E4 G4 D4 in A3-C5, with the default counts. A test changes the parts that it's about.
pub const usual = Request {
  motif: [28, 29, 30, 32, 29],
  learned: Disguise.all,
  echo_count: 5,
  near_miss_count: 3,
  range: Range(26, 35),
  scale: Scale { signature: 0 },
  meter: :four_four,
}

pub type Few = Int where 0 <= it <= 8

// Returns the lengths that can come next in a rhythm without crossing a bar line.
pub fn lengths_that_fit(so_far: Rhythm, meter: Meter) -> List<Length> {
  Length.all.filter(length => so_far.end_offset(meter) + length.eighths <= 2 * meter.beats)
}
