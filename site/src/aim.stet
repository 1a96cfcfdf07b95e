// What the pointer is aimed at on the board. Each track is as wide as the whole chromosome, so a
// place or a distance comes as a share of that width, which is from 0 to 1 inside the track.
import ./chromosome { Chromosome }

fn megabases_in(share: F64, chromosome: Chromosome) -> F64 { share * F64(chromosome.length()) }

// The megabase that's under the pointer, or the nearer end if it's been dragged past one.
pub fn position_at(share: F64, chromosome: Chromosome) -> Int {
  megabases_in(share, chromosome).floor().to_int_clamped(0, chromosome.length())
}

// It's rounded toward zero, so a hand that shakes moves nothing.
pub fn distance_of(share: F64, chromosome: Chromosome) -> Int {
  length = chromosome.length()
  megabases_in(share, chromosome).trunc().to_int_clamped(-length, length)
}

// A boundary is known by the index of the stretch that it begins. Of two as near, it's the first.
pub fn nearest_boundary(share: F64, chromosome: Chromosome) -> Int? {
  (position, stretches) = (megabases_in(share, chromosome), chromosome.stretches)
  boundaries = List.filled_by(stretches.size - 1, i => i + 1)
  boundaries.min_by(boundary => (F64(stretches[boundary].from) - position).abs())
}
