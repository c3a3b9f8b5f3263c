// A sky is a list of stars. In a file, each is a line with its right ascension and declination in
// degrees. A star's number is its position in the list.

import random
import vectors { Vec3, vec3 }
import xxh
import ./lines

// A vector of length 1. The z axis points north, and the x axis to right ascension 0.
pub type Direction = Vec3<F64>

// An index stores a star's number in 32 bits.
pub type StarCount = Int where 0 <= it <= 0xffff_ffff

pub type Sky {
  pub readonly stars: List<Direction>,
  // A hash of the stars' positions, in order, by which an index names the sky that it's for.
  pub readonly fingerprint: u64,
}

// Writes the file for a sky whose stars are spread at random, evenly over the sphere.
pub fn invent<E>(count: StarCount, seed: Int, write: fn([u8]) fails E) {
  write("# {count.with_noun("star", "stars")}: right ascension and declination, in degrees\n")
  var rng = random.new(seed)
  for _ in 0..count {
    right_ascension = 360.0 * rng.float()
    declination = (2.0 * rng.float() - 1.0).asin().to_degrees()
    write("{right_ascension.to_fixed(6)} {declination.to_fixed(6)}\n")
  }
}

pub fn Sky.parse(text: Str) -> Sky {
  expected = "a right ascension from 0 to 360 and a declination from -90 to 90"
  var stars = List<Direction>(), positions = List<u8>()
  for line in lines.entries(text) {
    (right_ascension, declination) = line.number_pair() else fail line.is_not(expected)
    if not (0.0 <= right_ascension <= 360.0 and -90.0 <= declination <= 90.0) {
      fail line.is_not(expected)
    }

    stars.push(direction(right_ascension.to_radians(), declination.to_radians()))
    positions.put_le64(right_ascension.bits())
    positions.put_le64(declination.bits())
  }

  Sky { stars, fingerprint: xxh.xxh64(positions) }
}

fn direction(right_ascension: F64, declination: F64) -> Direction {
  across = declination.cos()
  vec3(across * right_ascension.cos(), across * right_ascension.sin(), declination.sin())
}

// The straight distance between two directions. For nearby ones, it's almost the angle in radians.
pub fn distance(a: Direction, b: Direction) -> F64 { (a - b).length() }
