// A sky is a list of stars. In a file, each is a line with its right ascension and declination in
// degrees. A star's number is its position in the list.

import parallel
import random
import vectors { Vec3, vec3 }
import xxh
import ./lines

// A vector of length 1. The z axis points north, and the x axis to right ascension 0.
pub type Direction = Vec3<F64>

// An index stores a star's number in 32 bits.
pub type StarCount = Int where 0 <= it <= 0xffff_ffff

// A core takes this much of a sky at a time, unless it's too small to be worth starting threads
// for.
const piece_bytes = 64 * 1024
const small_sky_bytes = 256 * 1024
const piece_stars = 12_500

// Some editors start a file with this.
const byte_order_mark = "\u{feff}"

pub type Sky {
  pub readonly stars: List<Direction>,
  // A hash of the stars' positions, in order, by which an index names the sky that it's for.
  pub readonly fingerprint: u64,
}

// Writes the file for a sky whose stars are spread at random, evenly over the sphere.
pub fn invent<E>(count: StarCount, seed: Int, write: fn([u8]) fails E) {
  write("# {count.with_noun("star", "stars")}: right ascension and declination, in degrees\n")
  var rng = random.new(seed)
  for _ in 0..count {
    right_ascension = 360.0 * rng.float()
    declination = (2.0 * rng.float() - 1.0).asin().to_degrees()
    write("{right_ascension.to_fixed(6)} {declination.to_fixed(6)}\n")
  }
}

pub fn Sky.parse(text: Str) -> Sky {
  Sky.parse_in_pieces(text, if text.size < small_sky_bytes { text.size } else { piece_bytes })
}

fn Sky.parse_in_pieces(text: Str, piece_size: Size) -> Sky {
  // Each line gets a place in the list, which holds its angles until they're all known.
  pieces = lines.pieces(text.trim_prefix(byte_order_mark), piece_size)
  var bounds: List<Int> = [0]
  for at, piece in pieces { bounds.push(bounds[at] + lines.count(piece)) }
  var stars = List.filled(bounds[pieces.size], vec3(0.0, 0.0, 0.0))
  counts = parallel.map_parts(edit stars, bounds, (at, edit places) => {
    read_angles(pieces[at], bounds[at], edit places)
  })

  var size = 0
  for at, count in counts {
    stars.copy_items(bounds[at], size, count)
    size += count
  }

  stars.truncate(size)
  fingerprint = fingerprint_of(stars)
  stars.parallel_chunks(piece_stars, (_, edit places) => turn_into_directions(edit places))
  Sky { stars, fingerprint }
}

// Puts each star's right ascension and declination in the x and y of a place, and returns how many
// there were.
simd fn read_angles(text: Str, lines_before: Int, edit places: [Vec3<F64>]) -> Size {
  expected = "a right ascension from 0 to 360 and a declination from -90 to 90"
  var at = 0, number = lines_before, count = 0
  while at < text.size {
    number += 1
    (angles, size) = lines.plain_pair(text.bytes[at..]) else {
      line = text[at..].cut('\n').0
      at += line.size + 1
      entry = lines.entry(number, line) else continue
      (entry.number_pair() else fail entry.is_not(expected), 0)
    }

    at += size
    (right_ascension, declination) = angles
    if not (0.0 <= right_ascension <= 360.0 and -90.0 <= declination <= 90.0) {
      fail lines.BadLine { number, expected }
    }

    places[count] = vec3(right_ascension, declination, 0.0)
    count += 1
  }

  count
}

fn fingerprint_of(angles: [Vec3<F64>]) -> u64 {
  var hash = xxh.Xxh64.new(), bytes = [u8(0); 16 * 256]
  for chunk in angles.chunks(256) {
    for at, star in chunk {
      bytes.store_le64(16 * at, star.x.bits())
      bytes.store_le64(16 * at + 8, star.y.bits())
    }

    hash.add(bytes[..16 * chunk.size])
  }

  hash.digest()
}

// Each step is a loop over a list of numbers, so that it's done in vectors.
simd fn turn_into_directions(edit places: [Vec3<F64>]) {
  var angles = [0.0; 512], sines = [0.0; 512], cosines = [0.0; 512]
  for first in 0..places.size by 256 {
    edit some_places = places[first..min(first + 256, places.size)]
    for at, place in some_places {
      (angles[2 * at], angles[2 * at + 1]) = (place.x.to_radians(), place.y.to_radians())
    }

    for at in 0..512 {
      (sines[at], cosines[at]) = (angles[at].sin(), angles[at].cos())
    }

    for at, edit place in some_places {
      across = cosines[2 * at + 1]
      place = vec3(across * cosines[2 * at], across * sines[2 * at], sines[2 * at + 1])
    }
  }
}

// The straight distance between two directions. For nearby ones, it's almost the angle in radians.
pub fn distance(a: Direction, b: Direction) -> F64 { (a - b).length() }
