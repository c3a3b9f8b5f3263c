// Sample data that several modules' tests share.
import crc
import math
import random
import ./array
import ./camera { Camera, FieldOfView, Spot, sensor_pixels }
import ./glimpse { Glimpse }
import ./index { Draft, Header }
import ./orientation { Orientation }
import ./quads { NeighborCount }
import ./shards { Layout }
import ./sky { Direction, Sky }

pub fn sky_text(count: sky.StarCount, seed: Int) -> Text {
  var bytes = List<u8>()
  sky.invent(count, seed, piece => bytes.extend(piece))
  bytes.into_text() else panic("a sky file is text")
}

pub fn random_sky(count: sky.StarCount, seed: Int) -> Sky {
  Sky.parse(sky_text(count, seed)) catch e { panic("an invented sky can be read, but {e}") }
}

pub fn index_bytes(sky: Sky, neighbors: NeighborCount) -> List<u8> {
  draft = Draft.new(sky, neighbors) catch _ { panic("a small index fits") }
  var file = copy draft.header.bytes
  for section in 0..draft.header.section_count() { file.append(draft.section(section)) }
  file
}

// Skies that the fast code finds awkward: their stars tie, coincide, crowd together or repeat.
pub type Oddity = scattered | doubled | clustered | lattice | ring

// Returns about this many stars, around right ascension 0 and declination 0.
pub fn odd_sky(oddity: Oddity, count: Size, seed: Int) -> Sky {
  var rng = random.new(seed), text = ""
  side = count.isqrt() + 1
  for i in 0..count {
    (x, y) = (40.0 * rng.float() - 20.0, 40.0 * rng.float() - 20.0)
    turn = math.tau * F64(i) / F64(count)
    (right_ascension, declination) = match oddity {
      :scattered | :doubled => (x, y)
      :clustered => if i % 4 == 0 { (x, y) } else { (3.0 + x / 20.0, y / 20.0) }
      :lattice => (F64(3 * (i % side - side / 2)), F64(3 * (i / side - side / 2)))
      :ring => (10.0 * turn.cos(), 10.0 * turn.sin())
    }

    line = "{right_ascension.floor_mod(360.0)} {declination}\n"
    text.add(if oddity is :doubled and i % 3 == 0 { line + line } else { line })
  }

  Sky.parse(text) catch e { panic("the angles are in range, but {e}") }
}

// A way to spread stars at random. Sizes are in degrees, and a spread is a standard deviation.
pub type Feature =
  | field(stars: Size)
  | belt(stars: Size, declination: F64, spread: F64)
  | clusters(count: Size, stars_each: Size, spread: F64)

// Clusters are on the equator. The first is at right ascension 0, and the rest are anywhere.
pub fn sky_with(features: [Feature], seed: Int) -> Sky {
  var rng = random.new(seed), text = ""
  for feature in features {
    match feature {
      :field(stars) => text.add(sky_text(stars, rng.below(1 << 30)))
      :belt(stars, declination, spread) => for _ in 0..stars {
        text.add("{360.0 * rng.float()} {declination + spread * rng.normal()}\n")
      }
      :clusters(count, stars_each, spread) => for i in 0..count {
        center = if i == 0 { 0.0 } else { 360.0 * rng.float() }
        for _ in 0..stars_each {
          text.add("{(center + spread * rng.normal()).floor_mod(360.0)} {spread * rng.normal()}\n")
        }
      }
    }
  }

  Sky.parse(text) catch e { panic("the angles are in range, but {e}") }
}

// The lines of a sky file that put a star behind each of the spots of a view.
pub fn stars_behind(
  spots: [Spot],
  orientation: Orientation,
  field_of_view: FieldOfView = 15.0,
) -> Text {
  lens = Camera { field_of_view, jitter: 0.0 }.lens()
  spots
    .map(spot => {
      star = orientation.to_sky(lens.direction_of(spot))
      "{star.y.atan2(star.x).to_degrees().floor_mod(360.0)} {star.z.asin().to_degrees()}\n"
    })
    .join("")
}

// Four spots in a square this wide, which is in a corner of the sensor one time in four.
pub fn four_spots(width: F64, edit rng: random.Rng) -> List<Spot> {
  [left, top] = array.map([0, 1], _ => (sensor_pixels - width) * max(2.0 * rng.float() - 1.0, 0.0))
  List.filled_by(4, _ => Spot { x: left + width * rng.float(), y: top + width * rng.float() })
}

// A glimpse whose spots have these directions and this match radius. They may be off its sensor.
pub fn glimpse_of(directions: [Direction], radius: F64) -> Glimpse {
  perfect = Camera { field_of_view: 15.0, jitter: 0.0 }
  Glimpse {
    camera: Camera { ..perfect, jitter: (radius / perfect.pixel_angle() - 0.2) / 3.5 },
    spots: directions.map(each => perfect.lens().spot_of(each) else panic("it's in front")),
  }
}

// Changes each shard of an index's file, and then gives it the right checksum.
pub fn with_forged_shards(file: [u8], change: fn(Layout, edit [u8])) -> List<u8> {
  header = Header.decode(file, file.size) catch _ { panic("it's a real index") }
  var forged = copy file
  for shard in 0..header.layout.shard_count {
    (at, size) = header.place_of(shard)
    end = at + size - 4
    change(header.layout, edit forged[at..end])
    forged.store_le32(end, crc.crc32(header.seed_of(shard), forged[at..end]))
  }

  forged
}

// Moves all of a shard's patterns into its last bucket.
pub fn heap_up(layout: Layout, edit shard: [u8]) { shard[..buckets_size(layout) - 4].fill(0) }

// The size of a shard's list of where its buckets start.
pub fn buckets_size(layout: Layout) -> Int { layout.shard_size(0) - 64 }

// A sky whose angles are rounded to a lattice. Each point in a patch of 30 by 30 has a star with
// this chance, and some have two. The steps and the patch's middle are in degrees.
pub data Rounding { across: F64, up: F64, right_ascension: F64, declination: F64, chance: F64 }

pub fn Rounding.sky(self, seed: Int) -> Sky {
  var rng = random.new(seed), text = ""
  for i in -15..15 {
    for j in -15..15 {
      right_ascension = (@right_ascension + @across * F64(i)).floor_mod(360.0)
      line = "{right_ascension.to_fixed(2)} {(@declination + @up * F64(j)).to_fixed(2)}\n"
      if rng.chance(@chance) { text.add(line.repeat(1 + Int(rng.chance(0.1)))) }
    }
  }

  Sky.parse(text) catch e { panic("the angles are in range, but {e}") }
}
