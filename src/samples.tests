// Sample data that several modules' tests share.
import ./sky { Sky }

pub fn sky_text(count: sky.StarCount, seed: Int) -> Text {
  var bytes = List<u8>()
  sky.invent(count, seed, piece => bytes.extend(piece))
  bytes.into_text() else panic("a sky file is text")
}

pub fn random_sky(count: sky.StarCount, seed: Int) -> Sky {
  Sky.parse(sky_text(count, seed)) catch e { panic("an invented sky can be read, but {e}") }
}
