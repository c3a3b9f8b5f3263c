// index.tests also tries these files with flipped bits, cut short and with other skies.
import ./index { Index }
import ./plain_index { PlainIndex }
import ./samples { random_sky }

fn small_sky() -> Sky { random_sky(6, 1) }
fn small_file() -> List<u8> { PlainIndex.new(small_sky(), 4).first_version_file() }

// Changes a file, and then gives it the right checksum.
fn forged(change: fn(edit List<u8>)) -> List<u8> {
  var file = small_file()
  file.truncate(file.size - checksum_size)
  change(edit file)
  file.put_le32(crc.crc32(0, file))
  file
}

test "a file that version 1 wrote gives the same index as building one does" {
  file = small_file()
  expect file.starts_with("STARNAV\u{1}") and file.load_le32(file.size - 4) == 1_325_604_230
  expect Index.decode(file, small_sky()) == Index.build(small_sky(), 4)
}

test "a right checksum doesn't excuse impossible contents in a file of version 1" {
  sky = small_sky()
  expect Index.decode(forged((edit _) => {}), sky).header.neighbors == 4

  expect Index.decode(forged((edit file) => file.store_le32(16, 2)), sky) fails :damaged
  expect Index.decode(forged((edit file) => file.store_le32(16, 33)), sky) fails :damaged
  expect Index.decode(forged((edit file) => file.store_le32(20, 0xffff_ffff)), sky) fails :damaged
  expect Index.decode(forged((edit file) => file.push(0)), sky) fails :damaged

  no_such_star = forged((edit file) => file.store_le32(file.size - 4, 6))
  expect Index.decode(no_such_star, sky) fails :damaged

  out_of_order = forged((edit file) => file[header_size..].rotate_left(pattern_size))
  expect Index.decode(out_of_order, sky) fails :damaged
}
