// What the two text formats, skies and glimpses, have in common: one entry on each line, with blank
// lines and lines that start with # ignored.

import masks

pub data Line { number: Int, text: Str }
pub data BadLine { number: Int, expected: Text }

pub BadLine is Shown {
  fn text(self) -> Text { "line {@number}: expected {@expected}" }
}

pub fn entries(text: Str) -> List<Line> {
  var found = List<Line>()
  for at, line in text.lines() {
    if entry(at + 1, line) is some(each) { found.push(each) }
  }

  found
}

// Returns none if the line is to be ignored.
pub fn entry(number: Int, line: Str) -> Line? {
  text = line.trim()
  if text.is_empty() or text.starts_with("#") { none } else { Line { number, text } }
}

// Cuts a text into pieces of whole lines, each at the first line's end beyond this size.
pub fn pieces(text: Str, size: Size) -> List<Str> {
  var found = List<Str>(), rest = text
  while size < rest.size and rest.bytes[size..].find('\n') is some(beyond) {
    found.push(rest[..size + beyond + 1])
    rest = rest[size + beyond + 1..]
  }

  if not rest.is_empty() { found.push(rest) }
  found
}

pub simd fn count(text: Str) -> Size {
  var ends = 0
  for block in text.bytes.chunks(64) {
    ends += if block.size == 64 {
      masks.bitmask_x64(k => block[k] == '\n').count_ones()
    } else {
      block.count(byte => byte == '\n')
    }
  }

  ends + Int(not text.is_empty() and not text.ends_with("\n"))
}

// Reads a first line that's like "12.5 -3.25", and returns its numbers and its size. This is just a
// shortcut, which returns none for any other line, and near the end of the text.
pub inline fn plain_pair(text: [u8]) -> ((F64, F64), Int)? {
  if text.size < 48 { return none }

  // There's a mark for each byte that isn't a digit, and more after those, so they never run out.
  var marks = u64(masks.bitmask_x32(k => text[k] -% '0' > 9)) | (0x1f << 32)
  point = take_mark(edit marks)
  space = take_mark(edit marks)
  is_negative = text[space + 1] == '-'
  marks &= marks -% u64(Int(is_negative))
  second_point = take_mark(edit marks)
  end = take_mark(edit marks)
  if end >= 32 or text[point] != '.' or text[space] != ' ' { return none }
  if text[second_point] != '.' or text[end] != '\n' { return none }

  first = try decimal(text, 0, point, space)
  second = try decimal(text, space + 1 + Int(is_negative), second_point, end)
  ((first, second * (1.0 - 2.0 * F64(Int(is_negative)))), end + 1)
}

inline fn take_mark(edit marks: u64) -> Int {
  first = masks.first_set_bit(marks)
  marks = masks.clear_first_set_bit(marks)
  first
}

const powers_of_ten = [1.0, 1e1, 1e2, 1e3, 1e4, 1e5, 1e6, 1e7, 1e8]

// With so few digits, all but the division is exact, so this rounds just as to_float does.
inline fn decimal(text: [u8], start: Int, point: Int, end: Int) -> F64? {
  (whole, places) = (point - start, end - point - 1)
  if not (1 <= whole <= 3 and 1 <= places <= 8) { return none }
  scale = powers_of_ten[places]
  (F64(digits(text, start, whole)) * scale + F64(digits(text, point + 1, places))) / scale
}

// Joins the digits in pairs, then fours and then eights.
inline fn digits(text: [u8], at: Int, count: Int) -> u32 {
  require 1 <= count <= 8

  ones = (text.load_le64(at) <<% (64 - 8 * count)) & 0x0f0f_0f0f_0f0f_0f0f
  pairs = ((ones *% (10 * 256 + 1)) >> 8) & 0x00ff_00ff_00ff_00ff
  fours = ((pairs *% (100 * 65_536 + 1)) >> 16) & 0x0000_ffff_0000_ffff
  u32((fours *% (10_000 * 4_294_967_296 + 1)) >> 32)
}

// Returns none unless the line is exactly two finite numbers.
pub fn Line.number_pair(self) -> (F64, F64)? {
  [first, second] = @text.words().list() else return none
  (try first.to_float(), try second.to_float())
}

// Returns none unless the line is exactly this name and a finite number.
pub fn Line.number_named(self, name: Str) -> F64? {
  [first, second] = @text.words().list() else return none
  if first == name { second.to_float() } else { none }
}

pub fn Line.is_not(self, expected: Str) -> BadLine { BadLine { number: @number, expected } }
