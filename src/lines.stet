// What the two text formats, skies and glimpses, have in common: one entry on each line, with blank
// lines and lines that start with # ignored.

pub data Line { number: Int, text: Str }
pub data BadLine { number: Int, expected: Text }

pub BadLine is Shown {
  fn text(self) -> Text { "line {@number}: expected {@expected}" }
}

pub fn entries(text: Str) -> List<Line> {
  var found = List<Line>()
  for at, line in text.lines() {
    trimmed = line.trim()
    if trimmed.is_empty() or trimmed.starts_with("#") { continue }
    found.push(Line { number: at + 1, text: trimmed })
  }

  found
}

// Returns none unless the line is exactly two finite numbers.
pub fn Line.number_pair(self) -> (F64, F64)? {
  [first, second] = @text.words().list() else return none
  (try first.to_float(), try second.to_float())
}

// Returns none unless the line is exactly this name and a finite number.
pub fn Line.number_named(self, name: Str) -> F64? {
  [first, second] = @text.words().list() else return none
  if first == name { second.to_float() } else { none }
}

pub fn Line.is_not(self, expected: Str) -> BadLine { BadLine { number: @number, expected } }
