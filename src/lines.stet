// What the layout and the log have in common: one entry to a line, and comments after #.
import unicode
import ./units { Amount, Measure, Rate }

pub data Line { number: Int, text: Text }
pub data BadLine { number: Int, reason: Text }

// The lines that say something, without their comments.
pub fn entries(file: Str) -> List<Line> {
  var found = List<Line>()
  visible = without_direction_marks(file)
  for index, whole in visible.trim_prefix("\u{feff}").lines() {
    text = unicode.trim(whole.cut('#').0)
    if not text.is_empty() { found.push(Line { number: index + 1, text }) }
  }

  found
}

// Editors put these invisible marks in text that runs both ways, such as around an Arabic name.
fn without_direction_marks(file: Str) -> Text {
  var visible = ""
  for char in file.chars {
    if not is_direction_mark(char) { visible.push_char(char) }
  }

  visible
}

fn is_direction_mark(char: Char) -> Bool {
  char is '\u{61c}' | '\u{200e}' | '\u{200f}' | '\u{202a}'..='\u{202e}' | '\u{2066}'..='\u{2069}'
}

// Splits off the first word, in lower case.
pub fn keyword(text: Str) -> (Text, Str) {
  trimmed = text.trim()
  end = trimmed.find_in(blanks) else trimmed.size
  (trimmed[..end].lower_ascii(), trimmed[end..].trim())
}

const blanks = ascii_set(" \t")

pub fn Line.bad(self, reason: Str) -> BadLine { BadLine { number: @number, reason } }

pub fn Line.amount(self, measure: Measure, text: Str) -> Amount {
  measure.parse(text) catch problem {
    fail @bad(match problem {
      :malformed => "expected a {measure.name} such as {measure.example}, but found '{text}'"
      :not_whole => "'{text}' isn't a whole number of {measure.smallest_unit}"
      :too_large => "'{text}' is too large"
      :ambiguous(thousands, decimal) =>
        "'{text}' can be read two ways, so write '{thousands}' if the point marks thousands"
          + ", or '{decimal}' if it's a decimal point"
    })
  }
}

pub fn Line.rate(self, text: Str) -> Rate { Rate { liters_per_hour: @amount(:flow, text) } }

expect entries("\u{feff}# title\r\n\r\n  open east # at dawn\r\n")
  == [Line { number: 3, text: "open east" }]

test "the characters on either side of the direction marks are kept" {
  text = "a\u{61b}\u{61d}\u{200d}\u{2010}\u{2029}\u{202f}\u{2065}\u{206a}z"
  expect entries(text) == [Line { number: 1, text }]
}

expect keyword(" Open\t Lalla Aicha ") == ("open", "Lalla Aicha")
