// Small pieces of text that the whole report uses.
import printf
import ./layout { Layout, StretchId }

// A row of a table that has to add up.
pub data Figure { liters: Int, words: Text } where liters > Int.min_value()

pub fn name(oasis: Layout, id: StretchId) -> Text {
  require id < oasis.places.size

  printf.replace_control_chars(oasis.name(id))
}

pub fn liters(amount: Int) -> Text {
  claim result.bytes == decimal_with_commas(amount) + " L".bytes

  "{amount.with_commas()} L"
}

pub fn indented(block: Str) -> Text { block.lines().map(line => "  {line}\n").join("") }
