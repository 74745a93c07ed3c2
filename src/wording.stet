// Small pieces of text that the whole report uses.
import printf
import ./layout { Layout, ReachId }

pub fn name(oasis: Layout, id: ReachId) -> Text { printf.replace_control_chars(oasis.name(id)) }
pub fn liters(amount: Int) -> Text { "{amount.with_commas()} L" }
pub fn indented(block: Str) -> Text { block.lines().map(line => "  {line}\n").join("") }
