// Reads a layout, which has a line for each stretch:
//
//   garden Aicha, from east, travel 5 min, fill 200 L, seep 30 L/h, width 2
import unicode
import ./layout { Kind, Layout, Stretch, Width }
import ./lines { BadLine, Line }
import ./units { Rate }

data Entry { stretch: Stretch, from: Text? = none, usual_flow: Rate? = none }

pub fn parse(file: Str, max_stretches: Size = layout.max_stretches) -> Layout {
  require max_stretches <= layout.max_stretches

  entries = lines.entries(file)
  first = entries.first() else fail BadLine { number: 1, reason: "the layout is empty" }
  var oasis = parse_source(first)
  for line in entries[1..] {
    if oasis.places.size >= max_stretches { fail line.bad("the layout has too many lines") }
    add_branch(edit oasis, line)
  }

  oasis
}

fn parse_source(line: Line) -> Layout {
  Entry { stretch, from, usual_flow } = parse_entry(line)
  if stretch.kind != :source { fail line.bad("the layout must begin with its source") }
  if from is not none { fail line.bad("the source can't have a 'from'") }
  flow = usual_flow else fail line.bad("the source needs its usual flow, such as 'usual 20 L/s'")
  Layout.new(stretch, flow)
}

fn add_branch(edit oasis: Layout, line: Line) {
  require oasis.places.size < layout.max_stretches

  Entry { stretch, from, usual_flow } = parse_entry(line)
  if stretch.kind == :source { fail line.bad("there can be only one source") }
  if usual_flow is not none { fail line.bad("only the source has a usual flow") }
  if oasis.find(stretch.name) is not none { fail line.bad("the name '{stretch.name}' is taken") }
  parent_name = from else fail line.bad("'from' is missing")

  // Since a parent has to come first, the channels can't form a loop.
  parent = oasis.find(parent_name) else fail line.bad("no earlier line names '{parent_name}'")
  if oasis.is_garden(parent) {
    fail line.bad("'{parent_name}' is a garden, so it has no branches")
  }

  oasis.add(parent, stretch)
}

fn parse_entry(line: Line) -> Entry {
  clauses = line.text.split(',').list()
  (kind_name, name) = lines.keyword(clauses[0])
  kind = Kind.from_name(kind_name) else fail line.bad("expected source, channel or garden")
  if unicode.trim(name).is_empty() { fail line.bad("the {kind.name} needs a name") }

  var entry = Entry { stretch: Stretch { name, kind, travel: 0 } }, given = Set<Text>()
  for clause in clauses[1..] {
    (key, value) = lines.keyword(clause)
    if not given.add(key) { fail line.bad("'{key}' is given twice") }
    match key {
      "from" => entry.from = value
      "usual" => entry.usual_flow = line.rate(value)
      "travel" => entry.stretch.travel = line.amount(:duration, value)
      "fill" => entry.stretch.fill = line.amount(:volume, value)
      "seep" => entry.stretch.seep = line.rate(value)
      "width" => entry.stretch.width = parse_width(line, value)
      else => fail line.bad("expected from, usual, travel, fill, seep or width, but found '{key}'")
    }
  }

  if not given.has("travel") { fail line.bad("'travel' is missing") }
  entry
}

fn parse_width(line: Line, text: Str) -> Width {
  if text.to_int() is some(number) and Width.of(number) is some(width) { return width }
  fail line.bad("a width is a whole number from 1 to 1,000,000")
}
