import ./layout_file
import ./log_file
import ./network { Fate }

// What turned Aicha's first minute of water away, if it met this fate in the named reach.
fn cause(entries: Str, reach_name: Str, fate: Fate) -> Text {
  oasis = layout_file.parse("""
    source spring, usual 100 L/min, travel 10 min
    channel east, from spring, travel 10 min
    channel west, from spring, travel 10 min
    garden Aicha, from east, travel 1 min
    garden Driss, from west, travel 1 min
    """)
  log = log_file.parse("1970-01-01\n00:00 flow 1 L/s\n{entries}", oasis)
  reach = oasis.find(reach_name) else panic("it's in the layout")
  portion = Portion { reach, at: oasis.places[reach].minutes_to_head, liters: 1, fate }
  spell = Route.new(oasis, 3).diverter(oasis, log.gates, 0, portion) else return "nothing"
  "{oasis.name(spell.gate)} after {spell.changes}"
}

expect cause("00:00 open east", "east", :seeped) == "nothing"
expect cause("00:00 open east\n00:00 open Aicha", "Aicha", :delivered) == "nothing"
expect cause("00:00 open east", "east", :spilled) == "Aicha after 0"
expect cause("00:00 open east\n00:10 open west", "west", :spilled) == "west after 1"

expect cause("00:00 open east\n00:00 open west\n00:00 open Driss", "Driss", :delivered)
  == "west after 1"

expect cause("00:00 open east\n00:10 close east\n00:10 open west", "west", :seeped)
  == "east after 2"
