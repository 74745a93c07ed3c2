// Takes a layout and a log through the program's steps, for the tests of every module.
import ./account { Account }
import ./layout { Layout }
import ./layout_file
import ./log_file
import ./logbook { Logbook }
import ./model { World }
import ./replay { Outcome }
import ./report
import ./settlement
import ./settlement_report

pub data Parsed { oasis: Layout, log: Logbook }

pub fn parse(layout_text: Str, log_text: Str) -> Parsed {
  oasis = layout_file.parse(layout_text)
  log = log_file.parse(log_text, oasis)
  Parsed { oasis, log }
}

pub fn parse_world(world: World) -> Parsed { parse(world.layout_text(), world.log_text()) }

pub fn Parsed.outcome(self) -> Outcome { replay.run(@oasis, @log) }

pub fn Parsed.first_account(self) -> Account { @outcome().accounts[0] }

// What each gate is charged for the first turn, as in ("Brahim open", 200).
pub fn Parsed.charges(self) -> List<(Text, Int)> {
  @first_account().blame.charges.map((spell, liters) => {
    position = if spell.is_open() { "open" } else { "closed" }
    ("{@oasis.name(spell.gate)} {position}", Int(liters))
  })
}

pub fn Parsed.report_text(self) -> Text { report.text(@oasis, @log, @outcome()) }

pub fn Parsed.settlement_text(self) -> Text {
  settlement_report.text(@oasis, @log, settlement.of(@oasis, @outcome().accounts))
}
