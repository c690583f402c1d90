// Helpers for the tests that run the real main on a simulated machine.
import server/scenarios
import ./main
import ./samples

// The machine starts with a sound dance in the file "good", and a flagged one in "draft".
pub fn with_tool(scene: fn()) {
  files = [("good", samples.millrace), ("draft", samples.first_draft)]
  scenarios.run(main.main, autostart: false, files: files.map(x => (x.0, x.1.bytes)), scene)
}

const reports: [(Str, Str)] = embed "../test/reports/"

pub fn saved_report(name: Str) -> Text {
  file = reports.first_where(each => each.0 == "{name}.txt") else panic("no report is named {name}")
  file.1
}
