// Helpers for the tests that run the real main on a simulated machine.
import server/scenarios { CommandResult, run_command }
import ./main

// The quickest run that a lantern can have.
pub const one_clear_photon = "--scattering 0 --absorption 0 --photons 1"

// A power of ten to type after each of a lantern's lengths.
pub type Exponent = Int where -12 <= it <= 6

pub fn with_tool(steps: fn()) { scenarios.run(main.main, autostart: false, steps) }

// Both walks have to print just these lines.
pub fn expect_table(arguments: Str, lines: Str) {
  with_tool(() => {
    expect run_command("{arguments}{each("", " --plain")}") == CommandResult { stdout: "{lines}\n" }
  })
}

// The same, for a run with too few photons to judge evenness. The footnote on that comes last.
pub fn expect_rough_table(arguments: Str, lines: Str) {
  footnote = "~ Too few photons got through to judge evenness well. Raise --photons."
  expect_table(arguments, "{lines}\n{footnote}")
}

pub fn refusal(message: Str) -> CommandResult {
  CommandResult { exit_code: 2, stderr: "lantern: {message}\n" }
}

// Columns are at least two spaces apart, and a heading may have one inside it.
pub fn cells(line: Str) -> List<Text> {
  line.split_text("  ").filter(cell => not cell.is_blank()).map(cell => cell.trim())
}

// The cells under one heading of the table that a run prints. Each line has to be either a whole
// row or a footnote, which is a sentence.
pub fn column(arguments: Str, heading: Str) -> List<Text> {
  run = run_command(arguments)
  expect run.exit_code == 0 and run.stderr == ""

  lines = run.stdout.lines()
  headings = cells(lines[0])
  at = headings.find(heading) else panic("the table has that heading")
  rows = lines[1..].filter(line => not line.ends_with(".")).map(line => cells(line))
  expect rows.all(row => row.size == headings.size)
  rows.map(row => row[at])
}
