// Plays scripts for several modules' tests.
import ./journal { GapOutcome }
import ./report
import ./script { Script, parse }
import ./simulation { Simulation, play }
import ./timeouts { timed_out }

// Semicolons may separate the lines, so that a script fits on one line of a test.
pub fn script_of(lines: Str) -> Script { parse(lines.replace(";", "\n")) }

pub fn finished(lines: Str) -> Simulation { play(script_of(lines), seed: 1) }

pub fn gaps_of(run: Simulation) -> List<GapOutcome> {
  run.journal.outcomes(run.cluster.last_log(), run.cluster.replicas)
}

// The lines of the report's section that has this title, which is the first of them.
pub fn section_of(run: Simulation, script: Script, title: Str) -> List<Text> {
  text = report.describe(run, script.orders, timed_out(run))
  part =
    text.split_text("\n\n").first_where(each => each.starts_with(title)) else panic("no {title}")
  part.lines().map(line => "{line}")
}

pub fn printed(title: Str, lines: Str) -> Text {
  script = script_of(lines)
  section_of(play(script, seed: 1), script, title).join("\n")
}
