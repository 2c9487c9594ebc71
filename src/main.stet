import cli
import io
import ./report
import ./script as scripts
import ./simulation
import ./timeouts

// Plays a script of orders, packet losses and switch restarts on a group of trading replicas, and
// prints the order book and how each gap was resolved.
data Options {
  script: cli.File?,  // read standard input if there's none
  seed: Int = 1,      // chooses the random losses and delays
}

Options is cli.Cli { script as "SCRIPT" }

fn read_script(file: cli.File?) -> scripts.Script {
  input = io.reader_or_stdin(file?.path())
  scripts.parse(input.read_all().utf8_lossy())
}

fn main() -> u8 {
  options = cli.read<Options>("gaps") catch e { return cli.report(e) }
  script = read_script(options.script) catch e {
    return match e {
      scripts.BadLine(bad) => io.report(2, "gaps: line {bad.number}: {bad.problem.message}")
      io.Error(reason) => io.report(2, "gaps: {reason}")
    }
  }

  run = simulation.play(script, options.seed)
  timed_out = timeouts.timed_out(run)
  io.write_stdout(report.describe(run, script.orders, timed_out)) catch e {
    return io.report(3, "gaps: output was lost: {e}")
  }

  decided = run.cluster.confirmations.size + timed_out.size
  if decided == script.orders.size { 0 } else { 1 }
}
