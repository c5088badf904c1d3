// The command, which is the only module that touches files.
import cli
import io
import system
import ./firing { Firing }
import ./plan
import ./report

// Previews the crystals that a kiln schedule might grow in the glaze of a mug.
data Options {
  plan: cli.File,  // the test tiles and the schedule
}

Options is cli.Cli { plan as "PLAN" }

fn run(options: Options) {
  given = plan.parse(io.read_text(options.plan.path()))
  io.write_stdout(report.write(Firing.new(given.tiles, given.schedule), given.scale))
}

// Prints the message on standard error, with any control characters escaped, and returns the code.
fn report_error(exit_code: u8, message: Str) -> u8 {
  io.report(exit_code, "glaze: {system.unquoted_line(message)}")
}

fn main() -> u8 {
  options = cli.read<Options>("glaze") catch e { return cli.report(e) }
  run(options) catch e {
    return match e {
      plan.Mistake(mistake) => {
        place = if mistake.line is some(line) { ":{line}" } else { "" }
        report_error(1, "{options.plan.text()}{place}: {mistake.message}")
      }
      io.Error(reason) => report_error(2, "{reason}")
    }
  }

  0
}
