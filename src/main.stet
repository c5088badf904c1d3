// The command, which is the only module that touches files.
import cli
import io
import system
import ./paint
import ./plan
import ./preview { Preview, TooManyPixels }
import ./report
import ./seeding { TooManyCrystals }
import ./sheet
import ./wall { Columns }

// Previews the crystals that a kiln schedule might grow in the glaze of a mug.
data Options {
  plan: cli.File,         // the mug, the test tiles, the seeds and the schedule
  out: cli.File?,         // where to save the picture, as FILE.svg or FILE.ppm
  width: Columns = 1600,  // pixels around the mug
  luck: Int = 1,          // another number starts other crystals by chance
}

Options is cli.Cli { plan as "PLAN", out as "-o --out" }

type Format = svg | ppm
data Target { path: Path, format: Format }

fn target_of(options: Options) -> Target? {
  out = try options.out
  (_, ending) = out.text().cut_last('.')
  format = Format.from_name((ending else "").lower_ascii())
    else fail cli.invalid("glaze", "--out has to end in .svg or .ppm")
  if io.is_same_file(out.path(), options.plan.path()) {
    fail cli.invalid("glaze", "--out is the plan itself")
  }

  Target { path: out.path(), format }
}

fn draw(preview: Preview, format: Format) -> List<u8> {
  picture = paint.paint(preview, preview.plan.glaze.palette())
  match format {
    :svg => sheet.svg(preview, picture).into_bytes()
    :ppm => picture.ppm()
  }
}

fn run(options: Options) {
  claim never uses files except [files.read, io.save_or_print]

  // Nothing is saved until its path has been found not to be the plan's.
  claim before io.save_or_print(path, _) {
    path is some(out) and io.is_same_file(out, options.plan.path()) returned false
  }

  target = target_of(options)
  given = plan.parse(io.read_text(options.plan.path()))
  preview = Preview.new(given, options.width, options.luck)
  if target is some(out) {
    io.save_or_print(out.path, add => add(draw(preview, out.format)))
  }

  io.write_stdout(report.write(preview))
}

// Prints the message on standard error, with any control characters escaped, and returns the code.
fn report_error(exit_code: u8, message: Str) -> u8 {
  io.report(exit_code, "glaze: {system.unquoted_line(message)}")
}

fn main() -> u8 {
  options = cli.read<Options>("glaze") catch e { return cli.report(e) }
  run(options) catch e {
    return match e {
      plan.Mistake(mistake) => {
        place = if mistake.line is some(line) { ":{line}" } else { "" }
        report_error(1, "{options.plan.text()}{place}: {mistake.message}")
      }
      TooManyCrystals(_) => report_error(
        1,
        "chance would start over {seeding.max_chance_crystals.with_commas()} crystals: lower it in the plan",
      )
      TooManyPixels(_) => report_error(
        2,
        "the wall would have over {wall.max_pixels.with_commas()} pixels: lower --width",
      )
      cli.Error(problem) => cli.report(problem)
      io.Error(reason) => report_error(2, "{reason}")
    }
  }

  0
}
