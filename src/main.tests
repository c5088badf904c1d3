// These tests run the real main on a simulated machine.
import codec
import server/scenarios { CommandResult, read_file, read_file_bytes, run_command, write_file }
import ./glazes { Glaze }
import ./png
import ./samples { mug_and_tiles, sample_preview, seeded_mug, two_holds }

const one_seed = two_holds + "chance 0\nseed 0 mm around 20 mm up\n"

// Runs a test's commands on a machine where the file `plan` holds this text.
fn with_plan(text: Str, scene: fn()) {
  scenarios.run(main, autostart: false, files: [("plan", text)], scene)
}

// Other modules' tests check their whole reports and refusals with these two.
pub fn expect_report(text: Str, stdout: Str) {
  with_plan(text, () => {
    expect run_command("plan --width 200") == CommandResult { stdout }
  })
}

pub fn expect_mistake(text: Str, stderr: Str) {
  with_plan(text, () => {
    expect run_command("plan --width 200") == CommandResult { exit_code: 1, stderr }
  })
}

test "reports the coverage and the cause of each ring, and flags what no tile covers"
    with scenarios {
  expected = """
    Coverage: 16.2% of the wall (459 of 2,840 pixels)
    Crystals: 0 by chance, and 1 from your 1 seed

    Ring    Out to  Of wall  Line  Cause
       1  10.00 mm     9.6%     6  held at 1100 °C for 2 h
       2  11.50 mm     2.8%     7  cooled from 1100 to 1000 °C in 30 min
       3  13.00 mm     3.7%     8  held at 1000 °C for 1 h 30 min

    Your tiles cover 1000 to 1100 °C. Growth outside that is unknown, and none is drawn.
    Flag         Time  Line  Temperature
       1    0:00-4:54     4  cooler than any tile, down to 20 °C
       2    5:24-6:30   4-5  hotter than any tile, up to 1220 °C
       3  10:30-11:30     9  cooler than any tile, down to 900 °C

    """
  with_plan(one_seed, () => {
    expect run_command("plan --width 71") == CommandResult { stdout: expected }
  })
}

test "a mistake in the plan exits with 1, and names its line" with scenarios {
  with_plan(two_holds.replace("2 h", "2 hours"), () => {
    stderr = "glaze: plan:6: write this line as `hold 45 min` or `hold 1.5 h`\n"
    expect run_command("plan") == CommandResult { exit_code: 1, stderr }
  })
}

test "a seed that's a micrometer past a full turn exits with 1" with scenarios {
  text = mug_and_tiles() + """
    degrees C
    chance 0
    seed 251.328 mm around 50 mm up
    start 1100
    hold 60 min
    """
  stderr = "glaze: plan:6: this seed is off the mug, which is 251.327 mm around and 100 mm tall\n"
  expect_mistake(text, stderr)
}

test "a line that's missing from the plan exits with 1, and has no number" with scenarios {
  with_plan("degrees C\nmug 9 mm across 9 mm tall\ntile 1000 grows 1 mm/h", () => {
    stderr = "glaze: plan: the plan needs a line such as `start 20`\n"
    expect run_command("plan") == CommandResult { exit_code: 1, stderr }
  })
}

test "a missing file or a wrong option exits with 2" with scenarios {
  with_plan(two_holds, () => {
    expect run_command("x")
      == CommandResult { exit_code: 2, stderr: "glaze: \"x\": no such file or folder\n" }
    expect run_command("plan --shiny").exit_code == 2
    expect run_command("--help").stdout.contains("usage")
  })
}

test "a picture in another format, or one that's too wide, exits with 2 and saves nothing"
    with scenarios {
  with_plan(seeded_mug + "degrees C\nstart 1100\nhold 60 min\n", () => {
    refused = run_command("plan -o mug.png")
    expect refused.exit_code == 2 and refused.stdout.is_empty()
    expect refused.stderr.contains("--out has to end in .svg or .ppm")
    expect read_file_bytes("mug.png") is none
    expect run_command("plan --width 20000") == CommandResult {
      exit_code: 2,
      stderr: "glaze: the wall would have over 40,000,000 pixels: lower --width\n",
    }
  })
}

test "a wall or a crop of crystals that's too large for memory is refused" with scenarios {
  with_plan(two_holds + "chance 100000\nramp 1050 at 99/h\nhold 1000 h", () => {
    expect run_command("plan --width 20000") == CommandResult {
      exit_code: 2,
      stderr: "glaze: the wall would have over 40,000,000 pixels: lower --width\n",
    }

    expect run_command("plan") == CommandResult {
      exit_code: 1,
      stderr: "glaze: chance would start over 1,000,000 crystals: lower it in the plan\n",
    }
  })
}

test "saves a PPM, which is the same each time, and prints the same report" with scenarios {
  with_plan(two_holds, () => {
    expect run_command("plan --width 71 -o a.ppm") == run_command("plan --width 71")
    picture = read_file_bytes("a.ppm") else panic("it was saved")
    expect picture.starts_with("P6\n71 40\n255\n") and picture.size == 13 + 71 * 40 * 3
    _ = run_command("plan --width 71 -o b.ppm")
    _ = run_command("plan --width 71 -o c.ppm --luck 2")
    expect read_file_bytes("b.ppm") == picture and read_file_bytes("c.ppm") != picture
  })
}

test "saves an SVG, and prints the report for the luck that was asked for" with scenarios {
  text = """
    mug 80 mm across 100 mm tall
    degrees C
    glaze rose
    tile 1080 grows 5 mm/h
    seed 100 mm around 50 mm up
    start 20
    melt 1270 at 150/h
    ramp 1080 at 190/h
    hold 180 min
    ramp 600 at 120/h
    """
  stdout = """
    Coverage: 22.8% of the wall (3,641 of 16,000 pixels)
    Crystals: 29 by chance, and 1 from your 1 seed

    Ring    Out to  Of wall  Line  Cause
       1  15.00 mm    22.8%     9  held at 1080 °C for 3 h

    Your tiles cover 1080 to 1080 °C. Growth outside that is unknown, and none is drawn.
    Flag         Time  Line  Temperature
       1    0:00-7:04     7  cooler than any tile, down to 20 °C
       2    7:04-9:20   7-8  hotter than any tile, up to 1270 °C
       3  12:20-16:20    10  cooler than any tile, down to 600 °C

    """
  with_plan(text, () => {
    expect run_command("plan --width 200 --luck 7 -o mug.svg") == CommandResult { stdout }
    expect read_file("mug.svg") is some(page) and page.starts_with("<svg ")
  })
}

test "both formats show the plan's glaze, at the width and luck that were asked for"
    with scenarios {
  glaze = each(Glaze.all)
  picture = paint.paint(sample_preview("chance 10", columns: 50, luck: 7), glaze.palette())
  with_plan(two_holds + "chance 10\nglaze {glaze.name}", () => {
    _ = run_command("plan --width 50 --luck 7 -o a.ppm")
    _ = run_command("plan --width 50 --luck 7 -o a.svg")
    expect read_file_bytes("a.ppm") == picture.ppm()
    expect read_file("a.svg") is some(page) and page.contains(codec.base64(png.encode(picture)))
  })
}

test "each glaze's crystals are the color that it's named for, and cobalt is the default"
    with scenarios {
  // The red, green and blue of a pixel, from the strongest to the weakest.
  (line, order) = each(
    ("", "bgr"),
    ("glaze cobalt", "bgr"),
    ("glaze copper", "gbr"),
    ("glaze iron", "rgb"),
    ("glaze rose", "rbg"),
  )
  with_plan(one_seed + line, () => {
    _ = run_command("plan --width 71 -o a.ppm")
    picture = read_file_bytes("a.ppm") else panic("it was saved")
    color = picture[13 + (20 * 71 + 5) * 3..]  // This is 5 mm to the right of the seed.
    expect [(color[0], "r"), (color[1], "g"), (color[2], "b")].sorted()
        .reversed()
        .map(((_, name)) => name)
        .join("")
      == order
  })
}

test "the picture is never saved over the plan" with scenarios {
  with_plan(two_holds, () => {
    write_file("plan.ppm", two_holds)
    expect run_command("plan.ppm -o ./plan.ppm").exit_code == 2
    expect read_file("plan.ppm") == two_holds
  })
}

test "the picture's name chooses its format" with scenarios {
  with_plan(two_holds, () => {
    expect run_command("plan --width 71 -o a.SVG").exit_code == 0
    expect read_file("a.SVG") is some(page) and page.starts_with("<svg ")
    expect run_command("plan --width 71 -o a.png").exit_code == 2
    expect read_file_bytes("a.png") is none
    expect run_command("plan --width 71 -o missing/a.svg").exit_code == 2
  })
}
