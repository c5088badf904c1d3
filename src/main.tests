// These tests run the real main on a simulated machine.
import codec
import server/scenarios { CommandResult, read_file, read_file_bytes, run_command, write_file }
import ./glazes { Glaze }
import ./png
import ./samples { sample_preview, seeded_mug, two_holds }

const one_seed = two_holds + "chance 0\nseed 0 mm around 20 mm up\n"

// Runs a test's commands on a machine where the file `plan` holds this text.
fn with_plan(text: Str, scene: fn()) {
  scenarios.run(main, autostart: false, files: [("plan", text)], scene)
}

// Other modules' tests check their whole reports and refusals with these two.
pub fn expect_report(text: Str, stdout: Str) {
  with_plan(text, () => {
    expect run_command("plan --width 200") == CommandResult { stdout }
  })
}

pub fn expect_mistake(text: Str, stderr: Str) {
  with_plan(text, () => {
    expect run_command("plan --width 200") == CommandResult { exit_code: 1, stderr }
  })
}

test "reports the coverage and the cause of each ring, and flags what no tile covers"
    with scenarios {
  expected = """
    Coverage: 16.2% of the wall (459 of 2,840 pixels)
    Crystals: 0 by chance, and 1 from your 1 seed

    Ring    Out to  Of wall  Line  Cause
       1  10.00 mm     9.6%     6  held at 1100 °C for 2 h
       2  11.50 mm     2.8%     7  cooled from 1100 to 1000 °C in 30 min
       3  13.00 mm     3.7%     8  held at 1000 °C for 1 h 30 min

    Your tiles cover 1000 to 1100 °C. Growth outside that is unknown, and none is drawn.
    Flag         Time  Line  Temperature
       1    0:00-4:54     4  cooler than any tile, down to 20 °C
       2    5:24-6:30   4-5  hotter than any tile, up to 1220 °C
       3  10:30-11:30     9  cooler than any tile, down to 900 °C

    """
  with_plan(one_seed, () => {
    expect run_command("plan --width 71") == CommandResult { stdout: expected }
  })
}

test "a mistake in the plan exits with 1, and names its line" with scenarios {
  with_plan(two_holds.replace("2 h", "2 hours"), () => {
    stderr = "glaze: plan:6: write this line as `hold 45 min` or `hold 1.5 h`\n"
    expect run_command("plan") == CommandResult { exit_code: 1, stderr }
  })
}

test "a line that's missing from the plan exits with 1, and has no number" with scenarios {
  with_plan("degrees C\nmug 9 mm across 9 mm tall\ntile 1000 grows 1 mm/h", () => {
    stderr = "glaze: plan: the plan needs a line such as `start 20`\n"
    expect run_command("plan") == CommandResult { exit_code: 1, stderr }
  })
}

test "a missing file or a wrong option exits with 2" with scenarios {
  with_plan(two_holds, () => {
    expect run_command("x")
      == CommandResult { exit_code: 2, stderr: "glaze: \"x\": no such file or folder\n" }
    expect run_command("plan --shiny").exit_code == 2
    expect run_command("--help").stdout.contains("usage")
  })
}

test "a wall or a crop of crystals that's too large for memory is refused" with scenarios {
  with_plan(two_holds + "chance 100000\nramp 1050 at 99/h\nhold 1000 h", () => {
    expect run_command("plan --width 20000") == CommandResult {
      exit_code: 2,
      stderr: "glaze: the wall would have over 40,000,000 pixels: lower --width\n",
    }

    expect run_command("plan") == CommandResult {
      exit_code: 1,
      stderr: "glaze: chance would start over 1,000,000 crystals: lower it in the plan\n",
    }
  })
}

test "saves a PPM, which is the same each time, and prints the same report" with scenarios {
  with_plan(two_holds, () => {
    expect run_command("plan --width 71 -o a.ppm") == run_command("plan --width 71")
    picture = read_file_bytes("a.ppm") else panic("it was saved")
    expect picture.starts_with("P6\n71 40\n255\n") and picture.size == 13 + 71 * 40 * 3
    _ = run_command("plan --width 71 -o b.ppm")
    _ = run_command("plan --width 71 -o c.ppm --luck 2")
    expect read_file_bytes("b.ppm") == picture and read_file_bytes("c.ppm") != picture
  })
}

test "both formats show the plan's glaze, at the width and luck that were asked for"
    with scenarios {
  glaze = each(Glaze.all)
  picture = paint.paint(sample_preview("chance 10", columns: 50, luck: 7), glaze.palette())
  with_plan(two_holds + "chance 10\nglaze {glaze.name}", () => {
    _ = run_command("plan --width 50 --luck 7 -o a.ppm")
    _ = run_command("plan --width 50 --luck 7 -o a.svg")
    expect read_file_bytes("a.ppm") == picture.ppm()
    expect read_file("a.svg") is some(page) and page.contains(codec.base64(png.encode(picture)))
  })
}

test "each glaze's crystals are the color that it's named for, and cobalt is the default"
    with scenarios {
  // The red, green and blue of a pixel, from the strongest to the weakest.
  (line, order) = each(
    ("", "bgr"),
    ("glaze cobalt", "bgr"),
    ("glaze copper", "gbr"),
    ("glaze iron", "rgb"),
    ("glaze rose", "rbg"),
  )
  with_plan(one_seed + line, () => {
    _ = run_command("plan --width 71 -o a.ppm")
    picture = read_file_bytes("a.ppm") else panic("it was saved")
    color = picture[13 + (20 * 71 + 5) * 3..]  // This is 5 mm to the right of the seed.
    expect [(color[0], "r"), (color[1], "g"), (color[2], "b")].sorted()
        .reversed()
        .map(((_, name)) => name)
        .join("")
      == order
  })
}

test "the picture is never saved over the plan" with scenarios {
  with_plan(two_holds, () => {
    write_file("plan.ppm", two_holds)
    expect run_command("plan.ppm -o ./plan.ppm").exit_code == 2
    expect read_file("plan.ppm") == two_holds
  })
}

test "the picture's name chooses its format" with scenarios {
  with_plan(two_holds, () => {
    expect run_command("plan --width 71 -o a.SVG").exit_code == 0
    expect read_file("a.SVG") is some(page) and page.starts_with("<svg ")
    expect run_command("plan --width 71 -o a.png").exit_code == 2
    expect read_file_bytes("a.png") is none
    expect run_command("plan --width 71 -o missing/a.svg").exit_code == 2
  })
}

test "a peak on a tile that grows nothing may melt, and the schedule ends hot" with scenarios {
  text = seeded_mug + """
    tile 1270 grows 0 mm/h
    start 20
    ramp 1270 at 100/h
    ramp 1080 at 300/h
    hold 1 h
    """
  stdout = """
    Coverage: 2.9% of the wall (464 of 16,000 pixels)
    Crystals: 0 by chance, and 1 from your 1 seed

    Ring    Out to  Of wall  Line  Cause
       1   9.10 mm     0.9%     8  heated from 1000 to 1270 °C in 2 h 42 min
       2  11.17 mm     0.5%     9  cooled from 1270 to 1080 °C in 38 min
       3  16.37 mm     1.6%    10  held at 1080 °C for 1 h

    Your tiles cover 1000 to 1270 °C. Growth outside that is unknown, and none is drawn.
    Flag       Time  Line  Temperature
       1  0:00-9:48     8  cooler than any tile, down to 20 °C

    Line 8 heats to 1270 °C, which may melt what has grown. If so, write it as `melt`.
    The schedule ends at 1080 °C, and crystals may grow as the kiln cools. Add a `ramp` down to see that.

    """
  expect_report(text, stdout)
}

test "the hottest climb is named, and the last of equals" with scenarios {
  text = seeded_mug + """
    start 1100
    hold 3 h
    ramp 1101 at 300/h
    ramp 1050 at 300/h
    ramp 1270 at 300/h
    ramp 1080 at 300/h
    ramp 1200 at 300/h
    ramp 1270 at 100/h
    ramp 1080 at 300/h
    ramp 1150 at 300/h
    ramp 1000 at 100/h
    """
  stdout = """
    Coverage: 6.8% of the wall (1,084 of 16,000 pixels)
    Crystals: 0 by chance, and 1 from your 1 seed

    Ring    Out to  Of wall  Line  Cause
       1  18.00 mm     3.5%     7  held at 1100 °C for 3 h
       2  18.83 mm     0.3%     9  cooled from 1100 to 1050 °C in 10 min, after flag 1
       3  19.67 mm     0.4%    10  heated from 1050 to 1100 °C in 10 min
       4  20.04 mm     0.1%    11  cooled from 1100 to 1080 °C in 4 min, after flag 2
       5  20.41 mm     0.2%    12  heated from 1080 to 1100 °C in 4 min
       6  20.79 mm     0.2%    14  cooled from 1100 to 1080 °C in 4 min, after flag 3
       7  21.16 mm     0.2%    15  heated from 1080 to 1100 °C in 4 min
       8  25.16 mm     2.0%    16  cooled from 1100 to 1000 °C in 1 h, after flag 4

    Your tiles cover 1000 to 1100 °C. Growth outside that is unknown, and none is drawn.
    Flag       Time   Line  Temperature
       1  3:00-3:00    8-9  hotter than any tile, up to 1101 °C
       2  3:20-4:28  10-11  hotter than any tile, up to 1270 °C
       3  4:36-6:12  12-14  hotter than any tile, up to 1270 °C
       4  6:20-7:00  15-16  hotter than any tile, up to 1150 °C

    Line 13 heats to 1270 °C, which may melt what has grown. If so, write it as `melt`.

    """
  expect_report(text, stdout)
}

test "all three warnings come in order" with scenarios {
  text = seeded_mug + """
    start 20
    melt 1270 at 150/h
    ramp 1080 at 300/h
    hold 3 h
    melt 1090 at 300/h
    hold 1 h
    ramp 1120 at 300/h
    """
  stdout = """
    Coverage: 0.4% of the wall (57 of 16,000 pixels)
    Crystals: 0 by chance, and 1 from your 1 seed

    Ring   Out to  Of wall  Line  Cause
       1  5.60 mm     0.3%    11  held at 1090 °C for 1 h
       2  5.79 mm    <0.1%    12  heated from 1090 to 1100 °C in 2 min

    Your tiles cover 1000 to 1100 °C. Growth outside that is unknown, and none is drawn.
    Flag         Time  Line  Temperature
       1    0:00-6:32     7  cooler than any tile, down to 20 °C
       2    7:12-8:54   7-8  hotter than any tile, up to 1270 °C
       3  13:02-13:06    12  hotter than any tile, up to 1120 °C

    Line 10 is a `melt`, so all that grew before it is gone.
    Line 12 heats to 1120 °C, which may melt what has grown. If so, write it as `melt`.
    The schedule ends at 1120 °C, and crystals may grow as the kiln cools. Add a `ramp` down to see that.

    """
  expect_report(text, stdout)
}

test "a melt at the end leaves no rings" with scenarios {
  text = seeded_mug + """
    start 1100
    hold 2 h
    melt 1200 at 100/h
    """
  stdout = """
    Coverage: 0.0% of the wall (0 of 16,000 pixels)
    Crystals: 0 by chance, and 0 from your 1 seed

    No rings: nothing grows after the last `melt`.

    Your tiles cover 1000 to 1100 °C. Growth outside that is unknown, and none is drawn.
    Flag       Time  Line  Temperature
       1  2:00-3:00     8  hotter than any tile, up to 1200 °C

    Line 8 is a `melt`, so all that grew before it is gone.
    The schedule ends at 1200 °C, and crystals may grow as the kiln cools. Add a `ramp` down to see that.

    """
  expect_report(text, stdout)
}

test "a sound schedule with tiles that grow nothing gets no warning" with scenarios {
  text = seeded_mug + """
    tile 20 grows 0 mm/h
    tile 980 grows 0 mm/h
    tile 1150 grows 0 mm/h
    start 20
    ramp 100 at 80/h
    hold 1 h
    ramp 1170 at 200/h
    melt 1270 at 100/h
    hold 12 min
    ramp 1050 at 300/h
    hold 1 h
    ramp 1149 at 300/h
    ramp 980 at 100/h
    """
  stdout = """
    Coverage: 1.7% of the wall (269 of 16,000 pixels)
    Crystals: 0 by chance, and 1 from your 1 seed

    Ring    Out to  Of wall  Line  Cause
       1   1.33 mm    <0.1%    15  cooled from 1150 to 1050 °C in 20 min
       2   5.33 mm     0.3%    16  held at 1050 °C for 1 h
       3   6.67 mm     0.2%    17  heated from 1050 to 1149 °C in 20 min
       4  12.37 mm     1.2%    18  cooled from 1149 to 980 °C in 1 h 41 min

    Your tiles cover 20 to 1150 °C. Growth outside that is unknown, and none is drawn.
    Flag       Time   Line  Temperature
       1  7:15-8:57  12-15  hotter than any tile, up to 1270 °C

    """
  expect_report(text, stdout)
}

test "one degree above the growing range's cool end is still hot" with scenarios {
  text = seeded_mug + """
    tile 980 grows 0 mm/h
    tile 20 grows 0 mm/h
    kiln cools 1100 to 900 at 100/h
    start 1100
    hold 2 h
    ramp 981 at full
    """
  stdout = """
    Coverage: 2.8% of the wall (449 of 16,000 pixels)
    Crystals: 0 by chance, and 1 from your 1 seed

    Ring    Out to  Of wall  Line  Cause
       1  12.00 mm     1.5%    10  held at 1100 °C for 2 h
       2  16.20 mm     1.3%    11  cooled from 1100 to 981 °C in 1 h 11 min

    The whole firing stays within your tiles' 20 to 1100 °C.

    The schedule ends at 981 °C, and crystals may grow as the kiln cools. Add a `ramp` down to see that.

    In your kiln, the firing takes 3 h 11 min.
    Line       Takes  Pace
      11  1 h 11 min  full

    """
  expect_report(text, stdout)
}

test "a firing that takes no time says so" with scenarios {
  text = seeded_mug + """
    start 20
    hold 0 min
    """
  stdout = """
    Coverage: 0.0% of the wall (0 of 16,000 pixels)
    Crystals: 0 by chance, and 0 from your 1 seed

    No rings: the tiles give no growth for this schedule.

    The firing takes no time.

    """
  expect_report(text, stdout)
}
