// These tests run the real main on a simulated machine.
import server/scenarios { CommandResult, run_command }

const two_holds = """
  tile 1000 grows 1 mm/h
  tile 1100 grows 5 mm/h
  start 20
  melt 1220 at 200/h
  ramp 1100 at 240/h
  hold 2 h
  ramp 1000 at 200/h
  hold 90 min
  ramp 900 at 100/h
  mug 22.6 mm across 40 mm tall
  chance 0
  seed 0 mm around 20 mm up
  """

// Runs a test's commands on a machine where the file `plan` holds this text.
fn with_plan(text: Str, scene: fn()) {
  scenarios.run(main, autostart: false, files: [("plan", text)], scene)
}

test "reports the cause of each ring, and flags what no tile covers" with scenarios {
  expected = """
    Ring    Out to  Line  Cause
       1  10.00 mm     6  held at 1100 °C for 2 h
       2  11.50 mm     7  cooled from 1100 to 1000 °C in 30 min
       3  13.00 mm     8  held at 1000 °C for 1 h 30 min

    Your tiles cover 1000 to 1100 °C. Growth outside that is unknown, and none is drawn.
    Flag         Time  Line  Temperature
       1    0:00-4:54     4  cooler than any tile, down to 20 °C
       2    5:24-6:30   4-5  hotter than any tile, up to 1220 °C
       3  10:30-11:30     9  cooler than any tile, down to 900 °C

    """
  with_plan(two_holds, () => {
    expect run_command("plan") == CommandResult { stdout: expected }
  })
}

test "a mistake in the plan exits with 1, and names its line" with scenarios {
  with_plan(two_holds.replace("2 h", "2 hours"), () => {
    stderr = "glaze: plan:6: write this line as `hold 45 min` or `hold 1.5 h`\n"
    expect run_command("plan") == CommandResult { exit_code: 1, stderr }
  })
}

test "a missing file or a wrong option exits with 2" with scenarios {
  with_plan(two_holds, () => {
    expect run_command("x")
      == CommandResult { exit_code: 2, stderr: "glaze: \"x\": no such file or folder\n" }
    expect run_command("plan --shiny").exit_code == 2
    expect run_command("--help").stdout.contains("usage")
  })
}
