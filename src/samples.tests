// Firings, walls and plans for the tests to share.
import math { pi }
import ./firing { Action, Firing, Schedule, Step, ms_per_hour }
import ./plan
import ./preview { Preview }
import ./tiles { Rate, Temperature, Tile, Tiles }
import ./wall { Columns, Mug, Wall }

// Each tile is given as its temperature and its rate in micrometers an hour.
pub fn tiles_of(pairs: [(Temperature, Rate)]) -> Tiles {
  Tiles.of(pairs.map(((temperature, rate)) => Tile { temperature, rate }))
    else panic("these are valid")
}

const three_tiles = tiles_of([(1000, 1000), (1100, 5000), (1140, 3000)])

pub fn hours(count: Int) -> Action { :hold(count * ms_per_hour) }

// The steps are numbered from 1.
pub fn schedule_of(start: Temperature, actions: [Action]) -> Schedule {
  steps = List.filled_by(actions.size, index => Step { line: index + 1, action: actions[index] })
  Schedule { start, steps }
}

pub fn fire(start: Temperature, actions: [Action], tiles: Tiles = three_tiles) -> Firing {
  Firing.new(tiles, schedule_of(start, actions))
}

pub fn firing_of(text: Str) -> Firing {
  given = plan.parse(text)
  Firing.new(given.tiles, given.schedule)
}

pub fn preview_of(text: Str, columns: Columns = 8, luck: Int = 1) -> Preview {
  Preview.new(plan.parse(text), columns, luck)
}

// A wall whose pixels are a millimeter wide, as nearly as a mug's diameter allows.
pub fn small_wall(columns: Columns, rows: Int) -> Wall {
  across = (F64(columns * 1000) / pi).round().to_int() else panic("this is finite")
  Wall { mug: Mug { across, tall: rows * 1000 }, columns, rows }
}

// Three rings that reach 13 mm, on a wall of 71 by 40 mm.
pub const two_holds = """
  tile 1000 grows 1 mm/h
  tile 1100 grows 5 mm/h
  start 20
  melt 1220 at 200/h
  ramp 1100 at 240/h
  hold 2 h
  ramp 1000 at 200/h
  hold 90 min
  ramp 900 at 100/h
  mug 22.6 mm across 40 mm tall

  """

pub fn sample_preview(
  more_lines: Str = "chance 10\nseed 0 mm around 20 mm up",
  columns: Columns = 71,
  luck: Int = 1,
) -> Preview {
  preview_of(two_holds + more_lines, columns, luck)
}

// The three lines that begin most of the potter's own cases.
pub fn mug_and_tiles(tall_mm: Int = 100, hot_rate: Int = 6) -> Text {
  "mug 80 mm across {tall_mm} mm tall\ntile 1000 grows 2 mm/h\ntile 1100 grows {hot_rate} mm/h\n"
}

// Five lines, which grow one crystal from a seed halfway up the wall.
pub const seeded_mug = mug_and_tiles() + "chance 0\nseed 100 mm around 50 mm up\n"
