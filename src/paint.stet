// Colors each pixel of the wall. A crystal pixel takes its color from its one owner.
import math { pi }
import shading { Rgb, noise, saturate, smoothstep, vec2 }
import ./crystal { Crystal }
import ./firing { nm_per_mm }
import ./glazes { Palette, clay }
import ./growth { Arrival }
import ./preview { Preview }
import ./rings { Ring }
import ./wall { Offset, Pixel, Side }

// Three bytes for each pixel, in red, green and blue, from the top left.
pub data Picture { columns: Size, rows: Size, bytes: List<u8> }

pub fn paint(preview: Preview, palette: Palette) -> Picture {
  wall = preview.race.wall
  halo = halo_of(preview)
  var bytes = List.filled(wall.size() * 3, u8(0))
  bytes.parallel_chunks(wall.columns * 3, (start, edit row) => {
    for column in 0..wall.columns {
      pixel = start / 3 + column
      color = color_at(preview, palette, pixel, halo[pixel])
      row[column * 3..column * 3 + 3].copy_from(to_bytes(color))
    }
  })

  Picture { columns: wall.columns, rows: wall.rows, bytes }
}

pub fn to_bytes(color: Rgb) -> [u8; 3] { [to_byte(color.r), to_byte(color.g), to_byte(color.b)] }
fn to_byte(level: F32) -> u8 { u8((level * 255.0).round().to_int_clamped(0, 255)) }

// How much crystal is within a couple of millimeters of each pixel, from 0 to 1. The glaze darkens
// there, which sets the crystals off from it.
fn halo_of(preview: Preview) -> List<F32> {
  wall = preview.race.wall
  radius = min(nm_per_mm / wall.pixel_nm(), wall.columns / 2)
  var halo = preview.owners.map(owner => if owner is none { F32(0) } else { F32(1) })
  for _ in 0..2 {
    for row in 0..wall.rows {
      blur(edit halo, wall.columns, radius, at => row * wall.columns + at.floor_mod(wall.columns))
    }

    for column in 0..wall.columns {
      blur(edit halo, wall.rows, radius, at => at.clamp(0, wall.rows - 1) * wall.columns + column)
    }
  }

  halo
}

// Averages along one line of pixels. `pixel_at` is also asked about places beyond the line's ends.
fn blur(edit levels: [F32], length: Size, radius: Size, pixel_at: fn(Int) -> Pixel) {
  window = 2 * radius + 1
  var totals: List<F64> = [0.0]
  for at in -radius..length + radius {
    totals.push(totals[at + radius] + F64(levels[pixel_at(at)]))
  }

  for at in 0..length {
    levels[pixel_at(at)] = F32((totals[at + window] - totals[at]) / F64(window))
  }
}

fn color_at(preview: Preview, palette: Palette, pixel: Pixel, halo: F32) -> Rgb {
  if preview.race.is_clay(pixel) { return clay() }
  glaze = bare_glaze(preview, palette, pixel).mix(palette.thick * 0.6, saturate(1.1 * halo))
  arrival = preview.owners[pixel] else return glaze

  // The fibers' tips fade into the glaze, but never so far that a crystal pixel looks bare.
  from_tip = F32(preview.race.limit - arrival.reach) / F32(preview.race.wall.pixel_nm())
  glaze.mix(crystal_color(preview, palette, pixel, arrival), saturate(0.25 + from_tip * 0.6))
}

// The glaze runs down the wall in streaks, and gathers at the foot.
fn bare_glaze(preview: Preview, palette: Palette, pixel: Pixel) -> Rgb {
  wall = preview.race.wall
  pixel_mm = F32(wall.pixel_nm()) / F32(nm_per_mm)
  column = F32(wall.column_of(pixel))
  columns = F32(wall.columns)
  row = F32(wall.row_of(pixel))

  // Fading into the streaks of one turn earlier makes the two edges match at the seam.
  streak = shading.mix(
    streaks(column * pixel_mm, row * pixel_mm),
    streaks((column - columns) * pixel_mm, row * pixel_mm),
    smoothstep(0.9, 1.0, column / columns),
  )
  depth = row / F32(wall.rows)
  palette.thin.mix(palette.thick, saturate(0.8 * streak + 0.45 * depth * depth - 0.2))
}

fn streaks(x_mm: F32, y_mm: F32) -> F32 {
  runs = noise(vec2(x_mm / 17.0, y_mm / 33.0 + 0.5 * noise(vec2(x_mm / 6.0, y_mm / 9.0))))
  mottling = noise(vec2(x_mm / 3.1 + runs, y_mm / 4.7))
  specks = noise(vec2(x_mm / 0.4, y_mm / 0.5))
  0.65 * runs + 0.2 * mottling + 0.15 * specks
}

fn crystal_color(preview: Preview, palette: Palette, pixel: Pixel, arrival: Arrival) -> Rgb {
  wall = preview.race.wall
  crystal = preview.race.crystals[arrival.crystal]
  offset = preview.race.way_to(pixel, arrival)
  eye = 1.0 - smoothstep(0.0, 1.3, F32(wall.distance(offset)) / F32(nm_per_mm))
  color = ring_color(preview, palette, arrival.reach).mix(palette.cool, eye * eye)

  // A groove marks where two crystals have met.
  is_border = Side.all.any(
    side => wall.beside(pixel, side) is some(next)
      and preview.owners[next] is some(other)
      and other.crystal != arrival.crystal
  )
  lit(color, sheen(crystal, offset) - if is_border { 1.1 } else { 0.0 }, palette)
}

// A ring has the colors of the temperatures at which it grew, pales toward its outer edge, and
// begins with a fine line.
fn ring_color(preview: Preview, palette: Palette, reach: Size) -> Rgb {
  ring = preview.rings[rings.ring_at(preview.rings, reach)]
  across = F32(reach - ring.inner) / F32(ring.outer - ring.inner)
  color = palette.crystal(warmth(preview, F32(preview.firing.temperature_at(reach))))
  from_inner = F32(reach - ring.inner) / F32(preview.race.wall.pixel_nm())
  line = if ring.inner == 0 {
    0.0
  } else {
    smoothstep(0.0, 0.7, from_inner) * (1.0 - smoothstep(0.7, 2.2, from_inner))
  }

  color.mix(palette.cool, 0.22 * across * across * across).mix(palette.hot * 0.6, 0.4 * line)
}

// Where a temperature lies in the growing range, from 0 to 1.
pub fn warmth(preview: Preview, temperature: F32) -> F32 {
  range = preview.growing_range
  if range.hottest == range.coolest { return 0.5 }
  (temperature - F32(range.coolest)) / F32(range.hottest - range.coolest)
}

// How much light the fibers catch, from about -1 to 1. They shine most where they lie across it.
fn sheen(crystal: Crystal, offset: Offset) -> F32 {
  turn = offset.turn()
  var light = 0.4 * (4.0 * pi * (turn + 0.12)).cos() - 1.2 * crystal.notch(turn) + 0.2

  // Fibers branch as they spread, so each finer set appears once it's wider than a pixel.
  for bumps in [17, 61, 139, 283, 641, 1409] {
    width = 2.0 * pi * offset.length() / F64(bumps)
    light += 0.7 * (width - 0.6).clamp(0.0, 1.0) * (0.5 - crystal.ripple(turn, bumps))
  }

  F32(light)
}

fn lit(color: Rgb, light: F32, palette: Palette) -> Rgb {
  shaded = color * shading.exp(0.36 * min(light, 0.4))
  shaded.mix(palette.cool, 0.45 * saturate(light - 0.15))
}

// The binary form of the format, P6.
pub fn Picture.ppm(self) -> List<u8> { concat(["P6\n{@columns} {@rows}\n255\n", @bytes]) }
