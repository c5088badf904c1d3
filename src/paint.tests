import shading { rgb }
import ./glazes { Glaze }
import ./samples { preview_of, sample_preview }
import ./warning_model { Sketch }

// Only a crystal has any blue in it.
fn telltale() -> Palette {
  red = rgb(1, 0, 0)
  blue = rgb(0, 0, 1)
  Palette { thin: red, thick: red, cool: blue, warm: blue, hot: blue }
}

test "the pixels that are painted as crystal are just those that are counted" (luck: u8) {
  preview = sample_preview(luck: luck)
  picture = paint(preview, telltale())
  for pixel, owner in preview.owners {
    expect (picture.bytes[pixel * 3 + 2] > 0) == (owner is not none)
  }
}

// How much two columns differ, over all their rows and colors.
fn contrast(picture: Picture, left: Int, right: Int) -> Int {
  var total = 0
  for row in picture.bytes.chunks(picture.columns * 3) {
    for color in 0..3 {
      total += (Int(row[left * 3 + color]) - row[right * 3 + color]).abs()
    }
  }

  total
}

test "the seam doesn't show, in bare glaze or through a crystal" {
  lines = each("chance 0", "chance 0\nseed 4 mm around 20 mm up")
  picture = paint(sample_preview(lines, columns: 710), Glaze.cobalt.palette())
  expect contrast(picture, 709, 0) <= contrast(picture, 708, 709) + contrast(picture, 0, 1)
}

test "a cooler ring is paler, in every glaze" {
  preview = sample_preview()
  palette = each(Glaze.all).palette()
  expect ring_color(preview, palette, 12_900_000).g
    > ring_color(preview, palette, 5_000_000).g + 0.2
}

test "a tile outside the growing range never changes the picture of the wall" (sketch: Sketch) {
  palette = Glaze.cobalt.palette()
  expect paint(sketch.preview(), palette) == paint(sketch.trimmed().preview(), palette)
}

test "the colors span the growing range" (sketch: Sketch) {
  (coolest, hottest) = sketch.growing_range()
  preview = sketch.preview()
  expect [coolest, hottest].map(degrees => warmth(preview, F32(degrees)))
    == if coolest == hottest { [0.5, 0.5] } else { [0.0, 1.0] }
}

// Crystals grow 4 mm an hour at any temperature, so five rings end at 4, 6, 10, 12 and 16 mm. Both
// ramps pass a tile, which mustn't show. The wall is 71 by 40 mm.
const five_rings = """
  mug 22.6 mm across 40 mm tall
  tile 800 grows 4 mm/h
  tile 1050 grows 4 mm/h
  tile 1200 grows 4 mm/h
  start 1150
  hold 1 h
  ramp 1000 at 300/h
  hold 1 h
  ramp 1100 at 200/h
  hold 1 h

  """

const columns = 284
const pixel_mm = 0.25

fn five_ring_preview(more_lines: Str) -> Preview { preview_of(five_rings + more_lines, columns) }

// The kiln's temperature when the five rings had got this far, worked out by hand.
fn five_rings_degrees(mm: F64) -> F64 {
  1150.0 - 75.0 * (mm - 4.0).clamp(0.0, 2.0) + 50.0 * (mm - 10.0).clamp(0.0, 2.0)
}

// A crystal is red at 1000 degrees and blue at 1200. All else is black, so light and shade change
// how bright a pixel is, but not how much of it is blue.
fn thermometer() -> Palette {
  black = rgb(0, 0, 0)
  Palette { thin: black, thick: black, cool: black, warm: rgb(0.8, 0, 0), hot: rgb(0, 0, 0.8) }
}

fn Picture.brightness(self, pixel: Int) -> Int { Int(@bytes[pixel * 3]) + @bytes[pixel * 3 + 2] }

// How much more blue a pixel has than its temperature gives it, in levels out of 255.
fn Picture.extra_blue(self, pixel: Int, degrees: F64) -> F64 {
  F64(@bytes[pixel * 3 + 2]) - F64(@brightness(pixel)) * (degrees - 1000.0) / 200.0
}

test "a pixel shows the temperature at which it grew, or the fine line that begins its ring" {
  preview = five_ring_preview("chance 10\nseed 0 mm around 20 mm up")
  picture = paint(preview, thermometer())
  var lines_seen = Set<Int>(), late_pixels = 0
  for pixel, owner in preview.owners {
    arrival = owner else continue
    mm = F64(arrival.reach) / 1e6
    inner = [4, 6, 10, 12].last_where(edge => F64(edge) <= mm) else -99
    pixels_in = (mm - F64(inner)) / pixel_mm
    extra = picture.extra_blue(pixel, five_rings_degrees(mm))
    is_bright = picture.brightness(pixel) > 100
    if pixels_in >= 2.2 {
      expect extra.abs() < 1.0
      if is_bright and preview.race.crystals[arrival.crystal].born > 4_000_000 { late_pixels += 1 }
    } else if 0.5 <= pixels_in <= 1.0 and is_bright {
      expect extra > 4.0
      lines_seen.add(inner)
    }
  }

  // Every line was looked at, and so were crystals that missed the first ring.
  expect lines_seen.size == 4 and late_pixels > 1000
}

// Reads the thermometer's color for what grew when growth had got this far. It only reads the
// hotter half of the growing range, which has to run from 800 to `hottest`.
fn degrees_shown(preview: Preview, mm: F64, hottest: F64 = 1200.0) -> F64 {
  color = ring_color(preview, thermometer(), (mm * 1e6).to_int() else panic("this is finite"))
  middle = (800.0 + hottest) / 2.0
  middle + (hottest - middle) * F64(color.b / (color.r + color.b))
}

test "a ramp's colors follow its growth, which is faster at one end" {
  // The rate falls from 8 mm/h to 0 in 4 hours, so the first 12 of the 16 mm grow in the first two.
  text = """
    mug 22.6 mm across 40 mm tall
    tile 800 grows 1 mm/h
    tile 1000 grows 0 mm/h
    tile 1200 grows 8 mm/h
    start 1200
    ramp 1000 at 50/h
    """
  expect degrees_shown(preview_of(text), 12.0).round() == 1100.0
}

type Degrees = Int where 1000 <= it <= 1200
type MmPerHour = Int where 0 <= it <= 8
type Targets = List<Degrees> where it.size <= 4

test "for any tiles and ramps, what grew each minute has that minute's color" (
  rates: [MmPerHour; 5],
  start: Degrees,
  targets: Targets,
) {
  // The tiles are 50 degrees apart. The mug is tiny, so a ring's line is under 0.04 mm wide.
  var text =
    "mug 1 mm across 1 mm tall\nchance 0\ntile 800 grows 1 mm/h\nstart {start}\nhold 0 min\n"
  for at, rate in rates { text.add("tile {1000 + 50 * at} grows {rate} mm/h\n") }
  for to in targets { text.add("ramp {to} at 60/h\n") }
  preview = preview_of(text, 200)
  hottest = F64(min(1050 + 50 * (rates.find_last_where(rate => rate > 0) else -1), 1200))

  var degrees: Int = start, mm = 0.0
  for to in targets {
    var ring_began = mm
    while degrees != to {
      change = (to - degrees).sign()
      middle = F64(degrees) + F64(change) / 2.0
      halfway = mm + rate_between(rates, F64(degrees) + F64(change) / 4.0) / 120.0
      rate = rate_between(rates, middle)
      if rate == 0.0 { ring_began = mm }
      if halfway - ring_began > 0.04 {
        expect (degrees_shown(preview, halfway, hottest) - middle).abs() < 0.25
      }

      mm += rate / 60.0
      degrees += change
    }
  }
}

fn rate_between(rates: [MmPerHour], degrees: F64) -> F64 {
  place = (degrees - 1000.0) / 50.0
  cooler = place.floor().to_int() else panic("this is finite")
  F64(rates[cooler]) + F64(rates[cooler + 1] - rates[cooler]) * (place - F64(cooler))
}

test "a ring shows even between two holds at one temperature" {
  text = five_rings.replace("ramp 1100 at 200/h", "ramp 799 at 100000/h\nramp 1000 at 100000/h")
  preview = preview_of(text + "chance 0\nseed 35 mm around 20 mm up", columns)
  picture = paint(preview, thermometer())

  // The second hold is pure red, and the last would be too, but for the line at 10 mm.
  var blue_pixels = 0
  for pixel, owner in preview.owners {
    if owner is some(arrival) and arrival.reach > 7_000_000 and picture.bytes[pixel * 3 + 2] > 0 {
      expect 10_000_000 < arrival.reach < 10_600_000
      blue_pixels += 1
    }
  }

  expect blue_pixels > 200  // The line is over 200 pixels long.
}

fn Picture.color(self, pixel: Int) -> [u8] { @bytes[pixel * 3..pixel * 3 + 3] }

// Gray crystals with white highlights on black glaze, which show just the light and shade.
fn grays() -> Palette {
  gray = rgb(0.5, 0.5, 0.5)
  Palette { ..thermometer(), cool: rgb(1, 1, 1), warm: gray, hot: gray }
}

// Seeds halfway up the wall, at these distances from the seam in mm.
fn seeded_at(places: [Int]) -> Preview {
  five_ring_preview("chance 0\n" + places.map(mm => "seed {mm} mm around 20 mm up\n").join(""))
}

fn touches_another(preview: Preview, pixel: Int, crystal: Int) -> Bool {
  start = pixel - pixel % columns
  left = start + (pixel + columns - 1) % columns
  right = start + (pixel + 1) % columns
  [left, right, pixel - columns, pixel + columns].any(
    next => preview.owners.get(next) is some(some(other)) and other.crystal != crystal
  )
}

test "a crystal looks as it would alone, apart from a groove where it meets another" {
  // They meet on the seam. A seed's shape goes by its place in the list, so to see one alone, the
  // other is moved out of its reach.
  met = seeded_at([61, 10])
  (crystal, places) = each((0, [61, 26]), (1, [45, 10]))
  alone = seeded_at(places)
  met_picture = paint(met, grays())
  alone_picture = paint(alone, grays())
  var groove = 0, elsewhere = 0
  for pixel, owner in met.owners {
    if owner?.crystal != crystal or owner != alone.owners[pixel] { continue }
    if touches_another(met, pixel, crystal) {
      expect met_picture.brightness(pixel) * 10 <= alone_picture.brightness(pixel) * 9
      groove += 1
    } else {
      expect met_picture.color(pixel) == alone_picture.color(pixel)
      elsewhere += 1
    }
  }

  expect groove > 50 and elsewhere > 8000
}

test "a crystal and its halo look the same wherever the seam is" {
  // This glaze has no streaks, which would stay where they are.
  gray = rgb(0.5, 0.5, 0.5)
  palette = Palette { ..Glaze.cobalt.palette(), thin: gray, thick: gray }
  whole = paint(seeded_at([35]), palette)

  // The seam cuts through the center, or passes the fibers' tips.
  mm = each(0, 15, 56)
  cut = paint(seeded_at([mm]), palette)
  for pixel in 0..whole.columns * whole.rows {
    moved = pixel - pixel % columns + (pixel + (mm - 35) * 4).floor_mod(columns)
    expect cut.color(moved) == whole.color(pixel)
  }

  // Bare glaze is darker just beyond the fibers, and keeps its color away from them.
  expect whole.color(0) == [128, 128, 128]
  expect seeded_at([35]).owners[80 * columns + 204] is none
  expect whole.color(80 * columns + 204)[0] < 128
}

test "one tile gives a crystal the middle color" {
  text = "mug 22.6 mm across 40 mm tall\ntile 1050 grows 2 mm/h\nstart 1050\nhold 3 h"
  preview = preview_of(text)
  expect to_bytes(ring_color(preview, thermometer(), 0)) == [204, 0, 0]
}

test "each crystal has a pale eye at its own center" {
  preview = five_ring_preview("chance 10\nseed 0 mm around 20 mm up")
  picture = paint(preview, Palette { ..thermometer(), cool: rgb(0, 1, 0) })
  var eyes = 0
  for index, crystal in preview.race.crystals {
    if preview.owners[crystal.center]?.crystal != index { continue }
    expect picture.brightness(crystal.center) == 0 and picture.color(crystal.center)[1] > 0
    eyes += 1
  }

  expect eyes > 3
}

test "a crystal is shaded by its own petals, darker in the notches between them" {
  preview = seeded_at([18, 53])
  picture = paint(preview, grays())
  index = each(0, 1)
  crystal = preview.race.crystals[index]
  var notches = List<Int>(), petals = List<Int>()
  for pixel, owner in preview.owners {
    arrival = owner else continue

    // Only the plain middle of one ring is compared.
    if arrival.crystal != index or not (7_000_000 < arrival.reach < 9_000_000) { continue }
    notch = crystal.notch(preview.race.way_to(pixel, arrival).turn())
    if notch > 0.4 { notches.push(picture.brightness(pixel)) }
    if notch < 0.1 { petals.push(picture.brightness(pixel)) }
  }

  expect notches.sum() / notches.size * 10 < petals.sum() / petals.size * 9
}

const stripes = "unglazed 0 to 3 mm up\nunglazed 22.2 to 22.3 mm up\nunglazed 39 to 40 mm up\n"

fn is_striped(pixel: Int) -> Bool { pixel / 71 is 0 | 17 | 37..=39 }

test "unglazed rows are one plain clay color, and nothing in any glaze is close to it" (luck: u8) {
  preview = sample_preview(stripes + "chance 10\nseed 0 mm around 20 mm up", luck: luck)
  picture = paint(preview, each(Glaze.all).palette())
  for pixel in 0..71 * 40 {
    color = picture.color(pixel)
    difference =
      (Int(color[0]) - 0xb8).abs() + (Int(color[1]) - 0x50).abs() + (Int(color[2]) - 0x3c).abs()
    expect if is_striped(pixel) { difference == 0 } else { difference > 20 }
  }
}

test "between the bands, just the pixels that are counted are painted as crystal" (luck: u8) {
  preview = sample_preview(stripes + "chance 10\nseed 0 mm around 20 mm up", luck: luck)
  picture = paint(preview, telltale())
  for pixel, owner in preview.owners {
    expect (picture.color(pixel)[2] > 0 and not is_striped(pixel)) == (owner is not none)
  }
}

expect Picture { columns: 2, rows: 1, bytes: copy "abcdef".bytes }.ppm()
  == "P6\n2 1\n255\nabcdef".bytes
