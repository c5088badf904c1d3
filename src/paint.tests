import shading { rgb }
import ./glazes { Glaze }
import ./samples { sample_preview }

// Only a crystal has any blue in it.
fn telltale() -> Palette {
  red = rgb(1, 0, 0)
  blue = rgb(0, 0, 1)
  Palette { thin: red, thick: red, cool: blue, warm: blue, hot: blue }
}

test "the pixels that are painted as crystal are just those that are counted" (luck: u8) {
  preview = sample_preview(luck: luck)
  picture = paint(preview, telltale())
  for pixel, owner in preview.owners {
    expect (picture.bytes[pixel * 3 + 2] > 0) == (owner is not none)
  }
}

// How much two columns differ, over all their rows and colors.
fn contrast(picture: Picture, left: Int, right: Int) -> Int {
  var total = 0
  for row in picture.bytes.chunks(picture.columns * 3) {
    for color in 0..3 {
      total += (Int(row[left * 3 + color]) - row[right * 3 + color]).abs()
    }
  }

  total
}

test "the seam doesn't show, in bare glaze or through a crystal" {
  lines = each("chance 0", "chance 0\nseed 4 mm around 20 mm up")
  picture = paint(sample_preview(lines, columns: 710), Glaze.cobalt.palette())
  expect contrast(picture, 709, 0) <= contrast(picture, 708, 709) + contrast(picture, 0, 1)
}

test "a cooler ring is paler, in every glaze" {
  preview = sample_preview()
  palette = each(Glaze.all).palette()
  expect ring_color(preview, palette, 12_900_000).g
    > ring_color(preview, palette, 5_000_000).g + 0.2
}

expect Picture { columns: 2, rows: 1, bytes: copy "abcdef".bytes }.ppm()
  == "P6\n2 1\n255\nabcdef".bytes
