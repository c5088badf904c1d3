// The colors of each kind of glaze. They're for looks alone, and have no effect on growth.
import shading { Rgb, srgb }

// `thin` and `thick` are the bare glaze. The rest are the crystal that grows at the cool end of
// the growing range, halfway, and at its hot end.
pub data Palette { thin: Rgb, thick: Rgb, cool: Rgb, warm: Rgb, hot: Rgb }

pub table Glaze | thin: u32 | thick: u32 | cool: u32 | warm: u32 | hot: u32 {
  cobalt        | 0xdcc9a0  | 0x9a7a4a   | 0xcfe3f0  | 0x4a8bd0  | 0x17348f
  copper        | 0x2c625c  | 0x0e2f35   | 0xeeeccd  | 0x8fd0ae  | 0x2f9684
  iron          | 0x5e3018  | 0x20100b   | 0xf5e6b8  | 0xdca444  | 0xa85a1c
  rose          | 0xcdbfc0  | 0x8d7a8c   | 0xf8e8e0  | 0xdb8494  | 0x8c2452
}

pub fn Glaze.palette(self) -> Palette {
  Palette {
    thin: from_hex(@thin),
    thick: from_hex(@thick),
    cool: from_hex(@cool),
    warm: from_hex(@warm),
    hot: from_hex(@hot),
  }
}

// Unglazed clay is a brick red, which none of the glazes or their crystals comes near.
pub fn clay() -> Rgb { from_hex(0xb8503c) }

// Colors are mixed as sRGB values. In linear light, the pale rings would wash out the deep ones.
fn from_hex(hex: u32) -> Rgb { srgb(hex).to_srgb() }

// `warmth` runs from 0 at the cool end of the growing range to 1 at its hot end.
pub fn Palette.crystal(self, warmth: F32) -> Rgb {
  if warmth < 0.5 { @cool.mix(@warm, warmth * 2.0) } else { @warm.mix(@hot, warmth * 2.0 - 1.0) }
}
