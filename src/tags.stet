// What a page keeps besides its pixels.

// `profile` is an ICC color profile, or empty if there's none.
pub data Tags {
  resolution: Resolution? = none,
  profile: List<u8> = [],
  orientation: Orientation? = none,
}

// A TIFF's mark that its pixels are to be shown turned or mirrored.
pub type Orientation = u16 where 2 <= it <= 8

// The number of pixels to the unit, as TIFF has it, since that can hold any PNG's exactly.
pub data Resolution { across: Ratio, down: Ratio, unit: Unit }

pub data Ratio { pixels: u32, units: u32 } where pixels > 0 and units > 0

// With an unknown unit, a resolution gives only the shape of a pixel.
pub table Unit | tiff_code: u16 {
  unknown      | 1
  inch         | 2
  centimeter   | 3
}

// Each is a number of pixels and a number of units. Some writers put 0 if they don't know.
pub fn Resolution.of(across: (u32, u32), down: (u32, u32), unit: Unit) -> Resolution? {
  if across.0 == 0 or across.1 == 0 or down.0 == 0 or down.1 == 0 { return none }
  Resolution {
    across: Ratio { pixels: across.0, units: across.1 },
    down: Ratio { pixels: down.0, units: down.1 },
    unit,
  }
}

// The most that a number in a PNG can be.
const max_whole = (1 << 31) - 1

// Returns the nearest that a PNG has, across and down. That's pixels to the meter, if the unit is
// known.
pub fn Resolution.in_whole_numbers(self) -> (u32, u32) {
  claim never panics

  match @unit {
    :inch => (@across.per_meter(25_400), @down.per_meter(25_400))
    :centimeter => (@across.per_meter(10_000), @down.per_meter(10_000))
    :unknown => {
      units = @across.units.gcd(@down.units)
      across = F64(@across.pixels) * F64(@down.units) / F64(units)
      down = F64(@down.pixels) * F64(@across.units) / F64(units)
      excess = max(max(across, down) / F64(max_whole), 1.0)
      (nearest_whole(across / excess), nearest_whole(down / excess))
    }
  }
}

// The unit is this many `microns` long.
fn Ratio.per_meter(self, microns: u16) -> u32 {
  require microns > 0

  // It's within half a pixel to the meter, unless it's at the end of what a PNG can have.
  claim 1 <= result <= 2_147_483_647
  claim result == 1
    or result == 2_147_483_647
    or 2 * (Int(result) * @units * microns - 1_000_000 * Int(@pixels)).abs()
      <= Int(@units) * microns

  length = Int(@units) * microns
  u32(((2_000_000 * Int(@pixels) + length) / (2 * length)).clamp(1, max_whole))
}

fn nearest_whole(number: F64) -> u32 { u32(number.round().to_int_clamped(1, max_whole)) }
