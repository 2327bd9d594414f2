// One channel of a part of a picture, laid out for vector loops.
//
// An excerpt has a margin all around, and rows of whole vectors, so those loops have no edge cases.
import ./picture { Picture, Rect, mirrored }

// How many pixels a vector loop handles at once.
pub const lanes = 64

pub type Excerpt {
  pub readonly width: Size,  // rounded up to a multiple of `lanes`
  pub readonly height: Size,
  pub readonly margin: Size,
  pub readonly stride: Size,
  pub readonly samples: List<i16>,
}

// Whatever lies beyond the picture's edge is filled in with the picture's mirror image. That keeps
// the average tone near the edge, which repeating the last pixel wouldn't.
pub simd fn Excerpt.new(picture: Picture, channel: Size, area: Rect, margin: Size) -> Excerpt {
  width = area.width().round_up(lanes)
  stride = width + 2 * margin
  left = area.left - margin
  first_inside = (-left).clamp(0, stride)
  end_inside = (picture.width - left).clamp(first_inside, stride)

  var samples = List.filled(stride * (area.height() + 2 * margin), i16(0))
  for y in 0..area.height() + 2 * margin {
    row = picture.row(mirrored(area.top - margin + y, picture.height))
    edit out = samples[y * stride..][..stride]
    if first_inside < end_inside {
      inside = row[(left + first_inside) * picture.channels..]
      widen(inside[channel..], picture.channels, edit out[first_inside..end_inside])
    }

    for (from, to) in [(0, first_inside), (end_inside, stride)] {
      for x in from..to {
        out[x] = i16(row[mirrored(left + x, picture.width) * picture.channels + channel])
      }
    }
  }

  Excerpt { width, height: area.height(), margin, stride, samples }
}

// Where a pixel is in `samples`. The area's top left corner is (0, 0), so the margin is negative.
pub fn Excerpt.index(self, x: Int, y: Int) -> Int { (y + @margin) * @stride + x + @margin }

inline fn widen(from: [u8], step: Int, edit to: [i16]) {
  if step == 1 {
    adjacent = from[..to.size]
    for x in 0..to.size { to[x] = i16(adjacent[x]) }
  } else {
    for x in 0..to.size { to[x] = i16(from[x * step]) }
  }
}
