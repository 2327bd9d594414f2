import ./filter { Filter }
import ./picture { Picture }
import ./press { blank_page, mean, print_tint, rect, roughness, samples_in, square_screen }

fn filtered(kernel: Kernel, page: Picture) -> List<u8> {
  Filter(kernel, page.channels).apply(page, page.bounds())
}

// The plain version of `Filter.apply`, for one pixel.
fn plain_average(kernel: Kernel, page: Picture, channel: Size, x: Int, y: Int) -> Int {
  side = 2 * kernel.reach + 1
  var sum = 0
  for at, weight in kernel.weights {
    column = bounced(x + at % side - kernel.reach, page.width)
    row = bounced(y + at / side - kernel.reach, page.height)
    sum += Int(weight) * page.samples[(row * page.width + column) * page.channels + channel]
  }

  (sum + 8192) / 16_384
}

fn bounced(position: Int, size: Int) -> Int {
  var at = position
  while not (0 <= at < size) {
    at = if at < 0 { -1 - at } else { 2 * size - 1 - at }
  }

  at
}

type Width = Int where 1 <= it <= 420
type Height = Int where 1 <= it <= 4
type Tenths = Int where 20 <= it <= 240

test "the vector filter agrees with the plain one" (
  width: Width,
  height: Height,
  is_color: Bool,
  spacing: Tenths,
  degrees: u8,
) {
  page = press.static_page(width, height, if is_color { 3 } else { 1 }, seed: degrees)
  kernel = Kernel.one_repeat(square_screen(F64(spacing) / 10.0, F64(degrees)))
  expect kernel.weights.all(weight => weight >= 0)
  for at, tone in filtered(kernel, page) {
    (pixel, channel) = (at / page.channels, at % page.channels)
    expect tone == plain_average(kernel, page, channel, pixel % width, pixel / width)
  }
}

test "an even tone comes out the same" (tone: u8, spacing: Tenths, degrees: u8) {
  page = Picture { width: 1, height: 1, channels: 1, samples: [tone] }
  kernel = Kernel.one_repeat(square_screen(F64(spacing) / 10.0, F64(degrees)))
  expect filtered(kernel, page) == [tone]
}

test "averaging over one repeat cancels the dots, and keeps their tone" {
  screen = square_screen(each(4.6, 8.0, 14.1), each(0.0, 15.0, 45.0))
  var page = blank_page(100, 100)
  print_tint(edit page, page.bounds(), screen, each(0.2, 0.5))

  smooth = Picture { ..page, samples: filtered(Kernel.one_repeat(screen), page) }
  expect roughness(samples_in(smooth, rect(14, 14, 72, 72))) < 2.0
  expect mean(smooth.samples).is_near(mean(page.samples), 1.0)
}

// This is the condition of `tone.even_area_keeps_its_tone`, which would say little if no tint met
// it.
test "moving an area of an even tint by the filter's reach changes its tone by under half a level" {
  screen = square_screen(each(4.2, 7.06), each(15.0, 45.0))
  reach = Kernel.one_repeat(screen).reach
  var page = blank_page(150 + 2 * reach, 150 + 2 * reach)
  print_tint(edit page, page.bounds(), screen, 0.4)

  tone = mean(samples_in(page, rect(reach, reach, 150, 150)))
  for y in 0..=2 * reach {
    for x in 0..=2 * reach {
      expect mean(samples_in(page, rect(x, y, 150, 150))).is_near(tone, 0.5)
    }
  }
}
