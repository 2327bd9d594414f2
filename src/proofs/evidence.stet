// Why whole numbers give the same answer as dividing does.
part of evidence

// The two forms of the rule agree, and neither accepts a cell that repeats in only one direction.
pub proof fn leeway_is_the_rule(cell: CellTotals) {
  require cell.is_in_range()
  claim if cell.exact_leeway() > 0 { cell.repeats_both_ways() }
  claim if cell.exact_leeway() < 0 { not cell.repeats_both_ways() }
  claim if cell.exact_leeway() >= 0 { cell.is_clear_both_ways() }

  pixels = F64(cell.pixels)
  worst = max(cell.on_dots.0, cell.on_dots.1)
  least = min(cell.halfway.0, min(cell.halfway.1, cell.halfway.2))
  most = max(cell.halfway.0, max(cell.halfway.1, cell.halfway.2))
  prove max(F64(cell.on_dots.0) / pixels, F64(cell.on_dots.1) / pixels) == F64(worst) / pixels by {
    larger_mean(cell.on_dots.0, cell.on_dots.1, cell.pixels)
  }

  larger_mean(cell.halfway.1, cell.halfway.2, cell.pixels)
  larger_mean(cell.halfway.0, min(cell.halfway.1, cell.halfway.2), cell.pixels)
  larger_mean(cell.halfway.0, max(cell.halfway.1, cell.halfway.2), cell.pixels)
  means_compare_alike(worst, least, most, cell.pixels)
  prove if 5 * worst > 3 * least { not cell.repeats_both_ways() }
  prove if least - worst < 24 * cell.pixels { not cell.repeats_both_ways() }
  prove if cell.pixels >= 25 and 10 * least < most { not cell.repeats_both_ways() }
  prove if cell.pixels < 25 and 5 * least < most { not cell.repeats_both_ways() }
}

proof fn larger_mean(a: i32, b: i32, pixels: i32) {
  spec (first, second) = (F64(a) / F64(pixels), F64(b) / F64(pixels))

  require 1 <= pixels <= max_step * max_step, 0 <= a <= 150_000_000, 0 <= b <= 150_000_000

  claim identical(max(first, second), F64(max(a, b)) / F64(pixels))
  claim identical(min(first, second), F64(min(a, b)) / F64(pixels))

  prove if a < b { first < second }
  prove if b < a { second < first }
}

// Totals that differ at all differ by far more than dividing them can lose.
proof fn means_compare_alike(worst: i32, least: i32, most: i32, pixels: i32) {
  spec (w, l, m) = (F64(worst) / F64(pixels), F64(least) / F64(pixels), F64(most) / F64(pixels))

  require 1 <= pixels <= max_step * max_step
  require 0 <= worst <= 150_000_000, 0 <= least <= 150_000_000, 0 <= most <= 150_000_000

  claim if 5 * worst < 3 * least { w <= 0.6 * l }
  claim if 5 * worst > 3 * least { w > 0.6 * l }
  claim if least - worst > 24 * pixels { l - w >= 24.0 }
  claim if least - worst < 24 * pixels { l - w < 24.0 }
  claim if 5 * least > most { l >= 0.2 * m }
  claim if 5 * least < most { l < 0.2 * m }
  claim if 10 * least > most { l >= 0.1 * m }
  claim if 10 * least < most { l < 0.1 * m }
}
