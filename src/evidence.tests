fn accepts(on_dots: (F64, F64), halfway: (F64, F64, F64)) -> Bool {
  Evidence { on_dots, halfway }.repeats_both_ways(for_dots)
}

test accepts {
  (10.0, 20.0), (500.0, 500.0, 1000.0)  => true
  (10.0, 400.0), (500.0, 500.0, 1000.0) => false  // It repeats along `u` alone.
  (400.0, 10.0), (500.0, 500.0, 1000.0) => false
  (0.0, 0.0), (1000.0, 90.0, 1000.0)    => false  // These are lines along `v`.
  (0.0, 0.0), (1000.0, 1000.0, 90.0)    => false  // These are diagonal lines.
  (1.0, 1.0), (20.0, 20.0, 20.0)        => false
  (0.0, 0.0), (0.0, 0.0, 0.0)           => false
}

fn accepts_as_chains(on_dots: (F64, F64), halfway: (F64, F64, F64)) -> Bool {
  Evidence { on_dots, halfway }.repeats_both_ways(for_chains)
}

test accepts_as_chains {
  (10.0, 20.0), (1500.0, 9000.0, 10_000.0)  => true
  (10.0, 300.0), (1500.0, 9000.0, 10_000.0) => false  // Dots could match this poorly, but not chains.
  (0.0, 0.0), (600.0, 9000.0, 10_000.0)     => false  // These are lines.
}

// Small totals make ties common.
type Total = Int where 0 <= it <= 30

test "a cell's leeway agrees with the rule" (totals: [Total; 5], side: Total) {
  pixels = (side + 4) * (side + 4)
  scale = each(1, 6, 24, 2000) * pixels
  for worst in 0..=30 {
    [a, b, c, d, e] = totals.map(total => i32(total * scale))[..] else panic("there are five")
    cell = CellTotals {
      on_dots: (min(a, b), i32(worst * scale)),
      halfway: (c, d, e),
      pixels: i32(pixels),
    }

    expect cell.leeway() == 0 or cell.repeats_both_ways() == (cell.leeway() > 0)
  }
}
