fn accepts(on_dots: (F64, F64), halfway: (F64, F64, F64)) -> Bool {
  Evidence { on_dots, halfway }.repeats_both_ways(0.4)
}

test accepts {
  (10.0, 20.0), (500.0, 500.0, 1000.0)  => true
  (10.0, 400.0), (500.0, 500.0, 1000.0) => false  // It repeats along `u` alone.
  (400.0, 10.0), (500.0, 500.0, 1000.0) => false
  (0.0, 0.0), (1000.0, 90.0, 1000.0)    => false  // These are lines along `v`.
  (0.0, 0.0), (1000.0, 1000.0, 90.0)    => false  // These are diagonal lines.
  (1.0, 1.0), (20.0, 20.0, 20.0)        => false
  (0.0, 0.0), (0.0, 0.0, 0.0)           => false
}
