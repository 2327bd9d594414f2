test "a square's total is exact, even of the largest terms" (reach: Reach, drawn: Term) {
  (side, term): (Int, Term) = (2 * reach + 1, each(drawn, term_for(1000.0), term_for(-1000.0)))
  terms = List.filled(side * side, term)
  expect square_totals(terms, side, reach)[reach * side + reach] == side * side * Int(term)
}

test "a total is of the cells within reach, and no others" {
  terms: List<Term> = [1, 2, 4, 100, 8, 16, 32, 100, 64, 128, 0, 100]
  expect square_totals(terms, 4, 1)[5] == 255
  expect row_totals(terms[..4], 1)[1..3] == [7, 106]
}
