test "a page's name has at least three digits" {
  expect [1, 42, 999, 1000].map(number => file_name(number, :png))
    == ["001.png", "042.png", "999.png", "1000.png"]
  expect file_name(2, :tif) == "002.tif"
}
