test "OUT's ending chooses its format, in either letter case" {
  expect Format.for_name(each("a.png", "A.PNG", "a.tif.Png", ".png")) == :png
  expect Format.for_name(each("a.tif", "a.TIFF")) == :tiff
  expect Format.for_name(each("a.pgm", "png", "a.png.bak", "a.jpg/b", "/dev/null")) == :netpbm
  expect Format.for_name(each("a.jpg", "a.JPEG")) fails Foreign { name: "JPEG" }
  expect Format.for_name("a.Pdf") fails Foreign { name: "PDF" }
}
