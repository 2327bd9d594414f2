import ../contents { Contents }
import ../press
import ./maker { Image, gray, tiff_of }
import ./writer { Writer }

fn pages_in(file: [u8]) -> List<(Picture, Tags)> {
  tiff = Tiff(Contents.of(copy file))
  var walk = Walk(tiff)
  List.filled_by(totals_of(tiff).pages, _ => walk.read_page(tiff))
}

fn thumbnail() -> Image {
  (tag, mark): (u16, u32) = each((254, 1), (254, 3), (255, 2))
  gray(1, 1, "jpeg").and_tag(259, [7]).and_tag(tag, [mark])
}

test "pages come in order, without the thumbnails" {
  small = thumbnail()
  file = tiff_of([small, gray(2, 1, "ab").and_tag(254, [2]), small, gray(1, 1, "c"), small])
  expect pages_in(file).map(page => page.0.samples.utf8_lossy()) == ["ab", "c"]
  expect pages_in(tiff_of([small])) fails Refusal { page: none, flaw: :no_pages }
}

test "a refusal has its page's number, which doesn't count thumbnails" {
  (bad, flaw): (Image, Flaw) = each(
    (gray(2, 1, "a"), :cut_short),
    (gray(1, 1, "ab").and_tag(258, [16]), :unsupported("16-bit samples")),
  )

  expect pages_in(tiff_of([thumbnail(), gray(1, 1, "a"), bad])) fails Refusal { page: 2, flaw }
}

test "a circle of TIFF pages is found, however long it is and wherever it starts" {
  var file = tiff_of(List.filled(each(1..20), gray(1, 1, "a")), is_circle: true)

  // Each page takes 79 bytes, of which the first is its sample.
  back = each(0..(file.size - 8) / 79)
  file.store_le32(file.size - 4, u32(9 + 79 * back))
  expect pages_in(file) fails Refusal { page: none, flaw: :circle }
}

test "a file that's cut anywhere is refused" {
  file = tiff_of([gray(2, 1, "ab").and_tag(282, [600, 1]), thumbnail()])
  for size in 8..file.size {
    expect pages_in(file[..size]) fails Refusal { flaw: :cut_short, .. }
  }
}

test "a file that has lost only a thumbnail's pixels, or a tag that would be dropped, is refused" {
  page = gray(1, 1, "a")
  expect pages_in(tiff_of([page, thumbnail().and_tag(279, [999])])) fails Refusal {
    page: none,
    flaw: :cut_short,
  }

  // The last entry's count is made larger.
  var file = tiff_of([page.and_tag(999, [1, 2, 3])])
  file.store_le32(file.size - 12, 999)
  expect pages_in(file) fails Refusal { page: 1, flaw: :cut_short }
}

type Short = Int where 1 <= it <= 5
data Sample { width: Short, height: Short, is_color: Bool, tags: Tags }

test "pages read back as they were written, with their tags" (first: Sample, more: [Sample]) {
  var file = List<u8>(), writer = Writer(), pages = List<(Picture, Tags)>()
  for at, sample in [first] + more {
    page = press.static_page(sample.width, sample.height, if sample.is_color { 3 } else { 1 }, at)
    file += writer.begin_page(page.bounds(), page.channels, sample.tags, is_last: at == more.size)
    file += page.samples
    pages.push((page, sample.tags))
  }

  expect pages_in(file) == pages
}
