// The list of treated regions, which is printed once the pages have been saved.
import ./photograph { Region }

// Each page's regions, in the order of the pages.
pub type Listing { pub readonly pages: List<List<Region>> = [] }

pub fn Listing.new() -> Listing { Listing {} }

pub fn Listing.add_page(edit self, take regions: List<Region>) { @pages.push(regions) }

pub fn Listing.table(self) -> Text {
  has_pages = @pages.size > 1
  var list = "x\ty\twidth\theight\tspacing\tangle"
  list.add(if has_pages { "\tpage\n" } else { "\n" })
  for at, regions in @pages {
    for Region { area, screen, .. } in regions {
      angle = screen.degrees().round_to(1).floor_mod(90.0)  // So 89.97 is listed as 0.0.
      list.add("{area.left}\t{area.top}\t{area.width()}\t{area.height()}\t")
      list.add("{screen.spacing().to_fixed(2)}\t{angle.to_fixed(1)}")
      list.add(if has_pages { "\t{at + 1}\n" } else { "\n" })
    }
  }

  list
}
