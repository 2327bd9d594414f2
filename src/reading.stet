// A tile of the page, and the screen that was measured in it.
import ./picture { Rect }
import ./screen { Screen }
import ./shifts { tile_size }
import ./sighting { Sighting }

// A coarse tile is one of the half-size page.
pub data Tile { is_coarse: Bool, row: i32, column: i32 } where row >= 0 and column >= 0

// Its pixels on the page, or on the half-size page. One that would stick out is moved back.
pub fn Tile.area(self, page: Rect) -> Rect {
  sheet = if @is_coarse { page.in_cells(2) } else { page }
  left = min(Int(@column) * tile_size, max(sheet.width() - tile_size, 0))
  top = min(Int(@row) * tile_size, max(sheet.height() - tile_size, 0))
  Rect { left, top, right: left + tile_size, bottom: top + tile_size }
}

// Where a reading of this tile could have its center.
pub fn Tile.middle(self, page: Rect) -> Rect {
  Rect { left, top, right, bottom } = @area(page)
  inset = tile_size / 4
  middle = Rect {
    left: left + inset,
    top: top + inset,
    right: right - inset,
    bottom: bottom - inset,
  }

  middle.scaled(if @is_coarse { 2 } else { 1 })
}

// The smaller `blur` is, the better the screen was measured. `source` is the tile that was read, of
// which `tile` has the pixels, or a quarter of them.
pub data Reading {
  tile: Rect,
  screen: Screen,
  blur: F64,
  sighting: Sighting,
  source: Tile = Tile { is_coarse: false, row: 0, column: 0 },
}

// The clearest readings come first, but all fine screens before coarse ones. Halving the page, to
// look for coarse dots, can turn fine ones into a moire that looks like a screen of its own.
pub fn Reading.rank(self) -> (Bool, F64, i32, i32) {
  (@source.is_coarse, @blur, @source.row, @source.column)
}

// Takes a reading of the half-size page to the whole one.
pub fn Reading.doubled(self) -> Reading? {
  Reading { ..self, tile: @tile.scaled(2), screen: try @screen.scaled(2.0) }
}
