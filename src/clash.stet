// Why a scan that's sound can't be saved as the command line asks.

pub table Clash   | message: Str {
  several_pages   | "the scan has several pages, so OUT has to be a TIFF, ending in .tif or .tiff"
  turned          | "the scan is marked as turned or mirrored, so OUT has to be a TIFF, ending in .tif or .tiff"
  turned_in_split | "the scan has a page that's marked as turned or mirrored, so it needs --split tif"
  overwrites_scan | "OUT would overwrite the scan"
}
