import system { FakeDisk }

with Fs, Disk, FileInfo, FileControl = FakeDisk.new()

test "a page's name has at least three digits" {
  expect [1, 42, 999, 1000].map(number => file_name(number, :png))
    == ["001.png", "042.png", "999.png", "1000.png"]
  expect file_name(2, :tif) == "002.tif"
}

// Each name in the folder, with what's in that file.
type Files = List<(Text, Text)>

const old_files: Files = [("001.png", "old 1"), ("003.png", "old 3"), ("004.png", "other")]

const new_files: Files = [
  ("001.png", "new 1"),
  ("002.png", "new 2"),
  ("003.png", "new 3"),
  ("004.png", "other"),
]

fn make_old_folder() {
  io.make_folders("out")
  for (name, text) in old_files { io.save("out/{name}", text) }
}

fn add_new_pages(meanwhile: fn() fails io.Error) {
  update("out", :png, 3, folder => {
    for number in 1..=3 {
      stage(folder, file_name(number, :png), add => add("new {number}"))
    }

    meanwhile()
  })
}

fn files() -> Files {
  io.list_names("out").filter(name => name != draft).map(name => (name, io.read_text("out/{name}")))
}

// This is more changes than an update makes.
const most_changes = 60

test "whichever change fails, the folder gets every page or is left as it was" {
  Fs.supports_links = each(true, false)
  make_old_folder()
  (start, failing) = (Fs.changes_tried, each(0..most_changes))
  Fs.failing_changes = [failing]
  add_new_pages(() => {}) catch _ {
    expect files() == old_files and not io.exists("out/{draft}")
    return
  }

  expect Fs.changes_tried - start < most_changes
  Fs.failing_changes = []
  Disk.restart(0)
  expect files() == new_files
}

test "after a power cut each page is old or whole, and another run finishes the job" {
  make_old_folder()
  Disk.power_loss_after = each(0..most_changes)
  add_new_pages(() => {}) catch _ {}
  Disk.restart(each(0..5))
  expect files().all(file => old_files.has(file) or new_files.has(file))
  expect old_files.all(((name, _)) => io.exists("out/{name}"))

  add_new_pages(() => {})
  expect files() == new_files and not io.exists("out/{draft}")
}

test "no page changes until all are staged, or if the draft is then lost" {
  make_old_folder()
  expect add_new_pages(() => {
    expect files() == old_files
    io.remove_tree("out/{draft}")
  }) fails io.Error { reason: :missing, .. }

  expect files() == old_files
}

test "a folder that takes a page's name meanwhile is left alone, and a link is put back" {
  make_old_folder()
  file_details.make_symlink("nowhere", "out/002.png")
  expect add_new_pages(() => {
    io.remove("out/003.png")
    io.make_folders("out/003.png")
  }) fails io.Error { reason: :is_folder, .. }

  expect io.read_text("out/001.png") == "old 1" and io.stat("out/003.png")?.kind == :folder
  expect file_details.link_target("out/002.png") == "nowhere".bytes
}

test "a file with the draft's name isn't ours to remove" {
  make_old_folder()
  io.save("out/{draft}", "other")
  expect add_new_pages(() => {}) fails io.Error { reason: :exists, .. }
  expect io.read_text("out/{draft}") == "other"
}
