import system { FakeDisk }

with Fs, Disk, FileInfo, FileControl = FakeDisk.new()

// Replaces an old file, and takes long enough over it for syncs to run meanwhile.
fn save_slowly(between_writes: fn()) {
  io.save("page", "old")
  draft = Draft.beside("page") else panic("there's no draft")
  draft.save(() => {
    draft.write_at(3, " page")
    between_writes()
    _ = tasks.sleep(5 * sync_pause)
    draft.write_at(0, "new")
  })
}

fn has_only_the_old_file() -> Bool {
  io.read_text("page") == "old" and io.list_names(".") == ["page"]
}

test "a draft that's written in any order outlasts a power cut" {
  save_slowly(() => {})
  expect Disk.sync_yielding called
  Disk.restart(each(0..10))
  expect io.read_text("page") == "new page"
}

test "a disk that fails one sync in the background fails the save" {
  expect save_slowly(() => { Fs.failing_syncs = 1 }) fails io.Error { .. }
  expect has_only_the_old_file()
}

test "a save fails with a background sync's reason, even if every later call would succeed" {
  expect save_slowly(() => Disk.sync_yielding.answer_next(:failed(:full))) fails io.Error {
    reason: :full,
    ..,
  }

  expect has_only_the_old_file()
}

test "a write that fails leaves the old file" {
  expect save_slowly(() => Disk.write_at.answer_next(:failed(:full))) fails io.Error { .. }
  expect has_only_the_old_file()
}
