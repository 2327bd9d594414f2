// Saves a file as `io.save` does, but from several cores, in any order and with second thoughts.
//
// The disk takes about as long as all the computing, so it's kept busy meanwhile.
import io
import system { Disk, OpenFile }
import tasks

// A hidden file beside the one that it will replace. Its folder has to stay open as long as it
// does.
pub type Draft { path: Path, folder: OpenFile, file: OpenFile }

// Returns none for a link or a device, or if anything goes wrong. `io.save_with` knows what to do
// about those.
pub fn Draft.beside(path: Path) -> Draft? {
  (name, text) = (try path.name(), path.display())
  is_device = text.starts_with("/dev/") and not text.starts_with("/dev/shm/")
  if is_device or text.ends_with("/") { return none }

  existing = io.stat_no_follow(path) catch _ { return none }
  if existing is some(stat) and stat.kind is not :file { return none }

  :ok(folder) = Disk.open_to_change(:path(path)) else return none
  :ok(file) = Disk.draft(folder, name.bytes, :writable, none) else return none
  Draft { path, folder, file }
}

// Writing is quicker once the space has been set aside. If it can't be, the writes will say why.
pub fn Draft.reserve(self, size: Size) { _ = Disk.reserve(@file, 0, size) }

pub fn Draft.write_at(self, at: Size, bytes: [u8]) {
  @file.write_at(at, bytes) catch reason { fail io.error(@path, reason) }
  _ = tasks.yield_now()  // This lets the next sync start.
}

// Puts the draft in its place once `fill` has written it. If either fails, the old file stays.
pub fn Draft.save<R: Owned, E>(self, fill: fn() -> R fails E) -> R {
  {
    filled = tasks.cancel_when(fill, () => @keep_syncing())
    @file.sync() catch reason { fail io.error(@path, reason) }
    match Disk.publish(@file, false, false) {
      :done => {}
      :failed(reason) => fail io.error(@path, reason)
      else => fail io.error(@path, :other)
    }

    io.sync_parent(@path)
    filled
  } catch e {
    _ = Disk.unlink(@file)
    fail e
  }
}

// A sync that's quicker than this had little to do, so the next one can wait for as long.
const sync_pause = 3ms

// If one of these fails, so does every later write or sync.
fn Draft.keep_syncing(self) {
  var pause = sync_pause
  while tasks.sleep(pause) is :woke {
    start = Clock.monotonic()
    _ = tasks.uncanceled(forever, () => Disk.sync_yielding(@file, false))
    pause = if Clock.monotonic() - start < sync_pause { sync_pause } else { 0s }
  }
}
