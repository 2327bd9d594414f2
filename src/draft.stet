// Saves a file as `io.save` does, but from several cores, in any order and with second thoughts.
//
// The disk takes about as long as all the computing, so it's kept busy meanwhile.
import io
import system { Disk, OpenFile }
import tasks

// A hidden file beside the one that it will replace. Its folder has to stay open as long as it
// does.
pub type Draft { path: Path, folder: OpenFile, file: OpenFile }

// Returns none for a link or a device, or if anything goes wrong. `io.save_with` knows what to do
// about those.
pub fn Draft.beside(path: Path) -> Draft? {
  (name, text) = (try path.name(), path.display())
  is_device = text.starts_with("/dev/") and not text.starts_with("/dev/shm/")
  if is_device or text.ends_with("/") { return none }

  existing = io.stat_no_follow(path) catch _ { return none }
  if existing is some(stat) and stat.kind is not :file { return none }

  :ok(folder) = Disk.open_to_change(:path(path)) else return none
  :ok(file) = Disk.draft(folder, name.bytes, :writable, none) else return none
  Draft { path, folder, file }
}

// Writing is quicker once the space has been set aside. If it can't be, the writes will say why.
pub fn Draft.reserve(self, size: Size) { _ = Disk.reserve(@file, 0, size) }

pub fn Draft.write_at(self, at: Size, bytes: [u8]) {
  claim before Disk.write_at(_, to, data) { to == at and data == bytes }
  claim if succeeds { Disk.write_at returned :done }

  @file.write_at(at, bytes) catch reason { fail io.error(@path, reason) }
  _ = tasks.yield_now()  // This lets the next sync start.
}

// Puts the draft in its place once `fill` has written it. If either fails, the old file stays.
pub fn Draft.save<R: Owned, E>(self, fill: fn() -> R fails E) -> R {
  // The old file is replaced only once `fill` has ended, and no sync has failed meanwhile.
  claim before Draft.publish(_) { Draft.fill_while_syncing returned _ }
  claim if succeeds { Draft.publish returned _ }

  {
    filled = @fill_while_syncing(fill)
    @publish()
    filled
  } catch e {
    _ = Disk.unlink(@file)
    fail e
  }
}

fn Draft.publish(self) {
  // Its bytes are durable before it takes the name, and the name is durable before it returns.
  claim before Disk.publish(_, _, _) { OpenFile.sync returned _ }
  claim before io.sync_parent(_) { Disk.publish returned :done }
  claim if succeeds { io.sync_parent returned _ }

  @file.sync() catch reason { fail io.error(@path, reason) }
  match Disk.publish(@file, false, false) {
    :done => {}
    :failed(reason) => fail io.error(@path, reason)
    else => fail io.error(@path, :other)
  }

  io.sync_parent(@path)
}

fn Draft.fill_while_syncing<R: Owned, E>(self, fill: fn() -> R fails E) -> R {
  claim if succeeds { Draft.keep_syncing returned _ }

  (filled, _) = tasks.all(
    () => {
      filled = fill()
      tasks.cancel_siblings()
      filled
    },
    () => @keep_syncing(),
  )

  filled
}

// A sync that's quicker than this had little to do, so the next one can wait for as long.
const sync_pause = 3ms

// Returns once it's canceled. A sync that fails may have lost what it was to save.
fn Draft.keep_syncing(self) {
  claim if succeeds {
    every Disk.sync_yielding(_, _) returned outcome { outcome is :done }
  }

  var pause = sync_pause
  while tasks.sleep(pause) is :woke {
    start = Clock.monotonic()
    match tasks.uncanceled(forever, () => Disk.sync_yielding(@file, false)) {
      :done => {}
      :failed(reason) => fail io.error(@path, reason)
      else => fail io.error(@path, :other)
    }

    pause = if Clock.monotonic() - start < sync_pause { sync_pause } else { 0s }
  }
}
