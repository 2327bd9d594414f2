// A file's bytes, which are fetched from it as they're wanted, unless it had to be read whole.
import io
import ./flaw { Flaw }
import ./scan { Disturbed }

pub type Contents { pub readonly size: Size, source: Source }

// `stat` is from before anything was read.
type Source = in_memory(List<u8>) | in_file(file: io.File, stat: io.Stat)

pub fn Contents.of(take bytes: List<u8>) -> Contents {
  Contents { size: bytes.size, source: :in_memory(bytes) }
}

// Returns none unless it's an ordinary file that can be opened.
pub fn Contents.open(path: Path) -> Contents? {
  {
    // Opening a pipe only to look at it would lose what's written to it.
    if io.stat(path)?.kind != :file { return none }

    file = io.open(path)
    stat = file.stat()
    Contents { size: try Size.of(stat.size), source: :in_file(file, stat) }
  } catch _ {
    none
  }
}

pub fn Contents.check_has(self, at: Size, count: Size) {
  claim succeeds == (at + count <= @size)

  if at + count > @size { fail Flaw.cut_short }
}

pub fn Contents.read(self, at: Size, count: Size) -> List<u8> {
  claim never panics
  claim if succeeds { result.size == count and at + count <= @size }

  @check_has(at, count)
  match @source {
    :in_memory(bytes) => copy (bytes.slice(at, at + count) else fail Flaw.cut_short)
    :in_file(file, _) => (file.read_exact(at, count) catch _ { none }) else fail Disturbed {}
  }
}

// Fails if what was read might not all be of one version of the file.
pub fn Contents.confirm_unchanged(self) {
  :in_file(file, stat) = @source else return
  if (file.stat() catch _ { fail Disturbed {} }) != stat { fail Disturbed {} }
}
