// A file's bytes, which are fetched from it as they're wanted, unless it had to be read whole.
import io
import ./flaw { Flaw }

pub type Contents { pub readonly size: Size, source: Source }
  claim if @source is :in_memory(bytes) { bytes.size == @size }

// `stat` is from before anything was read.
type Source = in_memory(List<u8>) | in_file(file: io.File, stat: io.Stat)

// The file couldn't be read any more, or isn't what it was when it was opened.
pub data Disturbed {}

// Whether all that has been fetched agrees with `file`.
pub spec fn Contents.is_read_from(self, file: [u8]) -> Bool {
  match @source {
    :in_memory(_) => true
    :in_file(opened, _) => io.holds(opened.name, file)
  }
}

pub spec fn Contents.bytes(self, file: [u8]) -> [u8] {
  match @source {
    :in_memory(bytes) => bytes
    :in_file(_, _) => file
  }
}

pub fn Contents.of(take bytes: List<u8>) -> Contents {
  Contents { size: bytes.size, source: :in_memory(bytes) }
}

// Returns none unless it's an ordinary file that can be opened.
pub fn Contents.open(path: Path) -> Contents? {
  {
    // Opening a pipe only to look at it would lose what's written to it.
    if io.stat(path)?.kind != :file { return none }

    file = io.open(path)
    stat = file.stat()
    Contents { size: try Size.of(stat.size), source: :in_file(file, stat) }
  } catch _ {
    none
  }
}

pub fn Contents.check_has(self, at: Size, count: Size) {
  claim succeeds == (at + count <= @size)

  if at + count > @size { fail Flaw.cut_short }
}

pub fn Contents.read(self, at: Size, count: Size) -> List<u8> {
  claim never panics
  claim if succeeds { result.size == count and at + count <= @size }

  @check_has(at, count)
  match @source {
    :in_memory(bytes) => copy (bytes.slice(at, at + count) else fail Flaw.cut_short)
    :in_file(file, _) => (file.read_exact(at, count) catch _ { none }) else fail Disturbed {}
  }
}

// Like `read`, but it adds the bytes to a list, and the caller has made sure that they're there.
pub fn Contents.append(self, at: Size, count: Size, edit out: List<u8>) {
  proved require at + count <= @size
  claim if succeeds {
    out.size == old out.size + count and (old out).is_prefix_of(out)
  }

  claim every file: List<u8> {
    if succeeds and @is_read_from(file) {
      every i in 0..count { out.get(old out.size + i) == @bytes(file).get(at + i) }
    }
  }

  match @source {
    :in_memory(bytes) => out.extend(bytes[at..][..count])
    :in_file(file, _) => {
      end = out.size
      out.grow_by(count, 0)
      got = file.read_at(at, edit out[end..]) catch _ { fail Disturbed {} }
      if got < count { fail Disturbed {} }
    }
  }
}

// Fails if what was read might not all be of one version of the file.
pub fn Contents.confirm_unchanged(self) {
  :in_file(file, stat) = @source else return
  if (file.stat() catch _ { fail Disturbed {} }) != stat { fail Disturbed {} }
}
