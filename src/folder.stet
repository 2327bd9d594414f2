// Saves each page as a file of its own, in a folder that gets them all or is left as it was.
import error
import file_trees { TreeWriter }
import io
import system { TreeOptions }

pub type Ending = png | tif

pub fn file_name(number: Int, ending: Ending) -> Text { "{number.zero_pad(3)}.{ending.name}" }

// Makes a folder that appears whole, in one step.
pub fn create<E>(out: Path, fill: fn(edit TreeWriter) fails E | io.Error) {
  options = TreeOptions {
    max_total_bytes: Size.largest(),
    max_entries: Size.largest(),
    mode: 0o666,
  }

  file_trees.save_tree_with(out, options, (edit tree) => fill(edit tree)) catch error.Error(e) {
    fail io.error(out, reason_for(e))
  }
}

pub fn add_to_new<E>(
  edit tree: TreeWriter,
  name: Str,
  fill: fn(fn([u8]) fails io.Error) fails E | io.Error,
) {
  tree.add_file(name, add => {
    fill(bytes => add(bytes) catch e { fail io.Error { path: name, reason: reason_for(e) } })
  }) catch error.Error(e) {
    fail io.Error { path: name, reason: reason_for(e) }
  }
}

fn reason_for(failure: error.Error) -> system.FsError { system.fs_error_of(failure) else :other }
