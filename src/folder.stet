// A folder of pages, which gets all the new ones or is left as it was.
import error
import file_details
import file_trees { TreeWriter }
import io { Folder }
import system { TreeOptions }

pub type Ending = png | tif

pub fn file_name(number: Int, ending: Ending) -> Text { "{number.zero_pad(3)}.{ending.name}" }

// Fails if something else has the name.
pub fn exists(out: Path) -> Bool {
  stat = io.stat(out) else return false
  if stat.kind is not :folder { fail io.error(out, :not_folder) }
  true
}

// Makes a folder that appears whole, in one step.
pub fn create<E>(out: Path, fill: fn(edit TreeWriter) fails E | io.Error) {
  options = TreeOptions {
    max_total_bytes: Size.largest(),
    max_entries: Size.largest(),
    mode: 0o666,
  }

  file_trees.save_tree_with(out, options, (edit tree) => fill(edit tree)) catch error.Error(e) {
    fail io.error(out, reason_for(e))
  }
}

pub fn add_to_new<E>(
  edit tree: TreeWriter,
  name: Str,
  fill: fn(fn([u8]) fails io.Error) fails E | io.Error,
) {
  tree.add_file(name, add => {
    fill(bytes => add(bytes) catch e { fail io.Error { path: name, reason: reason_for(e) } })
  }) catch error.Error(e) {
    fail io.Error { path: name, reason: reason_for(e) }
  }
}

fn reason_for(failure: error.Error) -> system.FsError { system.fs_error_of(failure) else :other }

// In an existing folder, the new pages wait in here. So do the old ones, in case they have to go
// back.
const draft = ".undot-draft"

fn new_version(name: Str) -> Text { "{draft}/new/{name}" }

fn old_version(name: Str) -> Text { "{draft}/old/{name}" }

spec fn is_move_of(name: Str, from: Str, to: Str) -> Bool {
  (to == name and (from == new_version(name) or from == old_version(name)))
    or (from == name and to == old_version(name))
}

// Gives an existing folder the pages from 1 to `count`, once `fill` has staged them all.
pub fn update<E>(out: Path, ending: Ending, count: Int, fill: fn(Folder) fails E | io.Error) {
  // Outside the draft, nothing is moved, replaced or removed but under a page's name.
  claim before Folder.rename(_, from, to, _, into) {
    into is none and any number in 1..=count { is_move_of(file_name(number, ending), from, to) }
  }

  claim before Folder.remove(_, name, _) {
    any number in 1..=count { name == file_name(number, ending) }
  }

  claim before Folder.remove_tree(_, name, _) { name == draft }

  folder = Folder.open_to_edit(out)
  _lock = folder.lock()
  io.sync_parent(out)  // The run that made the folder may not have got this far.
  if folder.stat(draft)?.kind == :folder { folder.remove_tree(draft) }  // A run was interrupted.
  if folder.exists(draft) { fail folder.error(draft, :exists) }

  {
    folder.make_folders("{draft}/new", durable: false)
    folder.make_folders("{draft}/old", durable: false)
    fill(folder)
  } catch e {
    discard_draft(folder)
    fail e
  }

  var placed = 0
  {
    for number in 1..=count {
      put_in_place(folder, file_name(number, ending))
      placed = number
    }

    folder.sync()
  } catch e {
    // If this fails too, the draft stays, with the old pages in it.
    for number in 1..=count {
      put_back(folder, file_name(number, ending), number <= placed)
    }

    folder.sync() catch _ {}  // The first failure is the one to report.
    discard_draft(folder)
    fail e
  }

  discard_draft(folder)
}

pub fn stage<E>(folder: Folder, name: Str, fill: fn(fn([u8]) fails io.Error) fails E | io.Error) {
  // A link has no permissions to pass on.
  if folder.stat(name)?.kind == :link { return folder.save_with(new_version(name), fill) }
  folder.stage_with(name, at: new_version(name), fill)
}

fn put_in_place(folder: Folder, name: Str) {
  if folder.stat(name) is some(stat) {
    if stat.kind is :folder { fail folder.error(name, :is_folder) }

    // With a hard link, the name is never missing. Not every disk has those.
    file_details.make_hard_link_in(folder, name, old_version(name)) catch _ {
      folder.rename(name, old_version(name), durable: false)
    }
  }

  folder.rename(new_version(name), name, durable: false)
}

// Undoes as much of `put_in_place` as was done.
fn put_back(folder: Folder, name: Str, is_placed: Bool) {
  if folder.exists(old_version(name)) {
    folder.rename(old_version(name), name, durable: false)
  } else if is_placed {
    folder.remove(name, durable: false)
  }
}

// A failure here harms no page, and the next run removes what's left.
fn discard_draft(folder: Folder) {
  folder.remove_tree(draft) catch _ {}
}

// Whether `update` would replace or remove the file at `path`. It replaces a link that has a page's
// name, and not what that leads to.
pub fn would_lose(path: Path, out: Path, ending: Ending, count: Int) -> Bool {
  // If `path` is a link, both it and its file have to stay.
  stats = [io.stat(path), io.stat_no_follow(path)]
  for number in 1..=count {
    page = io.stat_no_follow("{out}/{file_name(number, ending)}") else continue
    if stats.any(stat => stat is some(kept) and kept.is_same_file(page)) { return true }
  }

  io.exists("{out}/{draft}") and io.is_within(path, "{out}/{draft}")
}
