// The folder that backups go to. A copy is built under another name, and takes the place of the
// previous backup once it's on the disk. That's one step, if the disk can swap two names.
import file_details
import file_trees
import io
import ./listing { Patterns }

pub const current = "current"
const draft = "unfinished"
const early = "copied-ahead"

// On a disk that can't swap two names, such as NFS, the old backup has this name for a moment.
const set_aside = "current.being-replaced"

// This file has the data folder's path. It shows that the names above are this tool's to replace.
const marker = "backup-of"

// All else in the folder is the user's. This spells out README.md's list again, so that taking
// another name above breaks the proof.
spec fn is_reserved(name: Str) -> Bool {
  name is "current" | "current.being-replaced" | "unfinished" | "copied-ahead" | "backup-of"
}

pub type Error = not_empty | other_data(Text) | in_use

pub Error is Shown {
  fn text(self) -> LogLine {
    match self {
      :not_empty => "the backup folder isn't empty, and wasn't made by this tool"
      :other_data(path) => "the backup folder is for other data, at {path}"
      :in_use => "another run is using the backup folder"
    }
  }
}

pub type Destination { folder: io.Folder, lock: io.Lock, pub readonly data_path: Text }

// Opens or creates the folder for this run alone, and clears up after a run that was killed.
pub fn Destination.open(path: Path, data_path: Str) -> Destination {
  // It only removes or moves things by `tidy`, and the only file that it writes is the marker.
  claim never uses files except [
    files.read,
    io.Folder.open_or_create,
    io.Folder.lock,
    io.Folder.save,
    file_details.set_metadata,
    Destination.tidy,
  ]
  claim before io.Folder.save(_, name, _, _, _) {
    name == marker and is_reserved(name) and io.Folder.exists(_, marker) returned false
  }

  folder = io.Folder.open_or_create(path)
  lock = folder.lock(0s) catch io.Error { reason: :busy, .. } { fail Error.in_use }
  if folder.exists(marker) {
    marked = folder.read_text(marker)
    if marked != "{data_path}\n" { fail Error.other_data(marked.trim_suffix("\n")) }
  } else {
    if not folder.list_names().all(name => file_trees.is_unfinished(name)) { fail Error.not_empty }

    // The data may owe its privacy to a folder above it or to an ACL, which aren't copied.
    file_details.set_metadata(folder, mode: 0o700)
    folder.save(marker, "{data_path}\n")
  }

  destination = Destination { folder, lock, data_path }
  destination.tidy()
  destination
}

// Leaves the latest whole backup as `current`, and removes all of this tool's other copies.
pub fn Destination.tidy(self) {
  claim never uses files except [Destination.restore_and_clear, io.Folder.remove_tree]
  claim before io.Folder.remove_tree(_, name, _) {
    (name == draft or name == set_aside or name == early) and io.Folder.sync returned _
  }

  claim before io.Folder.remove_tree(_, name, _) { is_reserved(name) }

  @restore_and_clear()
  @folder.remove_tree(early)
}

// Puts back a backup that was set aside and never replaced. Then it removes the draft, and any
// backup that was replaced.
fn Destination.restore_and_clear(self) {
  // The backup is never removed or moved away, and nothing is removed until the names are synced.
  claim never uses files except [
    files.read,
    io.Folder.rename,
    io.Folder.sync,
    io.Folder.remove_tree,
  ]
  claim before io.Folder.remove_tree(_, name, _) {
    (name == draft or name == set_aside) and io.Folder.sync returned _
  }

  claim before io.Folder.rename(_, name, _, _) {
    name == set_aside and io.Folder.exists(_, current) returned false
  }

  claim before io.Folder.rename(_, from, to, _) { is_reserved(from) and is_reserved(to) }

  if not @folder.exists(current) and @folder.exists(set_aside) {
    @folder.rename(set_aside, current)
  }

  // A swap has to be on the disk first, or a power cut could bring back the backup that's removed.
  @folder.sync()
  @folder.remove_tree(set_aside)
  @folder.remove_tree(draft)
}

// `location` is the real path that DATA leads to now.
pub fn Destination.refuse_other_data(self, location: Str) {
  if location != @data_path { fail Error.other_data(@data_path) }
}

// Whether there's a backup, with a regular file at any depth.
pub fn Destination.has_file(self) -> Bool {
  @folder.exists(current)
    and listing.has_file(listing.list(@folder.subfolder(current), Patterns {}).entries)
}

// Returns an empty folder to copy into.
pub fn Destination.new_draft(self) -> io.Folder {
  // The folder is never the backup, and nothing is removed or moved but by `restore_and_clear`.
  claim never uses files except [
    files.read,
    io.Folder.make_folders,
    io.Folder.subfolder,
    Destination.restore_and_clear,
  ]
  claim before io.Folder.make_folders(_, name, _, _) {
    name == draft and is_reserved(name) and Destination.restore_and_clear returned _
  }

  claim if succeeds {
    any io.Folder.subfolder(_, name) returned opened { name == draft and identical(opened, result) }
  }

  @restore_and_clear()
  @folder.make_folders(draft, mode: 0o700)
  @folder.subfolder(draft)
}

// Returns the folder for early copies, which outlasts a draft but not `tidy`.
pub fn Destination.early_folder(self) -> io.Folder {
  // It's never the backup.
  claim never uses files except [files.read, io.Folder.make_folders, io.Folder.subfolder]
  claim before io.Folder.make_folders(_, name, _, _) { name == early and is_reserved(name) }
  claim if succeeds {
    any io.Folder.subfolder(_, name) returned opened { name == early and identical(opened, result) }
  }

  @folder.make_folders(early, mode: 0o700, durable: false)
  @folder.subfolder(early)
}

// Makes the draft the backup. The one that it replaces stays until `tidy`.
pub fn Destination.keep_draft(self) {
  // The draft is on the disk before the old backup makes way for it, and nothing is removed.
  claim never uses files except [files.read, io.Folder.sync_tree, io.Folder.swap, io.Folder.rename]
  claim before io.Folder.swap(_, _, _, _) { io.Folder.sync_tree(_, draft) returned _ }
  claim before io.Folder.rename(_, _, _, _) { io.Folder.sync_tree(_, draft) returned _ }
  claim before io.Folder.swap(_, from, to, _) { is_reserved(from) and is_reserved(to) }
  claim before io.Folder.rename(_, from, to, _) { is_reserved(from) and is_reserved(to) }

  @folder.sync_tree(draft)
  if @folder.exists(current) {
    if @folder.swap(draft, current) { return }
    @folder.rename(current, set_aside)
  }

  @folder.rename(draft, current)
}
