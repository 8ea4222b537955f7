// What's in the data folder at one time, in enough detail that a save makes two listings differ.
import file_details
import glob
import io
import system { FileKind, FileTime }
import unix

// A pattern with a slash is matched against the path below the data folder, and any other against
// the last name in that path.
pub data Patterns { wildcards: List<Text> = [] }

pub fn Patterns.matches(self, path: Str) -> Bool {
  name = path.cut_last('/').1 else path
  @wildcards.any(wildcard => {
    if wildcard.contains("/") {
      matches_each_name(wildcard, path)
    } else {
      glob.matches_wildcard(wildcard, name)
    }
  })
}

// Whether the path matches, or a folder that it's in does.
pub fn Patterns.covers(self, path: Str) -> Bool {
  @matches(path) or folders_above(path).any(folder => @matches(folder))
}

// For a/b/c, these are a/b, a and the data folder itself.
pub fn folders_above(path: Str) -> List<Text> {
  var folders = List<Text>(), rest = path
  while rest.cut_last('/') is (parent, some(_)) {
    folders.push(parent)
    rest = parent
  }

  folders + [""]
}

// As in a shell, `*` and `?` never match a slash.
fn matches_each_name(wildcard: Str, path: Str) -> Bool {
  (parts, names) = (wildcard.split('/').list(), path.split('/').list())
  if parts.size != names.size { return false }
  for at, name in names {
    if not glob.matches_wildcard(parts[at], name) { return false }
  }

  true
}

pub data FileId { device: Int, inode: Int }

pub data Entry {
  name: Text,  // the path below the data folder, which is itself ""
  id: FileId,
  kind: FileKind,
  size: Int,
  mode: Int,
  user: Int,
  group: Int,
  modified: FileTime,
  changed: FileTime,  // Unlike `modified`, a program can't put this back.
}

pub fn Entry.of(name: Str, metadata: unix.Metadata) -> Entry {
  unix.Metadata { device, inode, kind, size, mode, user, group, modified, changed, .. } = metadata
  Entry { name, id: FileId { device, inode }, kind, size, mode, user, group, modified, changed }
}

pub fn has_file(entries: [Entry]) -> Bool {
  claim result == any entry in entries { entry.kind == :file }

  entries.any(entry => entry.kind is :file)
}

pub data Tally { files: Size, bytes: Int }

// Adds up the regular files. One with several names counts once.
pub fn tally(entries: [Entry]) -> Tally {
  sizes = Map.of(entries.filter(entry => entry.kind is :file), file => (file.id, file.size))
  Tally { files: sizes.size, bytes: sizes.values().sum() }
}

// A tie goes to the first path, in the order of the bytes that it has on the disk.
pub fn largest_file(entries: [Entry]) -> Entry? {
  files = entries.filter(entry => entry.kind is :file)
  files.min_by(file => (-file.size, system.raw_name_bytes(file.name)))
}

// A name that's left out of the copy, but may still be a sign of a save. Writing to the file
// changes nothing here. A folder has no id, since no lock on it or in it counts.
pub data Excluded { name: Text, id: FileId? }

pub data Listing { entries: List<Entry> = [], excluded: List<Excluded> = [] }

// Lists the folder and all below it, with each folder before what it holds. No link is followed,
// and no excluded folder is entered.
pub fn list(folder: io.Folder, exclusions: Patterns) -> Listing {
  var listed = Listing { entries: [Entry.of("", file_details.metadata_of(folder))] }
  var next = 0
  while next < listed.entries.size {
    if listed.entries[next].kind is :folder {
      // A running application may have removed it since. That shows in its parent's times.
      children = list_children(folder, listed.entries[next].name, exclusions) catch e {
        if e.reason is :missing | :not_folder | :link { Listing {} } else { fail e }
      }

      listed.entries.append(take children.entries)
      listed.excluded.append(take children.excluded)
    }

    next += 1
  }

  listed
}

fn path_of(parent: Str, name: Str) -> Text {
  if parent.is_empty() { "{name}" } else { "{parent}/{name}" }
}

fn list_children(top: io.Folder, parent: Str, exclusions: Patterns) -> Listing {
  var entries = List<Entry>(), left_out = List<Text>()
  for name in top.list_names(parent) {
    path = path_of(parent, name)
    if exclusions.matches(path) {
      left_out.push(path)
    } else if file_details.metadata_in(top, path) is some(metadata) {
      entries.push(Entry.of(path, metadata))
    }
  }

  if left_out.is_empty() { return Listing { entries } }

  // An excluded folder may be a mount that refuses or never answers, so it isn't even looked up.
  folders = folders_in(top, parent)
  Listing {
    entries,
    excluded: left_out.map(name => {
      Excluded { name, id: if folders.has(name) { none } else { file_id(top, name) } }
    }),
  }
}

// Returns the paths that the parent itself says are folders. Some file systems don't say.
fn folders_in(top: io.Folder, parent: Str) -> Set<Text> {
  answer = if parent.is_empty() {
    FileInfo.read_folder(top.handle)
  } else {
    FileInfo.read_folder(top.subfolder(parent).handle)
  }

  match answer {
    :ok(children) => Set.of(
      children.filter(child => child.kind is :folder).map(child => path_of(parent, child.text()))
    )
    :failed(reason) => fail top.error(parent, reason)
  }
}

fn file_id(top: io.Folder, path: Str) -> FileId? {
  unix.Metadata { device, inode, kind, .. } = try file_details.metadata_in(top, path)
  if kind is :folder { none } else { FileId { device, inode } }
}
