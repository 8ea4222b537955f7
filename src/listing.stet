// What's in the data folder at one time, in enough detail that a save makes two listings differ.
import file_details
import glob
import io
import system { FileKind, FileTime }
import unix

// A pattern with a slash is matched against the path below the data folder, and any other against
// the last name in that path.
pub data Patterns { wildcards: List<Text> = [] }

pub fn Patterns.matches(self, path: Str) -> Bool {
  name = path.cut_last('/').1 else path
  @wildcards.any(wildcard => {
    if wildcard.contains("/") {
      matches_each_name(wildcard, path)
    } else {
      glob.matches_wildcard(wildcard, name)
    }
  })
}

// As in a shell, `*` and `?` never match a slash.
fn matches_each_name(wildcard: Str, path: Str) -> Bool {
  (parts, names) = (wildcard.split('/').list(), path.split('/').list())
  if parts.size != names.size { return false }
  for at, name in names {
    if not glob.matches_wildcard(parts[at], name) { return false }
  }

  true
}

pub data FileId { device: Int, inode: Int }

pub data Entry {
  name: Text,  // the path below the data folder, which is itself ""
  id: FileId,
  kind: FileKind,
  size: Int,
  mode: Int,
  user: Int,
  group: Int,
  modified: FileTime,
  changed: FileTime,  // Unlike `modified`, a program can't put this back.
}

fn Entry.of(name: Str, metadata: unix.Metadata) -> Entry {
  unix.Metadata { device, inode, kind, size, mode, user, group, modified, changed, .. } = metadata
  Entry { name, id: FileId { device, inode }, kind, size, mode, user, group, modified, changed }
}

pub fn has_file(entries: [Entry]) -> Bool {
  claim result == any entry in entries { entry.kind == :file }

  entries.any(entry => entry.kind is :file)
}

// Lists the folder and all below it, with each folder before what it holds. No link is followed.
pub fn list(folder: io.Folder, excluded: Patterns) -> List<Entry> {
  var entries: List<Entry> = [Entry.of("", file_details.metadata_of(folder))]
  var next = 0
  while next < entries.size {
    if entries[next].kind is :folder {
      // A running application may have removed it since. That shows in its parent's times.
      children = list_children(folder, entries[next].name, excluded) catch e {
        if e.reason is :missing | :not_folder | :link { [] } else { fail e }
      }

      entries.append(children)
    }

    next += 1
  }

  entries
}

fn list_children(top: io.Folder, parent: Str, excluded: Patterns) -> List<Entry> {
  top.list_names(parent).filter_map(name => {
    path = if parent.is_empty() { "{name}" } else { "{parent}/{name}" }
    if excluded.matches(path) { return none }
    Entry.of(path, try file_details.metadata_in(top, path))
  })
}
