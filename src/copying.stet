// Copies the entries of a listing, or one file ahead of the pause. To keep a pause short, the
// metadata is a second step, and nothing here waits for a sync.
import file_details
import io
import system
import unix
import ./listing { Entry, FileId }

const chunk_bytes = 1 << 20

pub data OutOfTime {}

// Sockets, pipes and devices hold no data, and are left out.
fn is_copied(entry: Entry) -> Bool { entry.kind is :file | :folder | :link }

// Fills the empty folder `target`. The copies are private to this user until `copy_metadata`.
pub fn copy_contents(
  source: io.Folder,
  target: io.Folder,
  entries: [Entry],
  deadline: MonotonicTime,
) {
  var first_names = Map<FileId, Text>()
  for entry in entries {
    if Clock.monotonic() >= deadline { fail OutOfTime {} }
    if entry.name.is_empty() or not is_copied(entry) { continue }

    if entry.kind is :folder {
      target.make_folders(entry.name, mode: 0o700, durable: false)
    } else if first_names.get(entry.id) is some(first) {
      file_details.make_hard_link_in(target, first, entry.name)
    } else if entry.kind is :link {
      copy_link(source, target, entry.name)
      first_names[entry.id] = entry.name
    } else {
      copy_file(source.open(entry.name), entry.size, target, entry.name, deadline)
      first_names[entry.id] = entry.name
    }
  }
}

// The link is kept as it's written, wherever it leads. Copying never follows one.
fn copy_link(source: io.Folder, target: io.Folder, path: Str) {
  leads_to = file_details.link_target_in(source, path)
  target.with_parent(path, (parent, name) => {
    made = FileControl.any_link_in(leads_to, parent.handle, system.raw_name_bytes(name))
    if made is :failed(reason) { fail reason }
  })
}

// Copies the first `size` bytes to a new file.
pub fn copy_file(
  original: io.File,
  size: Int,
  target: io.Folder,
  name: Str,
  deadline: MonotonicTime,
) {
  duplicate = target.create_new(name, none, mode: 0o600)
  var at = 0
  while at < size {
    if Clock.monotonic() >= deadline { fail OutOfTime {} }
    at += copy_chunk(original, duplicate, at, min(chunk_bytes, size - at))
  }

  duplicate.close()
}

// Returns how many bytes it copied. The kernel does that where it can, sharing blocks on some
// disks.
fn copy_chunk(original: io.File, duplicate: io.File, at: Int, size: Int) -> Int {
  match Disk.copy_range(original.handle, at, duplicate.handle, at, size) {
    :ok(0) | :failed(:cross_device | :invalid | :unsupported) => {
      duplicate.write_at(at, original.read_exact(at, size) else fail original.error(:changed))
      size
    }
    :ok(copied) => copied
    :failed(reason) => fail duplicate.error(reason)
    :timed_out | :canceled => fail OutOfTime {}
    :malformed => fail duplicate.error(:other)
  }
}

// Gives the copies the owners, modes and times in the listing.
pub fn copy_metadata(target: io.Folder, entries: [Entry]) {
  for entry in reverse entries {
    if not is_copied(entry) { continue }
    has_owner = set_owner(target, entry.name, entry.user, entry.group)
    if not has_owner { _ = set_owner(target, entry.name, none, entry.group) }

    mode = mode_of_copy(entry, has_owner)
    file_details.set_metadata(target, entry.name, mode: mode, modified: entry.modified)
  }
}

// Returns false if this user isn't allowed to.
fn set_owner(target: io.Folder, name: Str, user: Int?, group: Int) -> Bool {
  file_details.set_metadata(target, name, user: user, group: group) catch e {
    if e.reason is :denied { return false } else { fail e }
  }

  true
}

fn mode_of_copy(entry: Entry, has_owner: Bool) -> Int? {
  if entry.kind is :link { return none }

  // A set-id program mustn't come to run as whoever made the backup.
  mode = if has_owner { entry.mode } else { entry.mode & 0o1777 }

  // The next backup has to be able to remove this one's folders.
  if entry.kind is :folder { mode | 0o700 } else { mode }
}
