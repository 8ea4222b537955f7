// Gives the files that /proc tells of their names in the data. They're matched by device and inode,
// so it doesn't matter by what path they were opened.
import io
import unix
import ./listing { Entry, Excluded, FileId, Patterns }
import ./mounts { Mount }
import ./processes { read_proc }
import ./procfs
import ./quiet { blame_save }
import ./removed

// A write lock that's held by the descriptor `number`.
pub data Lock { number: Int, id: FileId, mount: Mount, listed_name: Text? }

// The files of one listing, by what /proc calls them.
pub type DataFiles {
  folder: read io.Folder,
  location: Str,             // the folder's real path
  names: Map<FileId, Text>,  // of the listed files, by the last that each has
  inodes: Set<Int>,
  devices: Set<Int>,
  excluded: [Excluded],       // the names that the listing left out
  exclusions: read Patterns,  // the patterns that left them out
  own_mounts: Map<Int, Mount>,
  // On Btrfs, a listing gives the device of the subvolume, and /proc that of the file system.
  listed_device: Int,
  mount_device: Int?,
}

pub fn DataFiles.new(
  folder: io.Folder,
  location: Str,
  entries: [Entry],
  excluded: [Excluded],
  exclusions: Patterns,
) -> DataFiles {
  from folder, location, excluded, exclusions

  own_mounts = read_mounts("/proc/{Process.pid()}")
  mount_device = match FileInfo.id_of(folder.handle) {
    :ok(identity) => own_mounts.get(identity.mount)?.device
    :unsupported => none
    :failed(reason) => fail folder.error("", reason)
  }

  DataFiles {
    folder,
    location,
    names: Map.of(entries, entry => (entry.id, entry.name)),
    inodes: Set.of(entries.map(entry => entry.id.inode)),
    devices: Set.of(entries.map(entry => entry.id.device)),
    excluded,
    exclusions,
    own_mounts,
    listed_device: entries[0].id.device,
    mount_device,
  }
}

fn read_mounts(process_folder: Path) -> Map<Int, Mount> {
  read_proc("{process_folder}/mountinfo", procfs.parse_mountinfo) else Map()
}

// Returns the other id that the listing may have for what /proc calls `id`.
fn DataFiles.alias_of(self, id: FileId) -> FileId {
  if id.device == @mount_device { FileId { ..id, device: @listed_device } } else { id }
}

// The file may have been removed since the listing, and its inode given to an unrelated one.
fn DataFiles.is_still_at(self, id: FileId, name: Str) -> Bool {
  present = @folder.stat(name) catch e { blame_save(e) }
  present?.inode == id.inode
}

// A quick test, which rules out most files before their mounts are read.
pub fn DataFiles.may_list(self, inode: Int) -> Bool { @inodes.has(inode) }

// Returns the id that the listing had for the file, even if it has moved since.
pub fn DataFiles.as_listed(self, id: FileId) -> FileId? {
  [id, @alias_of(id)].first_where(listed => @names.has(listed))
}

// Returns its name in the listing, if it still has that name.
pub fn DataFiles.listed_name_of(self, id: FileId) -> Text? {
  name = try @names.get(try @as_listed(id))
  if @is_still_at(id, name) { name } else { none }
}

fn DataFiles.excluded_name_of(self, id: FileId) -> Text? {
  alias = @alias_of(id)
  name = (try @excluded.last_where(file => file.id == id or file.id == alias)).name
  if @is_still_at(id, name) { name } else { none }
}

// Returns the name that each locked file goes by, which is the first of these that it has:
// - its name in the listing
// - a name that the listing left out
// - its name in `earlier`, which it keeps if it's moved away under its lock
// - the name that it had in the data, before it was replaced or removed
// A file that has none of them is nothing to do with the data, and is left out.
pub fn DataFiles.name_locks(
  self,
  locks: [Lock],
  thread_folder: Path,
  earlier: Map<FileId, Text>,
) -> Map<FileId, Text> {
  var names = Map<FileId, Text>(), unnamed = List<Lock>()
  for lock in locks {
    known = lock.listed_name else @excluded_name_of(lock.id) else earlier.get(lock.id)
    if known is some(name) {
      names[lock.id] = name
    } else if @devices.has(@alias_of(lock.id).device) or @devices.has(lock.id.device) {
      // A file on any other disk isn't looked up, since that may never answer.
      unnamed.push(lock)
    }
  }

  paths = removed.old_paths(thread_folder, unnamed.map(lock => lock.number))
  for lock in unnamed {
    path = paths.get(lock.number) else continue
    names[lock.id] = @old_name_of(lock, path, thread_folder) else continue
  }

  names
}

// Returns the name in the data of a removed file that had `path`. As in a listing, an excluded
// folder and all that's in it have none.
fn DataFiles.old_name_of(self, lock: Lock, path: Str, thread_folder: Path) -> Text? {
  for own_path in mounts.own_paths(path, lock.mount, @own_mounts.values()) {
    name = mounts.below(@location, own_path) else continue
    if listing.folders_above(name).any(folder => @is_excluded(folder)) { continue }
    if @is_excluded(name) and removed.is_folder(thread_folder, lock.number) { continue }
    return "{name}"
  }

  none
}

// No pattern excludes the data folder itself.
fn DataFiles.is_excluded(self, name: Str) -> Bool {
  not name.is_empty() and @exclusions.matches(name)
}

// A process in a container has mounts of its own. A pipe or a socket is on none that's listed.
pub fn DataFiles.mount_of(self, descriptor: procfs.Descriptor, thread_folder: Path) -> Mount? {
  if @own_mounts.get(descriptor.mount) is some(mount) { return mount }
  read_mounts(thread_folder).get(descriptor.mount)
}
