// Finds the data files that a process holds in a way that lets it save: by a descriptor, a mapping
// or a lock. Files are matched by device and inode, so it doesn't matter by what path they were
// opened. A file that's excluded, or has been replaced or removed, is only held by a write lock.
import io
import unix
import ./listing { Entry, Excluded, FileId, Patterns }
import ./mounts { Mount }
import ./processes { ProcessId, list_numbers, read_proc }
import ./procfs
import ./quiet { Conditions, blame_save }
import ./removed

pub table Way | phrase: LogLine {
  open        | "open for writing"
  mapped      | "mapped for writing"
  locked      | "locked"
}

pub data Hold { pid: Int, file: Text, way: Way }

// The data files that any process has been seen to hold for writing. They're noted as /proc is
// read, so none is lost if the file has just moved, its holder exits or the look then fails.
pub data Sightings {
  open: Set<FileId> = Set(),
  mapped: Set<FileId> = Set(),
  // By pid, the files on which each process had a lock that counts, when it was last read.
  locked: Map<Int, Map<FileId, Text>> = Map(),
}

// A write lock, by the descriptor `number`, on a file that has no entry in the listing.
data UnlistedLock { number: Int, id: FileId, mount: Mount }

// The files of one listing, by what /proc calls them.
pub type DataFiles {
  folder: read io.Folder,
  location: Str,  // the folder's real path
  names: Map<FileId, Text>,
  inodes: Set<Int>,
  devices: Set<Int>,
  excluded: [Excluded],
  exclusions: read Patterns,
  own_mounts: Map<Int, Mount>,
  // On Btrfs, a listing gives the device of the subvolume, and /proc that of the file system.
  listed_device: Int,
  mount_device: Int?,
}

pub fn DataFiles.new(
  folder: io.Folder,
  location: Str,
  entries: [Entry],
  excluded: [Excluded],
  exclusions: Patterns,
) -> DataFiles {
  from folder, location, excluded, exclusions

  own_mounts = read_mounts("/proc/{Process.pid()}")
  mount_device = match FileInfo.id_of(folder.handle) {
    :ok(identity) => own_mounts.get(identity.mount)?.device
    :unsupported => none
    :failed(reason) => fail folder.error("", reason)
  }

  DataFiles {
    folder,
    location,
    names: Map.of(entries, entry => (entry.id, entry.name)),
    inodes: Set.of(entries.map(entry => entry.id.inode)),
    devices: Set.of(entries.map(entry => entry.id.device)),
    excluded,
    exclusions,
    own_mounts,
    listed_device: entries[0].id.device,
    mount_device,
  }
}

fn read_mounts(process_folder: Path) -> Map<Int, Mount> {
  read_proc("{process_folder}/mountinfo", procfs.parse_mountinfo) else Map()
}

// Returns the other id that the listing may have for what /proc calls `id`.
fn DataFiles.alias_of(self, id: FileId) -> FileId {
  if id.device == @mount_device { FileId { ..id, device: @listed_device } } else { id }
}

// The file may have been removed since the listing, and its inode given to an unrelated one.
fn DataFiles.is_still_at(self, id: FileId, name: Str) -> Bool {
  present = @folder.stat(name) catch e { blame_save(e) }
  present?.inode == id.inode
}

fn DataFiles.as_listed(self, id: FileId) -> FileId? {
  [id, @alias_of(id)].first_where(listed => @names.has(listed))
}

fn DataFiles.name_of(self, id: FileId) -> Text? {
  name = try @names.get(try @as_listed(id))
  if @is_still_at(id, name) { name } else { none }
}

fn DataFiles.excluded_name_of(self, id: FileId) -> Text? {
  alias = @alias_of(id)
  name = (try @excluded.last_where(file => file.id == id or file.id == alias)).name
  if @is_still_at(id, name) { name } else { none }
}

// Names those of the files that are excluded, or were in the data. One that was moved away under
// its lock keeps the name that it has in `earlier`.
fn DataFiles.name_locks(
  self,
  locks: [UnlistedLock],
  thread_folder: Path,
  earlier: Map<FileId, Text>,
) -> Map<FileId, Text> {
  var names = Map<FileId, Text>(), unnamed = List<UnlistedLock>()
  for lock in locks {
    if (@excluded_name_of(lock.id) else earlier.get(lock.id)) is some(name) {
      names[lock.id] = name
    } else if @devices.has(@alias_of(lock.id).device) or @devices.has(lock.id.device) {
      // A file on any other disk isn't looked up, since that may never answer.
      unnamed.push(lock)
    }
  }

  paths = removed.old_paths(thread_folder, unnamed.map(lock => lock.number))
  for lock in unnamed {
    path = paths.get(lock.number) else continue
    names[lock.id] = @old_name_of(lock, path, thread_folder) else continue
  }

  names
}

// Returns the name in the data of a removed file that had `path`. As in a listing, an excluded
// folder and all that's in it have none.
fn DataFiles.old_name_of(self, lock: UnlistedLock, path: Str, thread_folder: Path) -> Text? {
  for own_path in mounts.own_paths(path, lock.mount, @own_mounts.values()) {
    name = mounts.below(@location, own_path) else continue
    if listing.folders_above(name).any(folder => @is_excluded(folder)) { continue }
    if @is_excluded(name) and removed.is_folder(thread_folder, lock.number) { continue }
    return "{name}"
  }

  none
}

// No pattern excludes the data folder itself.
fn DataFiles.is_excluded(self, name: Str) -> Bool {
  not name.is_empty() and @exclusions.matches(name)
}

// A process in a container has mounts of its own. A pipe or a socket is on none that's listed.
fn DataFiles.mount_of(self, descriptor: procfs.Descriptor, thread_folder: Path) -> Mount? {
  if @own_mounts.get(descriptor.mount) is some(mount) { return mount }
  read_mounts(thread_folder).get(descriptor.mount)
}

// Threads share their descriptors and memory, but one that has exited no longer shows them.
fn live_thread_folder(pid: Int) -> Path? {
  for thread in list_numbers("/proc/{pid}/task") {
    folder: Path = "/proc/{pid}/task/{thread}"
    status = read_proc("{folder}/status", procfs.parse_status) else continue
    if status.state is not :exited { return folder }
  }

  none
}

pub fn DataFiles.held_by(
  self,
  pid: Int,
  conditions: Conditions,
  edit sightings: Sightings,
) -> List<Hold> {
  // A thread that exits meanwhile leaves files in /proc that can't be read. It has no descriptors
  // by then, so a second reading doesn't need those files. What the first one found still counts.
  var holds = Set<Hold>()
  @read_holds(pid, conditions, edit holds, edit sightings) catch io.Error(_) {
    @read_holds(pid, conditions, edit holds, edit sightings)
  }

  holds.keys()
}

fn DataFiles.read_holds(
  self,
  pid: Int,
  conditions: Conditions,
  edit holds: Set<Hold>,
  edit sightings: Sightings,
) {
  folder = live_thread_folder(pid) else return
  var locked = Map<FileId, Text>(), unlisted = List<UnlistedLock>()
  for number in list_numbers("{folder}/fdinfo") {
    descriptor = read_proc("{folder}/fdinfo/{number}", procfs.parse_fdinfo) else continue
    if not @inodes.has(descriptor.inode) and not descriptor.has_write_lock { continue }
    mount = @mount_of(descriptor, folder) else continue
    id = FileId { device: mount.device, inode: descriptor.inode }
    if descriptor.is_writable and @as_listed(id) is some(listed) { sightings.open.add(listed) }
    if @name_of(id) is some(file) {
      if descriptor.is_writable { holds.add(Hold { pid, file, way: :open }) }
      if descriptor.has_write_lock {
        holds.add(Hold { pid, file, way: :locked })
        locked[id] = file
      }
    } else if descriptor.has_write_lock {
      unlisted.push(UnlistedLock { number, id, mount })
    }
  }

  for id, file in @name_locks(unlisted, folder, sightings.locked.get(pid) else Map()) {
    if not conditions.may_stay_locked.matches(file) { holds.add(Hold { pid, file, way: :locked }) }
    locked[id] = file
  }

  locked.retain((_, file) => not conditions.may_stay_locked.matches(file))
  _ = sightings.locked.swap_remove(pid)
  if not locked.is_empty() { sightings.locked[pid] = locked }

  for id in read_proc("{folder}/maps", procfs.parse_writable_maps) else [] {
    if @as_listed(id) is some(listed) { sightings.mapped.add(listed) }
    if @name_of(id) is some(file) { holds.add(Hold { pid, file, way: :mapped }) }
  }
}

// Searches every process that this user may inspect, which for root is normally all of them. One
// that has exited since it was read is a writer too, as the quiet has to start again.
pub fn DataFiles.find_writers(
  self,
  conditions: Conditions,
  edit sightings: Sightings,
) -> List<ProcessId> {
  var writers = List<ProcessId>()
  for pid in list_numbers("/proc") {
    holds = @held_by(pid, conditions, edit sightings) catch io.Error { reason: :denied, .. } {
      continue
    }

    if not holds.is_empty() { writers.push(processes.find(pid) else ProcessId.gone(pid)) }
  }

  writers
}
