// Finds the data files that a process holds in a way that lets it save: by a descriptor, a mapping
// or a lock. Files are matched by device and inode, so it doesn't matter by what path they were
// opened. An excluded file is only held by a write lock.
import io
import unix
import ./listing { Entry, Excluded, FileId, Patterns }
import ./processes { ProcessId, list_numbers, read_proc }
import ./procfs
import ./quiet { blame_save }

pub table Way | phrase: LogLine {
  open        | "open for writing"
  mapped      | "mapped for writing"
  locked      | "locked"
}

pub data Hold { pid: Int, file: Text, way: Way }

// The data files that any process has been seen to hold for writing. They're noted as /proc is
// read, so none is lost if the file has just moved, its holder exits or the look then fails.
pub data Sightings { open: Set<FileId> = Set(), mapped: Set<FileId> = Set() }

// The files of one listing, by what /proc calls them.
pub type DataFiles {
  folder: read io.Folder,
  names: Map<FileId, Text>,
  inodes: Set<Int>,
  excluded: [Excluded],
  may_stay_locked: read Patterns,
  own_mounts: Map<Int, Int>,
  // On Btrfs, a listing gives the device of the subvolume, and /proc that of the file system.
  listed_device: Int,
  mount_device: Int?,
}

pub fn DataFiles.new(
  folder: io.Folder,
  entries: [Entry],
  excluded: [Excluded],
  may_stay_locked: Patterns,
) -> DataFiles {
  from folder, excluded, may_stay_locked

  own_mounts = mounts("/proc/{Process.pid()}")
  mount_device = match FileInfo.id_of(folder.handle) {
    :ok(identity) => own_mounts.get(identity.mount)
    :unsupported => none
    :failed(reason) => fail folder.error("", reason)
  }

  DataFiles {
    folder,
    names: Map.of(entries, entry => (entry.id, entry.name)),
    inodes: Set.of(entries.map(entry => entry.id.inode)),
    excluded,
    may_stay_locked,
    own_mounts,
    listed_device: entries[0].id.device,
    mount_device,
  }
}

fn mounts(process_folder: Path) -> Map<Int, Int> {
  read_proc("{process_folder}/mountinfo", procfs.parse_mountinfo) else Map()
}

// Returns the other id that the listing may have for what /proc calls `id`.
fn DataFiles.alias_of(self, id: FileId) -> FileId {
  if id.device == @mount_device { FileId { ..id, device: @listed_device } } else { id }
}

// The file may have been removed since the listing, and its inode given to an unrelated one.
fn DataFiles.is_still_at(self, id: FileId, name: Str) -> Bool {
  present = @folder.stat(name) catch e { blame_save(e) }
  present?.inode == id.inode
}

fn DataFiles.as_listed(self, id: FileId) -> FileId? {
  [id, @alias_of(id)].first_where(listed => @names.has(listed))
}

fn DataFiles.name_of(self, id: FileId) -> Text? {
  name = try @names.get(try @as_listed(id))
  if @is_still_at(id, name) { name } else { none }
}

// Names an excluded file, unless it may stay locked.
fn DataFiles.lock_file_name_of(self, id: FileId) -> Text? {
  alias = @alias_of(id)
  name = (try @excluded.last_where(file => file.id == id or file.id == alias)).name
  if not @may_stay_locked.matches(name) and @is_still_at(id, name) { name } else { none }
}

fn DataFiles.file_behind(self, descriptor: procfs.Descriptor, thread_folder: Path) -> FileId? {
  may_lock_excluded = descriptor.has_write_lock and not @excluded.is_empty()
  if not @inodes.has(descriptor.inode) and not may_lock_excluded { return none }

  // A process in a container has mounts of its own. A pipe or a socket is on none that's listed.
  var device = @own_mounts.get(descriptor.mount)
  if device is none { device = mounts(thread_folder).get(descriptor.mount) }
  FileId { device: try device, inode: descriptor.inode }
}

// Threads share their descriptors and memory, but one that has exited no longer shows them.
fn live_thread_folder(pid: Int) -> Path? {
  for thread in list_numbers("/proc/{pid}/task") {
    folder: Path = "/proc/{pid}/task/{thread}"
    status = read_proc("{folder}/status", procfs.parse_status) else continue
    if status.state is not :exited { return folder }
  }

  none
}

pub fn DataFiles.held_by(self, pid: Int, edit sightings: Sightings) -> List<Hold> {
  // A thread that exits meanwhile leaves files in /proc that can't be read. It has no descriptors
  // by then, so a second reading doesn't need those files. What the first one found still counts.
  var holds = Set<Hold>()
  @read_holds(pid, edit holds, edit sightings) catch io.Error(_) {
    @read_holds(pid, edit holds, edit sightings)
  }

  holds.keys()
}

fn DataFiles.read_holds(self, pid: Int, edit holds: Set<Hold>, edit sightings: Sightings) {
  folder = live_thread_folder(pid) else return
  for number in list_numbers("{folder}/fdinfo") {
    descriptor = read_proc("{folder}/fdinfo/{number}", procfs.parse_fdinfo) else continue
    id = @file_behind(descriptor, folder) else continue
    if descriptor.is_writable and @as_listed(id) is some(listed) { sightings.open.add(listed) }
    if @name_of(id) is some(file) {
      if descriptor.is_writable { holds.add(Hold { pid, file, way: :open }) }
      if descriptor.has_write_lock { holds.add(Hold { pid, file, way: :locked }) }
    } else if descriptor.has_write_lock and @lock_file_name_of(id) is some(file) {
      holds.add(Hold { pid, file, way: :locked })
    }
  }

  for id in read_proc("{folder}/maps", procfs.parse_writable_maps) else [] {
    if @as_listed(id) is some(listed) { sightings.mapped.add(listed) }
    if @name_of(id) is some(file) { holds.add(Hold { pid, file, way: :mapped }) }
  }
}

// Searches every process that this user may inspect, which for root is normally all of them. One
// that has exited since it was read is a writer too, as the quiet has to start again.
pub fn DataFiles.find_writers(self, edit sightings: Sightings) -> List<ProcessId> {
  var writers = List<ProcessId>()
  for pid in list_numbers("/proc") {
    holds = @held_by(pid, edit sightings) catch io.Error { reason: :denied, .. } { continue }
    if not holds.is_empty() { writers.push(processes.find(pid) else ProcessId.gone(pid)) }
  }

  writers
}
