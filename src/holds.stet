// Finds the data files that a process holds in a way that lets it save: by a descriptor, a mapping
// or a lock. Files are matched by device and inode, so it doesn't matter by what path they were
// opened.
import io
import unix
import ./listing { Entry, FileId }
import ./processes { ProcessId, list_numbers, read_proc }
import ./procfs
import ./quiet { blame_save }

pub table Way | phrase: LogLine {
  open        | "open for writing"
  mapped      | "mapped for writing"
  locked      | "locked"
}

pub data Hold { pid: Int, file: Text, way: Way }

// The files of one listing, by what /proc calls them.
pub type DataFiles {
  folder: read io.Folder,
  names: Map<FileId, Text>,
  inodes: Set<Int>,
  own_mounts: Map<Int, Int>,
}

pub fn DataFiles.new(folder: io.Folder, entries: [Entry]) -> DataFiles {
  from folder

  own_mounts = mounts("/proc/{Process.pid()}")

  // On Btrfs, a listing gives the device of the subvolume, and /proc that of the file system.
  mount_device = match FileInfo.id_of(folder.handle) {
    :ok(identity) => own_mounts.get(identity.mount)
    :unsupported => none
    :failed(reason) => fail folder.error("", reason)
  }

  var names = Map<FileId, Text>()
  for entry in entries {
    names[entry.id] = entry.name
    if mount_device is some(device) and entry.id.device == entries[0].id.device {
      names[FileId { ..entry.id, device }] = entry.name
    }
  }

  DataFiles { folder, names, inodes: Set.of(entries.map(entry => entry.id.inode)), own_mounts }
}

fn mounts(process_folder: Path) -> Map<Int, Int> {
  read_proc("{process_folder}/mountinfo", procfs.parse_mountinfo) else Map()
}

fn DataFiles.name_of(self, id: FileId) -> Text? {
  name = try @names.get(id)

  // The file may have been removed since the listing, and its inode given to an unrelated one.
  present = @folder.stat(name) catch e { blame_save(e) }
  if present?.inode == id.inode { name } else { none }
}

fn DataFiles.name_behind(self, descriptor: procfs.Descriptor, thread_folder: Path) -> Text? {
  if not @inodes.has(descriptor.inode) { return none }

  // A process in a container has mounts of its own. A pipe or a socket is on none that's listed.
  var device = @own_mounts.get(descriptor.mount)
  if device is none { device = mounts(thread_folder).get(descriptor.mount) }
  @name_of(FileId { device: try device, inode: descriptor.inode })
}

// Threads share their descriptors and memory, but one that has exited no longer shows them.
fn live_thread_folder(pid: Int) -> Path? {
  for thread in list_numbers("/proc/{pid}/task") {
    folder: Path = "/proc/{pid}/task/{thread}"
    status = read_proc("{folder}/status", procfs.parse_status) else continue
    if status.state is not :exited { return folder }
  }

  none
}

pub fn DataFiles.held_by(self, pid: Int) -> List<Hold> {
  // A thread that exits meanwhile leaves files in /proc that can't be read. It has no descriptors
  // by then, so a second reading doesn't need those files.
  @read_holds(pid) catch io.Error(_) { @read_holds(pid) }
}

fn DataFiles.read_holds(self, pid: Int) -> List<Hold> {
  folder = live_thread_folder(pid) else return []
  var holds = Set<Hold>()
  for number in list_numbers("{folder}/fdinfo") {
    descriptor = read_proc("{folder}/fdinfo/{number}", procfs.parse_fdinfo) else continue
    file = @name_behind(descriptor, folder) else continue
    if descriptor.is_writable { holds.add(Hold { pid, file, way: :open }) }
    if descriptor.has_write_lock { holds.add(Hold { pid, file, way: :locked }) }
  }

  for id in read_proc("{folder}/maps", procfs.parse_writable_maps) else [] {
    if @name_of(id) is some(file) { holds.add(Hold { pid, file, way: :mapped }) }
  }

  holds.keys()
}

// Searches every process that this user may inspect, which for root is normally all of them.
pub fn DataFiles.find_writers(self) -> List<ProcessId> {
  var writers = List<ProcessId>()
  for pid in list_numbers("/proc") {
    holds = @held_by(pid) catch io.Error { reason: :denied, .. } { continue }
    if not holds.is_empty() and processes.find(pid) is some(writer) { writers.push(writer) }
  }

  writers
}
