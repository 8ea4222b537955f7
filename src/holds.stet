// Finds the holds that let a process save: its descriptors, mappings and write locks.
//
// A listed file is copied, so whoever could write it has to be stopped. Every hold on one is
// therefore reported, even if the user allows it. It still makes its holder a writer, and breaks
// the quiet as it comes and goes. Only whether it's a sign of a save is left to quiet.stet.
//
// A file that's excluded, replaced or removed isn't copied. It only matters if it has a write lock,
// and then only as a sign of a save. So if the user allows that lock, it's no hold at all.
import io
import ./data_files { DataFiles, Lock }
import ./listing { FileId }
import ./processes { ProcessId, list_numbers, read_proc }
import ./procfs
import ./quiet { Conditions }
import ./sightings { Sightings }

pub table Way | phrase: LogLine {
  open        | "open for writing"
  mapped      | "mapped for writing"
  locked      | "locked"
}

pub data Hold { pid: Int, file: Text, way: Way }

// Searches every process that this user may inspect, which for root is normally all of them. One
// that has exited since it was read is a writer too, as the quiet has to start again.
pub fn search(
  files: DataFiles,
  conditions: Conditions,
  edit sightings: Sightings,
) -> List<ProcessId> {
  sightings.begin_search()
  var writers = List<ProcessId>()
  for pid in list_numbers("/proc") {
    held = of_process(pid, files, conditions, edit sightings) catch io.Error(error) {
      if error.reason is :denied { continue } else { fail error }
    }

    if not held.is_empty() { writers.push(processes.find(pid) else ProcessId.gone(pid)) }
  }

  writers
}

pub fn of_process(
  pid: Int,
  files: DataFiles,
  conditions: Conditions,
  edit sightings: Sightings,
) -> List<Hold> {
  // A thread that exits meanwhile leaves files in /proc that can't be read. It has no descriptors
  // by then, so a second reading doesn't need those files. What the first one found still counts.
  var reader = Reader { pid, files }
  reader.read_all(conditions, edit sightings) catch io.Error(_) {
    reader.read_all(conditions, edit sightings)
  }

  reader.holds.keys()
}

// Gathers the holds of one process.
type Reader { pid: Int, files: read DataFiles, holds: Set<Hold> = Set() }

fn Reader.add(edit self, file: Str, way: Way) { @holds.add(Hold { pid: @pid, file, way }) }

fn Reader.read_all(edit self, conditions: Conditions, edit sightings: Sightings) {
  thread_folder = live_thread_folder(@pid) else return
  locks = @read_descriptors(thread_folder, edit sightings)
  @count_locks(locks, thread_folder, conditions, edit sightings)
  @read_mappings(thread_folder, edit sightings)
}

// Adds the holds on listed files, and returns the write locks on any file.
fn Reader.read_descriptors(
  edit self,
  thread_folder: Path,
  edit sightings: Sightings,
) -> List<Lock> {
  var locks = List<Lock>()
  for number in list_numbers("{thread_folder}/fdinfo") {
    descriptor = read_proc("{thread_folder}/fdinfo/{number}", procfs.parse_fdinfo) else continue
    if not @files.may_list(descriptor.inode) and not descriptor.has_write_lock { continue }
    mount = @files.mount_of(descriptor, thread_folder) else continue
    id = FileId { device: mount.device, inode: descriptor.inode }
    if descriptor.is_writable and @files.as_listed(id) is some(listed) {
      sightings.note_open(listed)
    }

    listed_name = @files.listed_name_of(id)
    if listed_name is some(file) {
      if descriptor.is_writable { @add(file, :open) }
      if descriptor.has_write_lock { @add(file, :locked) }
    }

    if descriptor.has_write_lock { locks.push(Lock { number, id, mount, listed_name }) }
  }

  locks
}

// A lock counts if its file goes by a name in the data, and the user doesn't allow that name. It's
// then a hold, listed or not, and keeps that name wherever the file is moved.
fn Reader.count_locks(
  edit self,
  locks: [Lock],
  thread_folder: Path,
  conditions: Conditions,
  edit sightings: Sightings,
) {
  var counted = @files.name_locks(locks, thread_folder, sightings.locks_of(@pid))
  counted.retain((_, file) => not conditions.may_stay_locked.matches(file))
  for _, file in counted { @add(file, :locked) }
  sightings.note_locks(@pid, counted)
}

fn Reader.read_mappings(edit self, thread_folder: Path, edit sightings: Sightings) {
  for id in read_proc("{thread_folder}/maps", procfs.parse_writable_maps) else [] {
    if @files.as_listed(id) is some(listed) { sightings.note_mapped(listed) }
    if @files.listed_name_of(id) is some(file) { @add(file, :mapped) }
  }
}

// Threads share their descriptors and memory, but one that has exited no longer shows them.
fn live_thread_folder(pid: Int) -> Path? {
  for thread in list_numbers("/proc/{pid}/task") {
    folder: Path = "/proc/{pid}/task/{thread}"
    status = read_proc("{folder}/status", procfs.parse_status) else continue
    if status.state is not :exited { return folder }
  }

  none
}
