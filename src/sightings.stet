// What a run remembers of the holds that it has seen, in any process.
import ./listing { FileId }

// Each of these is kept for a different time. The open and mapped files are noted as /proc is read,
// so one counts even if it has just moved, its holder exits or the look then fails.
pub type Sightings {
  // The listed files that were seen open for writing since the latest search began.
  pub readonly open: Set<FileId> = Set(),
  // The listed files that were ever seen mapped for writing.
  pub readonly mapped: Set<FileId> = Set(),
  // By pid, the names of the files on which a process had a lock that counts, when it was last
  // read.
  locked: Map<Int, Map<FileId, Text>> = Map(),
}

pub fn Sightings.new() -> Sightings { Sightings {} }

pub fn Sightings.begin_search(edit self) { @open.clear() }

pub fn Sightings.note_open(edit self, file: FileId) { @open.add(file) }

pub fn Sightings.note_mapped(edit self, file: FileId) { @mapped.add(file) }

pub fn Sightings.locks_of(self, pid: Int) -> Map<FileId, Text> { @locked.get(pid) else Map() }

// Takes the place of all that the process had before.
pub fn Sightings.note_locks(edit self, pid: Int, take names: Map<FileId, Text>) {
  _ = @locked.swap_remove(pid)
  if not names.is_empty() { @locked[pid] = names }
}
