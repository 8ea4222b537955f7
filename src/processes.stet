// Identifies other processes, and reads their state from /proc.
import io
import ./procfs { Thread, WriteCounters }

// Linux reuses a pid, but never along with the same start time.
pub data ProcessId { pid: Int, start_time: Int }

pub type Error = missing(Int) | is_thread(Int, process: Int) | exited(Int) | unknown_format(Text)

pub Error is Shown {
  fn text(self) -> LogLine {
    match self {
      :missing(pid) => "there's no process {pid}"
      :is_thread(pid, process) => "{pid} is a thread of process {process}"
      :exited(pid) => "process {pid} has exited"
      :unknown_format(path) => "{path} isn't in the format of Linux 5.14 or later"
    }
  }
}

// Whether a failure in /proc only means that the process, thread or descriptor has gone. Linux
// gives other errors than `missing` for one that goes during the call.
fn has_gone(path: Path, failure: io.Error) -> Bool {
  failure.reason is :missing or not io.exists(path)
}

// Reads and parses a file in /proc. Returns none if what it described has gone.
pub fn read_proc<T: Owned>(path: Path, parse: fn([u8]) -> T?) -> T? {
  text = io.read(path) catch e {
    if has_gone(path, e) { return none } else { fail e }
  }

  parsed = parse(text) else fail Error.unknown_format(path.display())
  parsed
}

// Lists the processes, threads or descriptors in a folder of /proc.
pub fn list_numbers(folder: Path) -> List<Int> {
  names = io.list_names(folder) catch e {
    if has_gone(folder, e) { return [] } else { fail e }
  }

  names.filter_map(name => name.to_int())
}

fn stat(pid: Int) -> procfs.Stat? { read_proc("/proc/{pid}/stat", procfs.parse_stat) }

// Returns the process that has this pid now.
pub fn find(pid: Int) -> ProcessId? { ProcessId { pid, start_time: (try stat(pid)).start_time } }

// Stands for a process that went before its start time was read. No live one is equal to it.
pub fn ProcessId.gone(pid: Int) -> ProcessId { ProcessId { pid, start_time: -1 } }

// Returns the processes that the user named, oldest first, so that a parent precedes its children.
pub fn identify(pids: [Int]) -> List<ProcessId> {
  claim if succeeds {
    every process in result { pids.has(process.pid) }
  }

  claim if succeeds {
    every pid in pids {
      any process in result { process.pid == pid }
    }
  }

  var found = List<ProcessId>()
  for pid in pids {
    leader = read_proc("/proc/{pid}/status", procfs.parse_status) else fail Error.missing(pid)
    if leader.process != pid { fail Error.is_thread(pid, leader.process) }
    found.push_unique(find(pid) else fail Error.missing(pid))
  }

  // A start time is only counted in ticks, and a child has the lower pid once pids wrap around.
  elders = elders_among(found)
  found.sorted_by(process => (process.start_time, generation(process, elders), process.pid))
}

// A given process that has to be stopped before another: its parent, or else the launcher of its
// wrappers.
pub data Elder { id: ProcessId, is_parent: Bool }

// Each given process that has an elder, and that elder.
pub type Elders = Map<ProcessId, Elder>

pub fn elders_among(given: [ProcessId]) -> Elders {
  var elders = Map<ProcessId, Elder>()
  for process in given {
    own = stat(process.pid) else continue
    if given.first_where(other => other.pid == own.parent) is some(parent) {
      elders[process] = Elder { id: parent, is_parent: true }
    } else if launcher_of_wrappers(own) is some(launcher) and given.has(launcher.id) {
      elders[process] = Elder { id: launcher.id, is_parent: false }
    }
  }

  elders
}

fn generation(process: ProcessId, elders: Elders) -> Size {
  var ancestors = Set<ProcessId>(), eldest = process
  while elders.get(eldest) is some(elder) and ancestors.add(elder.id) { eldest = elder.id }
  ancestors.size
}

// Returns its threads that haven't exited. The first thread may exit and leave the others running.
pub fn ProcessId.threads(self) -> List<Thread> {
  threads = list_numbers("/proc/{@pid}/task").filter_map(thread => {
    read_proc("/proc/{@pid}/task/{thread}/status", procfs.parse_status)
  })

  // This comes last, so that the threads can't be those of a new process with the same pid.
  if find(@pid) != self { return [] }
  threads.filter(thread => thread.state is not :exited)
}

pub fn ProcessId.write_counters(self) -> WriteCounters {
  read_proc("/proc/{@pid}/io", procfs.parse_io) else fail Error.exited(@pid)
}

// Whether it's a shell's foreground job. The shell takes a stop for Ctrl-Z and reclaims the
// terminal, so once the job is resumed, it stops again for good when it next reads from there.
pub fn ProcessId.is_foreground_job(self) -> Bool {
  own = stat(@pid) else fail Error.exited(@pid)
  parent = stat(own.parent) else return false
  own.group == own.foreground_group and parent.session == own.session and parent.group != own.group
}

// `job` is the launcher's own child, which is the launched process or its outermost wrapper.
pub data Launcher { id: ProcessId, job: ProcessId }

// Returns the processes that could do harm if it's stopped, nearest first. A shell with job control
// takes its child's stop for the job's end, and su and its like stop too. If a shell exits while
// any process of a job is stopped, Linux hangs up on them all.
pub fn ProcessId.launchers(self) -> List<Launcher> {
  own = stat(@pid) else fail Error.exited(@pid)
  parent = stat(own.parent) else return []
  controls_job = parent.session == own.session and parent.group != own.group
  switches_user = parent.name.utf8() is some("su" | "runuser" | "sudo")
  var found = List<Launcher>()
  if controls_job or switches_user {
    found.push(Launcher {
      id: ProcessId { pid: own.parent, start_time: parent.start_time },
      job: self,
    })
  }

  if launcher_of_wrappers(own) is some(launcher) { found.push(launcher) }
  found
}

// A process's wrappers are the parents above it that are in its group. Returns the next parent, if
// there's a wrapper and that parent is in the same session and isn't process 1.
fn launcher_of_wrappers(own: procfs.Stat) -> Launcher? {
  var wrappers = List<ProcessId>(), pid = own.parent

  // A pid that's reused while they're read could lead in a circle.
  while pid > 1 and not wrappers.any(wrapper => wrapper.pid == pid) {
    parent = try (stat(pid) catch io.Error { reason: :denied, .. } { none })
    id = ProcessId { pid, start_time: parent.start_time }
    if parent.session != own.session { return none }
    if parent.group != own.group { return Launcher { id, job: try wrappers.last() } }
    wrappers.push(id)
    pid = parent.parent
  }

  none
}
