// Identifies other processes, and reads their state from /proc.
import io
import ./procfs { Thread, WriteCounters }

// Linux reuses a pid, but never along with the same start time.
pub data ProcessId { pid: Int, start_time: Int }

pub type Error = missing(Int) | is_thread(Int, process: Int) | exited(Int) | unknown_format(Text)

pub Error is Shown {
  fn text(self) -> LogLine {
    match self {
      :missing(pid) => "there's no process {pid}"
      :is_thread(pid, process) => "{pid} is a thread of process {process}"
      :exited(pid) => "process {pid} has exited"
      :unknown_format(path) => "{path} isn't in the format of Linux 5.14 or later"
    }
  }
}

// Whether a failure in /proc only means that the process, thread or descriptor has gone. Linux
// gives other errors than `missing` for one that goes during the call.
fn has_gone(path: Path, failure: io.Error) -> Bool {
  failure.reason is :missing or not io.exists(path)
}

// Reads and parses a file in /proc. Returns none if what it described has gone.
pub fn read_proc<T: Owned>(path: Path, parse: fn([u8]) -> T?) -> T? {
  text = io.read(path) catch e {
    if has_gone(path, e) { return none } else { fail e }
  }

  parsed = parse(text) else fail Error.unknown_format(path.display())
  parsed
}

// Lists the processes, threads or descriptors in a folder of /proc.
pub fn list_numbers(folder: Path) -> List<Int> {
  names = io.list_names(folder) catch e {
    if has_gone(folder, e) { return [] } else { fail e }
  }

  names.filter_map(name => name.to_int())
}

pub fn stat(pid: Int) -> procfs.Stat? { read_proc("/proc/{pid}/stat", procfs.parse_stat) }

// Returns the process that has this pid now.
pub fn find(pid: Int) -> ProcessId? { ProcessId { pid, start_time: (try stat(pid)).start_time } }

// Stands for a process that went before its start time was read. No live one is equal to it.
pub fn ProcessId.gone(pid: Int) -> ProcessId { ProcessId { pid, start_time: -1 } }

// Returns the processes that the user named, each once.
pub fn identify(pids: [Int]) -> List<ProcessId> {
  claim if succeeds {
    every process in result { pids.has(process.pid) }
  }

  claim if succeeds {
    every pid in pids {
      any process in result { process.pid == pid }
    }
  }

  var found = List<ProcessId>()
  for pid in pids {
    leader = read_proc("/proc/{pid}/status", procfs.parse_status) else fail Error.missing(pid)
    if leader.process != pid { fail Error.is_thread(pid, leader.process) }
    found.push_unique(find(pid) else fail Error.missing(pid))
  }

  found
}

// Returns its threads that haven't exited. The first thread may exit and leave the others running.
pub fn ProcessId.threads(self) -> List<Thread> {
  threads = list_numbers("/proc/{@pid}/task").filter_map(thread => {
    read_proc("/proc/{@pid}/task/{thread}/status", procfs.parse_status)
  })

  // This comes last, so that the threads can't be those of a new process with the same pid.
  if find(@pid) != self { return [] }
  threads.filter(thread => thread.state is not :exited)
}

pub fn ProcessId.write_counters(self) -> WriteCounters {
  read_proc("/proc/{@pid}/io", procfs.parse_io) else fail Error.exited(@pid)
}
