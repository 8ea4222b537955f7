// Identifies other processes, reads their state from /proc, and stops and resumes them.
import io
import system
import tasks
import unix
import ./procfs { Thread, WriteCounters }

// How long a parent is watched after the resume, in case it stops again.
const relapse_time = 1s

// Linux reuses a pid, but never along with the same start time.
pub data ProcessId { pid: Int, start_time: Int }

pub type Error =
  | missing(Int)
  | is_thread(Int, process: Int)
  | exited(Int)
  | not_stopped(Int, system.FsError)
  | not_resumed(Int, system.FsError)
  | unknown_format(Text)

pub Error is Shown {
  fn text(self) -> LogLine {
    match self {
      :missing(pid) => "there's no process {pid}"
      :is_thread(pid, process) => "{pid} is a thread of process {process}"
      :exited(pid) => "process {pid} has exited"
      :not_stopped(pid, reason) => "can't stop process {pid}: {reason}"
      :not_resumed(pid, reason) => "can't resume process {pid}: {reason}"
      :unknown_format(path) => "{path} isn't in the format of Linux 5.14 or later"
    }
  }
}

// Whether a failure in /proc only means that the process, thread or descriptor has gone. Linux
// gives other errors than `missing` for one that goes during the call.
fn has_gone(path: Path, failure: io.Error) -> Bool {
  failure.reason is :missing or not io.exists(path)
}

// Reads and parses a file in /proc. Returns none if what it described has gone.
pub fn read_proc<T: Owned>(path: Path, parse: fn([u8]) -> T?) -> T? {
  text = io.read(path) catch e {
    if has_gone(path, e) { return none } else { fail e }
  }

  parsed = parse(text) else fail Error.unknown_format(path.display())
  parsed
}

// Lists the processes, threads or descriptors in a folder of /proc.
pub fn list_numbers(folder: Path) -> List<Int> {
  names = io.list_names(folder) catch e {
    if has_gone(folder, e) { return [] } else { fail e }
  }

  names.filter_map(name => name.to_int())
}

fn stat(pid: Int) -> procfs.Stat? { read_proc("/proc/{pid}/stat", procfs.parse_stat) }

// Returns the process that has this pid now.
pub fn find(pid: Int) -> ProcessId? { ProcessId { pid, start_time: (try stat(pid)).start_time } }

// Stands for a process that went before its start time was read. No live one is equal to it.
pub fn ProcessId.gone(pid: Int) -> ProcessId { ProcessId { pid, start_time: -1 } }

// Returns the processes that the user named, oldest first, so that a parent precedes its children.
pub fn identify(pids: [Int]) -> List<ProcessId> {
  claim if succeeds {
    every process in result { pids.has(process.pid) }
  }

  claim if succeeds {
    every pid in pids {
      any process in result { process.pid == pid }
    }
  }

  var found = List<ProcessId>()
  for pid in pids {
    leader = read_proc("/proc/{pid}/status", procfs.parse_status) else fail Error.missing(pid)
    if leader.process != pid { fail Error.is_thread(pid, leader.process) }
    found.push_unique(find(pid) else fail Error.missing(pid))
  }

  // A start time is only counted in ticks, and a child has the lower pid once pids wrap around.
  parents = parents_among(found)
  found.sorted_by(process => (process.start_time, generation(process, parents), process.pid))
}

// Each given process whose parent was given too, and that parent.
pub type Parents = Map<ProcessId, ProcessId>

pub fn parents_among(given: [ProcessId]) -> Parents {
  var parents = Map<ProcessId, ProcessId>()
  for process in given {
    own = stat(process.pid) else continue
    parents[process] = given.first_where(other => other.pid == own.parent) else continue
  }

  parents
}

fn generation(process: ProcessId, parents: Parents) -> Size {
  var ancestors = Set<ProcessId>(), eldest = process
  while parents.get(eldest) is some(parent) and ancestors.add(parent) { eldest = parent }
  ancestors.size
}

// Returns its threads that haven't exited. The first thread may exit and leave the others running.
pub fn ProcessId.threads(self) -> List<Thread> {
  threads = list_numbers("/proc/{@pid}/task").filter_map(thread => {
    read_proc("/proc/{@pid}/task/{thread}/status", procfs.parse_status)
  })

  // This comes last, so that the threads can't be those of a new process with the same pid.
  if find(@pid) != self { return [] }
  threads.filter(thread => thread.state is not :exited)
}

pub fn ProcessId.write_counters(self) -> WriteCounters {
  read_proc("/proc/{@pid}/io", procfs.parse_io) else fail Error.exited(@pid)
}

// Whether it's a shell's foreground job. The shell takes a stop for Ctrl-Z and reclaims the
// terminal, so once the job is resumed, it stops again for good when it next reads from there.
pub fn ProcessId.is_foreground_job(self) -> Bool {
  own = stat(@pid) else fail Error.exited(@pid)
  parent = stat(own.parent) else return false
  own.group == own.foreground_group and parent.session == own.session and parent.group != own.group
}

pub data ForegroundJob { pid: Int }

pub ForegroundJob is Shown {
  fn text(self) -> LogLine {
    "process {@pid} is a shell's foreground job, and a pause would cost it its terminal (see --allow-foreground)"
  }
}

pub fn refuse_foreground_jobs(given: [ProcessId]) {
  claim if succeeds {
    every process in given { ProcessId.is_foreground_job(process) returned false }
  }

  claim if fails ForegroundJob { .. } { ProcessId.is_foreground_job returned true }

  for process in given {
    if process.is_foreground_job() { fail ForegroundJob { pid: process.pid } }
  }
}

// Returns its parent, if that's likely to act on its stop. A shell with job control takes the stop
// for the job's end, and if it then exits, Linux hangs up on the job. su and its like stop too.
pub fn ProcessId.launcher(self) -> ProcessId? {
  own = stat(@pid) else fail Error.exited(@pid)
  parent = try stat(own.parent)
  controls_job = parent.session == own.session and parent.group != own.group
  switches_user = parent.name.utf8() is some("su" | "runuser" | "sudo")
  if not controls_job and not switches_user { return none }
  ProcessId { pid: own.parent, start_time: parent.start_time }
}

pub data UnnamedLauncher { pid: Int, launched: Int }

pub UnnamedLauncher is Shown {
  fn text(self) -> LogLine {
    "process {@pid} launched process {@launched}, and a pause could end both or leave it stopped (add --pid {@pid}, or see --allow-launcher)"
  }
}

// The process has been found to have no launcher, or one that's stopped along with it, or to be a
// foreground job that the user allowed.
pub spec fn is_cleared(process: ProcessId, given: [ProcessId], allows_foreground: Bool) -> Bool {
  any ProcessId.launcher(asked) returned found {
    asked == process and if found is some(launcher) { given.has(launcher) } else { true }
  } or (allows_foreground and ProcessId.is_foreground_job(process) returned true)
}

pub fn refuse_unnamed_launchers(given: [ProcessId], allows_foreground: Bool) {
  claim if succeeds {
    every process in given { is_cleared(process, given, allows_foreground) }
  }

  for process in given {
    if allows_foreground and process.is_foreground_job() { continue }
    if process.launcher() is some(launcher) and not given.has(launcher) {
      fail UnnamedLauncher { pid: launcher.pid, launched: process.pid }
    }
  }
}

// Waits for all of its threads to stop, and returns whether that was seen with time left.
fn ProcessId.stops_before(self, limit: MonotonicTime) -> Bool {
  claim if succeeds and result {
    last ProcessId.threads(self) returned threads
      and every thread in threads { thread.state is :stopped }
  }

  loop {
    has_stopped = @threads().all(thread => thread.state is :stopped)
    if Clock.monotonic() >= limit { return false }
    if has_stopped { return true }
    if tasks.sleep(1ms) is not :woke { return false }
  }
}

// Asks the processes to stop, which they do a little later. Parents go first here and last in
// `resume`, so that none is running while its child is stopped. If one hasn't stopped by `limit`,
// its child and the rest are left running.
pub fn stop(given: [ProcessId], parents: Parents, limit: MonotonicTime) {
  claim before ProcessControl.signal_exact(pid, start_time, _) {
    if parents.get(ProcessId { pid, start_time }) is some(parent) {
      last ProcessId.stops_before(parent, limit) returned true
    }
  }

  for process in given {
    if parents.get(process) is some(parent) and not parent.stops_before(limit) { return }
    match ProcessControl.signal_exact(process.pid, process.start_time, :stop) {
      :done => {}
      :failed(:missing) => fail Error.exited(process.pid)
      :failed(reason) => fail Error.not_stopped(process.pid, reason)
    }
  }
}

pub fn resume(given: [ProcessId]) {
  // One that can't be resumed doesn't leave the others stopped.
  claim every process in given {
    ProcessControl.signal_exact(process.pid, process.start_time, :cont) called
  }

  claim before ProcessControl.signal_exact(pid, start_time, signal) {
    signal is :cont and given.has(ProcessId { pid, start_time })
  }

  var failure: Error? = none
  for process in reverse given {
    match ProcessControl.signal_exact(process.pid, process.start_time, :cont) {
      :done | :failed(:missing) => {}
      :failed(reason) => failure = Error.not_resumed(process.pid, reason)
    }
  }

  if failure is some(error) { fail error }
}

// Resumes the processes, and then each of `parents` that stops again within a second. Once it runs,
// a parent still hears that its child had stopped, and one such as `script` then stops itself.
pub fn resume_fully(given: [ProcessId], parents: [ProcessId]) {
  claim resume(given) called
  claim keep_running(parents) called

  resume(given) catch e {
    keep_running(parents)
    fail e
  }

  keep_running(parents)
}

fn keep_running(parents: [ProcessId]) {
  claim before ProcessControl.signal_exact(pid, start_time, signal) {
    signal is :cont and parents.has(ProcessId { pid, start_time })
  }

  if parents.is_empty() { return }
  end = Clock.monotonic() + relapse_time
  tasks.uncanceled(forever, () => {
    var is_over = false
    while not is_over {
      _ = tasks.sleep(10ms)
      is_over = Clock.monotonic() >= end
      resume(parents.filter(parent => parent.may_be_stopped()))
    }
  })
}

// If that can't be read, a needless resume does less harm than a missed one.
fn ProcessId.may_be_stopped(self) -> Bool {
  threads = @threads() catch _ { return true }
  threads.any(thread => thread.state is :stopped)
}
