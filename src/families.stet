// Works out who stands above a process: its parent, its wrappers and its launchers.
import io
import ./processes { ProcessId, stat }
import ./procfs { Stat }

// A process that stands above another. `child` is its own child on the way down to that one. So
// it's that very process if the elder is its parent, and otherwise its outermost wrapper.
pub data Elder { id: ProcessId, child: ProcessId }

// The given processes, and how they're related.
pub type Family {
  pub readonly members: List<ProcessId>,
  // For each member that has one, the member that has to be stopped before it: its parent, or else
  // the launcher of its wrappers.
  pub readonly elders: Map<ProcessId, Elder>,
}

pub fn Family.of(given: [ProcessId]) -> Family {
  claim if succeeds { result.members == given }

  var elders = Map<ProcessId, Elder>()
  for process in given {
    own = stat(process.pid) else continue
    if given.first_where(other => other.pid == own.parent) is some(parent) {
      elders[process] = Elder { id: parent, child: process }
    } else if launcher_of_wrappers(own) is some(launcher) and given.has(launcher.id) {
      elders[process] = launcher
    }
  }

  Family { members: given, elders }
}

// Returns the members oldest first, so that an elder precedes those below it.
pub fn Family.eldest_first(self) -> List<ProcessId> {
  // A start time is only counted in ticks, and a child has the lower pid once pids wrap around.
  @members.sorted_by(process => (process.start_time, @generation_of(process), process.pid))
}

fn Family.generation_of(self, process: ProcessId) -> Size {
  var ancestors = Set<ProcessId>(), eldest = process
  while @elders.get(eldest) is some(elder) and ancestors.add(elder.id) { eldest = elder.id }
  ancestors.size
}

pub spec fn Family.has_child_of(self, parent: ProcessId) -> Bool {
  any process, elder in @elders { elder.id == parent and elder.child == process }
}

// Returns the members that are the parent of another.
pub fn Family.parents(self) -> List<ProcessId> {
  claim every member in @members { result.has(member) == @has_child_of(member) }

  @members.filter(id => @elders.any((process, elder) => elder == Elder { id, child: process }))
}

// Whether `above` runs `below` as a job, as a shell with job control does.
fn controls_job(above: Stat, below: Stat) -> Bool {
  above.session == below.session and above.group != below.group
}

// Whether it's a shell's foreground job. The shell takes a stop for Ctrl-Z and reclaims the
// terminal, so once the job is resumed, it stops again for good when it next reads from there.
pub fn is_foreground_job(process: ProcessId) -> Bool {
  own = stat(process.pid) else fail processes.Error.exited(process.pid)
  parent = stat(own.parent) else return false
  own.group == own.foreground_group and controls_job(parent, own)
}

// Returns the elders that could do harm if it's stopped, nearest first. A shell with job control
// takes its child's stop for the job's end, and su and its like stop too. If a shell exits while
// any process of a job is stopped, Linux hangs up on them all.
pub fn launchers_of(process: ProcessId) -> List<Elder> {
  own = stat(process.pid) else fail processes.Error.exited(process.pid)
  parent = stat(own.parent) else return []
  var found = List<Elder>()
  if controls_job(parent, own) or parent.name.utf8() is some("su" | "runuser" | "sudo") {
    id = ProcessId { pid: own.parent, start_time: parent.start_time }
    found.push(Elder { id, child: process })
  }

  if launcher_of_wrappers(own) is some(launcher) { found.push(launcher) }
  found
}

// A process's wrappers are the parents above it that are in its group. Returns the next parent, if
// there's a wrapper and that parent is in the same session and isn't process 1.
fn launcher_of_wrappers(own: Stat) -> Elder? {
  var wrappers = List<ProcessId>(), pid = own.parent

  // A pid that's reused while they're read could lead in a circle.
  while pid > 1 and not wrappers.any(wrapper => wrapper.pid == pid) {
    parent = try (stat(pid) catch io.Error { reason: :denied, .. } { none })
    id = ProcessId { pid, start_time: parent.start_time }
    if controls_job(parent, own) { return Elder { id, child: try wrappers.last() } }
    if parent.session != own.session { return none }
    wrappers.push(id)
    pid = parent.parent
  }

  none
}
