// What a backup refuses to do unless the user allows it, and the messages of those refusals.
import ./destination { Destination }
import ./families { Elder, is_foreground_job, launchers_of }
import ./listing { Entry }
import ./processes { ProcessId }

pub data Permissions {
  allows_foreground: Bool,
  allows_launcher: Bool,
  allows_empty: Bool,
  skips_unreadable: Bool,
}

pub data ForegroundJob { pid: Int }

pub ForegroundJob is Shown {
  fn text(self) -> LogLine {
    "process {@pid} is a shell's foreground job, and a pause would cost it its terminal (see --allow-foreground)"
  }
}

pub data UnnamedLauncher { pid: Int, launched: Int }

pub UnnamedLauncher is Shown {
  fn text(self) -> LogLine {
    "process {@pid} launched process {@launched}, and a pause could end both or leave it stopped (add --pid {@pid}, or see --allow-launcher)"
  }
}

pub data NothingToCopy {}

pub NothingToCopy is Shown {
  fn text(self) -> LogLine {
    "DATA has no files to copy, so the backup, which has some, wasn't replaced (see --allow-empty)"
  }
}

// `first` is the first of the skipped files, in byte order.
pub data NothingReadable { first: Text }

pub NothingReadable is Shown {
  fn text(self) -> LogLine {
    "no file to copy is readable (the first is {@first}), so the backup wasn't replaced"
  }
}

// The processes have been found to be safe to pause, in each way that the user didn't waive.
pub spec fn Permissions.have_cleared(self, given: [ProcessId]) -> Bool {
  (@allows_foreground or every process in given { is_foreground_job(process) returned false })
    and (@allows_launcher
      or every process in given { is_cleared(process, given, @allows_foreground) })
}

pub fn Permissions.refuse_risky_processes(self, given: [ProcessId]) {
  claim if succeeds { @have_cleared(given) }
  claim if fails UnnamedLauncher { .. } { not @allows_launcher }
  claim if fails ForegroundJob { .. } { not @allows_foreground and is_foreground_job returned true }

  if not @allows_foreground { refuse_foreground_jobs(given) }
  if not @allows_launcher { refuse_unnamed_launchers(given, @allows_foreground) }
}

fn refuse_foreground_jobs(given: [ProcessId]) {
  claim if succeeds {
    every process in given { is_foreground_job(process) returned false }
  }

  claim if fails ForegroundJob { .. } { is_foreground_job returned true }

  for process in given {
    if is_foreground_job(process) { fail ForegroundJob { pid: process.pid } }
  }
}

// Each launcher that the process has been found to have is stopped along with it, or launched a
// foreground job that the user gave and allowed.
pub spec fn is_cleared(process: ProcessId, given: [ProcessId], allows_foreground: Bool) -> Bool {
  any launchers_of(asked) returned found {
    asked == process and every launcher in found { is_excused(launcher, given, allows_foreground) }
  }
}

spec fn is_excused(launcher: Elder, given: [ProcessId], allows_foreground: Bool) -> Bool {
  given.has(launcher.id)
    or (allows_foreground
      and given.has(launcher.child)
      and is_foreground_job(launcher.child) returned true)
}

fn refuse_unnamed_launchers(given: [ProcessId], allows_foreground: Bool) {
  claim if succeeds {
    every process in given { is_cleared(process, given, allows_foreground) }
  }

  for process in given { refuse_launchers_of(process, given, allows_foreground) }
}

fn refuse_launchers_of(process: ProcessId, given: [ProcessId], allows_foreground: Bool) {
  claim if succeeds { is_cleared(process, given, allows_foreground) }

  found = launchers_of(process)
  for at, Elder { id, child } in found {
    invariant every launcher in found[..at] { is_excused(launcher, given, allows_foreground) }

    if given.has(id) { continue }
    if allows_foreground and given.has(child) and is_foreground_job(child) { continue }
    fail UnnamedLauncher { pid: id.pid, launched: process.pid }
  }
}

// A copy of these entries has files, or the backup was last found to have none, or that's waived.
pub spec fn Permissions.let_replace(self, to: Destination, entries: [Entry]) -> Bool {
  @allows_empty or listing.has_file(entries) or last Destination.has_file(to) returned false
}

// The backup has been found to have files, and the user hasn't allowed it to lose them all.
pub spec fn Permissions.protect_backup(self) -> Bool {
  not @allows_empty and Destination.has_file returned true
}

// Comes before a pause. `listed` is all that the pause would copy.
pub fn Permissions.refuse_empty_data(self, to: Destination, listed: [Entry]) {
  claim if succeeds { @let_replace(to, listed) }
  claim if fails NothingToCopy {} { @protect_backup() }

  if @forbid_emptying(to, listed) { fail NothingToCopy {} }
}

// Comes after a pause, which may have skipped every file. `copied` is the rest of its listing.
pub fn Permissions.refuse_empty_copy(self, to: Destination, copied: [Entry], skipped: [Text]) {
  if not @forbid_emptying(to, copied) { return }

  // If none was skipped, the data was empty, and something has put files in the backup since.
  fail NothingReadable { first: skipped.first() else fail NothingToCopy {} }
}

// Whether a copy of these entries would cost the backup all of its files, and that isn't allowed.
fn Permissions.forbid_emptying(self, to: Destination, entries: [Entry]) -> Bool {
  not @allows_empty and not listing.has_file(entries) and to.has_file()
}
