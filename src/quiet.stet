// The rules for what counts as quiet, and for when a pause can be trusted. They only judge evidence
// that others have gathered.
import io
import ./holds { Hold }
import ./listing { Entry, Excluded, Patterns }
import ./processes { ProcessId }
import ./procfs { Thread, WriteCounters }

// The user's conditions for quiet.
pub data Conditions {
  quiet_for: Duration,
  temporary: Patterns = Patterns {},
  may_stay_open: Patterns = Patterns {},
  may_stay_locked: Patterns = Patterns {},
  ignores_counters: Bool = false,
}

// What one look found in the data folder and in the given processes.
pub data Evidence {
  location: Text = "",  // the real path of the folder that was listed
  entries: List<Entry> = [],
  excluded: List<Excluded> = [],
  holds: List<Hold> = [],
  counters: List<WriteCounters> = [],
  processes: List<ProcessState> = [],
}

pub data ProcessState { id: ProcessId, threads: List<Thread> }

// A moment that was picked for a pause: `evidence` had stayed the same for `length`. `writers` are
// the given processes, since no moment is picked while any other writer is known.
pub data Lull { evidence: Evidence, length: Duration, writers: List<ProcessId> }

// A reason not to pause, or not to keep a copy.
pub type Objection =
  | temporary_file(Text)
  | held(Hold)
  | unreadable(io.Error)
  | files_changed
  | holds_changed
  | counters_changed
  | too_soon
  | outside_writer(Int)
  | writer_exited(Int)
  | already_stopped(Int)
  | still_running(List<ProcessId>)
  | ran_during_copy
  | out_of_time

pub Objection is Shown {
  fn text(self) -> LogLine {
    match self {
      :temporary_file(name) => "the temporary file {name} exists"
      :held(Hold { pid, file: "", way }) => "process {pid} has the data folder {way.phrase}"
      :held(Hold { pid, file, way }) => "process {pid} has {file} {way.phrase}"
      :unreadable(failure) => "the data couldn't be read: {failure}"
      :files_changed => "the data folder changed"
      :holds_changed => "a data file was opened, closed, locked or unlocked"
      :counters_changed => "the write counters moved"
      :too_soon => "it hadn't been quiet for long enough"
      :outside_writer(pid) => "process {pid} is a writer, but wasn't given with --pid"
      :writer_exited(pid) => "process {pid}, a writer that wasn't given, exited"
      :already_stopped(pid) => "something else has stopped process {pid}"
      :still_running(writers) =>
        "these writers weren't stopped: {writers.map(writer => writer.pid)}"
      :ran_during_copy => "a process was resumed during the copy"
      :out_of_time => "the pause allowance ran out"
    }
  }
}

pub spec fn Objection.names(self, writer: ProcessId) -> Bool {
  self is :still_running(writers) and writers.has(writer)
}

// Passes on a failure to read the data, as an Objection if a save could have caused it by moving or
// replacing something. A link that has just taken a folder's place gives `denied`.
pub fn blame_save(take failure: io.Error) -> never {
  if failure.reason is :missing | :not_folder | :link | :denied {
    fail Objection.unreadable(failure)
  }

  fail failure
}

fn Conditions.allows(self, hold: Hold) -> Bool {
  match hold.way {
    :open | :mapped => @may_stay_open.matches(hold.file)
    :locked => @may_stay_locked.matches(hold.file)
  }
}

// Returns a sign that a save is under way, even if it's making no progress.
pub fn Conditions.sign_of_save(self, evidence: Evidence) -> Objection? {
  if evidence.holds.first_where(hold => not @allows(hold)) is some(held) { return :held(held) }
  if evidence.entries.first_where(entry => @temporary.matches(entry.name)) is some(entry) {
    return :temporary_file(entry.name)
  }

  excluded = try evidence.excluded.first_where(file => @temporary.matches(file.name))
  :temporary_file(excluded.name)
}

pub fn Conditions.change_between(self, earlier: Evidence, later: Evidence) -> Objection? {
  if later.entries != earlier.entries or later.excluded != earlier.excluded {
    return :files_changed
  }

  if later.holds != earlier.holds { return :holds_changed }
  if not @ignores_counters and later.counters != earlier.counters { return :counters_changed }
  none
}

pub fn ProcessState.is_stopped(self) -> Bool {
  not @threads.is_empty() and @threads.all(thread => thread.state is :stopped)
}

fn Evidence.not_stopped(self, writers: [ProcessId]) -> List<ProcessId> {
  writers.filter(writer => not @processes.any(state => state.id == writer and state.is_stopped()))
}

// Each writer was seen, and none of its threads was running.
pub spec fn all_stand_still(writers: [ProcessId], evidence: Evidence) -> Bool {
  every writer in writers {
    any seen in evidence.processes {
      seen.id == writer
        and seen.threads.size > 0
        and every thread in seen.threads { thread.state == :stopped }
    }
  }
}

pub spec fn is_unchanged(conditions: Conditions, earlier: Evidence, later: Evidence) -> Bool {
  later.entries == earlier.entries
    and later.excluded == earlier.excluded
    and later.holds == earlier.holds
    and (conditions.ignores_counters or later.counters == earlier.counters)
}

// The user's conditions hold, and nothing has happened since the lull began.
pub spec fn is_still_quiet(conditions: Conditions, lull: Lull, evidence: Evidence) -> Bool {
  lull.length >= conditions.quiet_for
    and is_unchanged(conditions, lull.evidence, evidence)
    and every entry in evidence.entries { not conditions.temporary.matches(entry.name) }
    and every file in evidence.excluded { not conditions.temporary.matches(file.name) }
    and every hold in evidence.holds {
      if hold.way == :locked {
        conditions.may_stay_locked.matches(hold.file)
      } else {
        conditions.may_stay_open.matches(hold.file)
      }
    }
}

// Judges what was found after the stop. `found` are the writers that a search turned up then.
pub fn objection_to_pause(
  conditions: Conditions,
  lull: Lull,
  stopped: Evidence,
  found: [ProcessId],
) -> Objection? {
  claim (result is none)
    == (all_stand_still(lull.writers, stopped)
      and all_stand_still(found, stopped)
      and is_still_quiet(conditions, lull, stopped))

  // It names each writer that the look didn't cover.
  claim every writer in found {
    any seen in stopped.processes { seen.id == writer }
      or (result is some(objection) and objection.names(writer))
  }

  writers = lull.writers + found.filter(writer => not lull.writers.has(writer))
  running = stopped.not_stopped(writers)
  if not running.is_empty() { return :still_running(running) }
  if lull.length < conditions.quiet_for { return :too_soon }
  conditions.sign_of_save(stopped) else conditions.change_between(lull.evidence, stopped)
}

// Judges what was found after the copy. Equal threads have equal counts of switches, so none has
// been resumed and stopped again. The rest is compared for the sake of writers that nobody knew,
// and because a look takes time: a stop may have landed only as the first one was ending.
pub fn objection_to_copy(
  conditions: Conditions,
  stopped: Evidence,
  copied: Evidence,
) -> Objection? {
  claim (result is none)
    == (copied.processes == stopped.processes and is_unchanged(conditions, stopped, copied))

  if copied.processes != stopped.processes { return :ran_during_copy }
  conditions.change_between(stopped, copied)
}
