// The command line. The comments beside its fields are its --help.
import cli
import ./listing { Patterns }
import ./permissions { Permissions }
import ./quiet { Conditions }

const usual_temporary_files: List<Text> = ["*.tmp", "*.temp", "*.part", "*-journal"]

// Backs up a running application's data folder, by pausing it between saves.
pub data Options {
  pids: Pids,                 // a process that writes the data
  learn: Period = 30s,        // how long to watch first
  max_pause: Period = 2s,     // the longest that one attempt may pause the processes
  quiet_for: Period = 250ms,  // how long nothing must have changed
  // files that exist only in a save, in place of *.tmp *.temp *.part *-journal
  temp: List<Pattern>,
  allow_open: List<Pattern>,  // files that stay open or mapped for writing between saves
  allow_lock: List<Pattern>,  // files that stay locked between saves
  ignore_counters: Bool,      // don't take writes to logs, pipes or sockets for saves
  exclude: List<Pattern>,     // files and folders not to copy, such as logs
  command: Action,
}

pub type Action =
  // copy DATA to TO/current at a quiet moment
  | backup(data: cli.File, to: cli.File, BackupOptions)
  | watch(data: cli.File)  // report the gaps between saves, and pause nothing

pub data BackupOptions {
  wait: Period = 10m,      // how long to wait for a quiet moment, after copying ahead
  attempts: Attempts = 5,  // how many pauses to try
  allow_foreground: Bool,  // pause a shell's foreground job, which sends it to the background
  allow_launcher: Bool,    // pause a process whose launcher wasn't given, such as a prompt's & job
  allow_empty: Bool,       // let a copy that has no files replace a backup that has some
  skip_unreadable: Bool,   // leave out the files that this user may not read, and name each one
  // files and folders never to copy ahead, since their changes may leave no trace
  copy_in_pause: List<Pattern>,
}

pub BackupOptions is cli.Cli {
  wait as "--wait TIME", copy_in_pause as "--copy-in-pause PATTERN"
}

pub Options is cli.Cli {
  pids as "-p --pid PID"
  learn as "--learn TIME"
  max_pause as "--max-pause TIME"
  quiet_for as "--quiet-for TIME"
  temp as "--temp PATTERN"
  allow_open as "--allow-open PATTERN"
  allow_lock as "--allow-lock PATTERN"
  exclude as "--exclude PATTERN"
  command as "COMMAND"
}

// Linux doesn't let process 1 be stopped.
pub type Pid = Int where it > 1, "has to be above 1"
pub type Pids = List<Pid> where it.size > 0, "is required"
pub type Attempts = Int where it > 0, "has to be at least 1"
pub type Period = Duration where it >= 1ms, "has to be at least 1ms"

pub type Pattern = Text
  where is_spelled_as_listed(it),
    "has to be a name, or a path below the data folder such as logs/*.txt"

// Other spellings would never match, and so would silently drop a condition.
fn is_spelled_as_listed(pattern: Str) -> Bool {
  pattern.is_empty() or not pattern.split('/').any(name => name is "" | "." | "..")
}

// These are the conditions that README.md promises for the options. It spells out the usual
// temporary files again, so that a slip in the constant breaks the proof.
pub spec fn asks_for(chosen: Options, conditions: Conditions) -> Bool {
  conditions.quiet_for == chosen.quiet_for
    and conditions.ignores_counters == chosen.ignore_counters
    and conditions.may_stay_open.wildcards == chosen.allow_open
    and conditions.may_stay_locked.wildcards == chosen.allow_lock
    and if chosen.temp.is_empty() {
      conditions.temporary.wildcards == ["*.tmp", "*.temp", "*.part", "*-journal"]
    } else {
      conditions.temporary.wildcards == chosen.temp
    }
}

pub fn Options.conditions(self) -> Conditions {
  claim asks_for(self, result)

  Conditions {
    quiet_for: @quiet_for,
    temporary: if @temp.is_empty() {
      Patterns { wildcards: usual_temporary_files }
    } else {
      patterns(@temp)
    },
    may_stay_open: patterns(@allow_open),
    may_stay_locked: patterns(@allow_lock),
    ignores_counters: @ignore_counters,
  }
}

pub fn Options.exclusions(self) -> Patterns { patterns(@exclude) }

pub fn BackupOptions.in_pause(self) -> Patterns { patterns(@copy_in_pause) }

pub fn BackupOptions.permissions(self) -> Permissions {
  Permissions {
    allows_foreground: @allow_foreground,
    allows_launcher: @allow_launcher,
    allows_empty: @allow_empty,
    skips_unreadable: @skip_unreadable,
  }
}

fn patterns(given: [Pattern]) -> Patterns {
  Patterns { wildcards: given.map(pattern => "{pattern}") }
}
