import system { FileTime }
import ./holds { Way }

const app = ProcessId { pid: 10, start_time: 1 }
const strict = Conditions { quiet_for: 1s, temporary: Patterns { wildcards: ["*.tmp"] } }

fn file(name: Str, size: Int = 0) -> Entry {
  time = FileTime.from_seconds(0)
  id = listing.FileId { device: 1, inode: 1 }
  Entry { name, id, kind: :file, size, mode: 0, user: 0, group: 0, modified: time, changed: time }
}

fn app_with(states: [procfs.State], switches: Int = 0) -> List<ProcessState> {
  threads = states.map(state => Thread { id: 10, process: 10, state, switches: (switches, 0) })
  [ProcessState { id: app, threads }]
}

fn calm() -> Evidence {
  Evidence { entries: [file("jobs")], processes: app_with([:stopped]) }
}

fn judge(
  stopped: Evidence,
  earlier: Evidence? = none,
  conditions: Conditions = strict,
  found: [ProcessId] = [],
) -> Objection? {
  lull = Lull { evidence: earlier else stopped, length: 1s, writers: [app] }
  objection_to_pause(conditions, lull, stopped, found)
}

test "every thread of every writer has to be stopped" {
  expect judge(calm(), found: [app]) is none
  expect judge(Evidence { processes: app_with([:stopped, each(:running, :traced)]) })
    == :still_running([app])
  expect judge(Evidence { processes: app_with([]) }) == :still_running([app])
  expect judge(Evidence {}) == :still_running([app])
  other = each(ProcessId { ..app, pid: 20 }, ProcessId { ..app, start_time: 2 })
  expect judge(calm(), found: [app, other]) == :still_running([other])
}

test "a save that has stalled isn't quiet" {
  expect judge(Evidence { ..calm(), entries: [file("a/b.tmp")] }) == :temporary_file("a/b.tmp")
  hold = Hold { pid: 10, file: "jobs", way: each(Way.all) }
  expect judge(Evidence { ..calm(), holds: [hold] }) == :held(hold)
}

test "a file that may stay open still may not be locked" {
  conditions = Conditions { ..strict, may_stay_open: Patterns { wildcards: ["jobs"] } }
  hold = Hold { pid: 10, file: "jobs", way: each(Way.all) }
  objection = judge(Evidence { ..calm(), holds: [hold] }, conditions: conditions)
  expect (objection is none) == (hold.way != :locked)
}

test "a save that slipped in before the stop is noticed" {
  expect judge(Evidence { ..calm(), entries: [file("jobs", 1)] }, calm()) == :files_changed
  wrote = Evidence { ..calm(), counters: [WriteCounters { bytes: 1, calls: 1 }] }
  expect judge(wrote, calm()) == :counters_changed
  expect judge(wrote, calm(), Conditions { ..strict, ignores_counters: true }) is none
  expect judge(calm(), conditions: Conditions { quiet_for: 1001ms }) == :too_soon
}

test "a copy is refused if a process ran during it, even one that's stopped again" {
  expect objection_to_copy(strict, calm(), calm()) is none
  again = Evidence { ..calm(), processes: app_with([:stopped], switches: 1) }
  expect objection_to_copy(strict, calm(), again) == :ran_during_copy
  expect objection_to_copy(strict, calm(), Evidence { ..calm(), entries: [] }) == :files_changed
}

test "a copy is refused if the look after it finds a hold or a write that the first one missed" {
  holding = Evidence { ..calm(), holds: [Hold { pid: 10, file: "jobs", way: each(Way.all) }] }
  expect objection_to_copy(strict, calm(), holding) == :holds_changed
  wrote = Evidence { ..calm(), counters: [WriteCounters { bytes: 1, calls: 1 }] }
  expect objection_to_copy(strict, calm(), wrote) == :counters_changed
  expect objection_to_copy(Conditions { ..strict, ignores_counters: true }, calm(), wrote) is none
}
