import exec { FakeStreams, Script, Scripts }
import file_details
import system { FakeDisk }
import tasks
import unix { FakeProcess }
import ./application { Application }
import ./fake_linux { open, put, spawn }
import ./listing { Patterns }
import ./removed

const no_patterns = Patterns {}
const strict = Conditions { quiet_for: 1s }

fn disk() -> FakeDisk {
  var disk = FakeDisk.new()
  for path in ["data/jobs", "data/lock", "data/hulls/old/.7", "elsewhere"] { disk.files[path] = [] }
  disk
}

with Fs, Disk, FileInfo, FileControl = disk(),
  Process = FakeProcess.new(),
  Exec, Scripts = fake_linux.programs(),
  Net = FakeStreams.new()

fn files_of(folder: io.Folder) -> DataFiles {
  entries = listing.list(folder, no_patterns).entries
  DataFiles.new(folder, "/here/data", entries, [], no_patterns)
}

fn held_by(pid: Int) -> List<Hold> {
  var seen = Sightings.new()
  of_process(pid, files_of(io.Folder.open_to_read("data")), strict, edit seen)
}

fn find_writers() -> List<ProcessId> {
  var seen = Sightings.new()
  search(files_of(io.Folder.open_to_read("data")), strict, edit seen)
}

test "descriptors, write locks and mappings are holds" {
  _ = spawn(10)
  open(10, 3, "data/jobs")
  open(10, 4, "data/lock", to_write: false, lock: "WRITE")
  fake_linux.map(10, "data/jobs")
  expect held_by(10).map(hold => "{hold.file} {hold.way.name}")
    == ["jobs open", "lock locked", "jobs mapped"]
}

test "a process that reads the data, or writes elsewhere, isn't a writer" {
  (_, writer) = (spawn(10), spawn(20))
  open(10, 3, "data/jobs", to_write: false, lock: "READ")
  open(10, 4, "elsewhere", lock: "WRITE")
  open(20, 3, "data/jobs")
  expect find_writers() == [writer]
  fake_linux.close(20, 3)
  expect find_writers() == []
}

test "the same inode on another device is another file, unless that's the data's own mount" {
  _ = spawn(10)
  open(10, 3, "data/jobs")
  mounts = "10 1 0:77 / /\n"
  put("/proc/10/task/10/mountinfo", mounts)
  expect held_by(10) == []

  put("/proc/{spawn(Process.pid()).pid}/mountinfo", mounts)
  FileInfo.id_of.answer_next(:ok(unix.FileIdentity { mount: 10, created: none }))
  expect held_by(10) == [Hold { pid: 10, file: "jobs", way: :open }]
}

test "an excluded file's lock is matched by device and inode, as a data file's is" {
  app = Application {
    folder: "data",
    exclusions: Patterns { wildcards: ["lock"] },
    conditions: strict,
    given: [spawn(10)],
  }

  file_details.make_hard_link("data/lock", "alias")
  open(10, 3, "alias", lock: "WRITE")
  var seen = Sightings.new()
  locked: List<Hold> = [Hold { pid: 10, file: "lock", way: :locked }]
  expect app.look(edit seen).holds == locked

  mounts = "10 1 0:77 / /\n"
  put("/proc/10/task/10/mountinfo", mounts)
  expect app.look(edit seen).holds == []

  put("/proc/{spawn(Process.pid()).pid}/mountinfo", mounts)
  FileInfo.id_of.answer_next(:ok(unix.FileIdentity { mount: 10, created: none }))
  expect app.look(edit seen).holds == locked
}

test "the search passes over a process that can't be inspected, but asking about it fails" {
  _ = spawn(10)
  Fs.denied = ["/proc/10/task/10/fdinfo"]
  expect find_writers() == []
  writer = spawn(20)
  open(20, 3, "data/jobs")
  expect find_writers() == [writer]
  expect held_by(10) fails io.Error { reason: :denied, .. }
}

test "an inode that has left the data folder since the listing doesn't count" {
  _ = spawn(10)
  folder = io.Folder.open_to_read("data")
  files = files_of(folder)
  io.rename("data/jobs", "elsewhere")
  open(10, 3, "elsewhere")
  var seen = Sightings.new()
  expect search(files, strict, edit seen) == []
}

type Who = Int where 10 <= it <= 12
type Target = top | deep | outside
data Use { pid: Who, target: Target, to_write: Bool, is_locked: Bool }
type Uses = List<Use> where it.size <= 8

test "the holds and writers are those of a plain model, among any descriptors" (uses: Uses) {
  everyone: List<ProcessId> = [spawn(10), spawn(11), spawn(12)]
  var expected = Set<Hold>()
  for number, Use { pid, target, to_write, is_locked } in uses {
    path: Path = match target {
      :top => "data/jobs"
      :deep => "data/hulls/old/.7"
      :outside => "elsewhere"
    }

    open(pid, number, path, to_write, if is_locked { "WRITE" } else { "READ" })
    fake_linux.show_path(pid, number, io.real_path(path))
    file = "{path.display().strip_prefix("data/") else continue}"
    if to_write { expected.add(Hold { pid, file, way: :open }) }
    if is_locked { expected.add(Hold { pid, file, way: :locked }) }
  }

  app = Application { folder: "data", conditions: strict, given: everyone }
  var seen = Sightings.new()
  evidence = app.look(edit seen)
  expect Set.of(evidence.holds) == expected
  expect app.find_writers(evidence, edit seen)
    == everyone.filter(process => expected.any(hold => hold.pid == process.pid))
}

test "a descriptor that's closed while they're read doesn't hide the rest" {
  _ = spawn(10)
  file_details.make_symlink("gone", "/proc/10/task/10/fdinfo/3")
  open(10, 4, "data/jobs")
  expect held_by(10) == [Hold { pid: 10, file: "jobs", way: :open }]
}

test "a bystander that exits as its mounts are read doesn't end the search" {
  (_, writer) = (spawn(10), spawn(20))
  open(10, 3, "data/jobs", to_write: false)
  open(20, 3, "data/jobs")
  delay = 1ms * each(0..30)
  (found, _) = tasks.all(find_writers, () => {
    _ = tasks.sleep(delay)

    // A zombie's mountinfo is still there, but can't be read.
    thread = io.Folder.open_to_edit("/proc/10/task/10")
    for name in ["fdinfo/3", "mountinfo"] { thread.remove(name, durable: false) }
    thread.make_folders("mountinfo", durable: false)
  })

  expect found == [writer]
}

test "a process that's seen holding a file is a writer, whenever in the search it exits" {
  _ = spawn(10)
  open(10, 3, "data/jobs")
  delay = 1ms * each(0..40)
  var seen = Sightings.new()
  (found, _) = tasks.all(
    () => search(files_of(io.Folder.open_to_read("data")), strict, edit seen),
    () => {
      _ = tasks.sleep(delay)

      // One that has exited has no descriptors, and some of its files can't be read.
      process = io.Folder.open_to_edit("/proc/10")
      for name in ["stat", "task/10/fdinfo/3", "task/10/maps"] {
        process.remove(name, durable: false)
      }

      process.make_folders("task/10/maps", durable: false)
      Fs.write_file("/proc/10/task/10/status", fake_linux.status(10, 10, "Z", 0))
    },
  )

  expect found.map(writer => writer.pid) == if seen.open.is_empty() { [] } else { [10] }
}

test "whichever one call fails as a process is read, its holds are still found" {
  _ = spawn(10)
  open(10, 3, "data/jobs")
  fake_linux.map(10, "data/lock")
  folder = io.Folder.open_to_read("data")
  files = files_of(folder)
  call = each(0..=50)
  Fs.failing_calls = [call]
  var seen = Sightings.new()
  expect of_process(10, files, strict, edit seen).map(hold => hold.file) == ["jobs", "lock"]
  expect call < 50 or Fs.failing_calls != []  // Or else the range is too short.
}

test "holds are read from a live thread, when earlier ones have exited or gone" {
  _ = spawn(10)
  fake_linux.map(10, "data/jobs")
  io.make_folders("/proc/10/task/11")
  fake_linux.add_thread(10, 12)
  io.rename("/proc/10/task/10/maps", "/proc/10/task/12/maps")
  fake_linux.set_state(10, 10, "Z")
  expect find_writers().map(writer => writer.pid) == [10]
}

test "a descriptor that can't be understood isn't taken for a harmless one" {
  _ = spawn(10)
  put("/proc/10/task/10/fdinfo/3", "flags:\t02\nmnt_id:\t10\n")
  expect find_writers() fails processes.Error.unknown_format(_)
}

test "a file that's open or mapped for writing is sighted, even if it has moved since the listing" {
  _ = spawn(10)
  open(10, 3, "data/jobs")
  open(10, 4, "data/lock", to_write: false, lock: "WRITE")
  open(10, 5, "elsewhere")
  fake_linux.map(10, "data/hulls/old/.7")
  folder = io.Folder.open_to_read("data")
  files = files_of(folder)
  names = Map.of(listing.list(folder, no_patterns).entries, entry => (entry.id, entry.name))
  if each(true, false) {
    for name in ["jobs", "hulls"] { io.rename("data/{name}", "./{name}") }
  }

  var seen = Sightings.new()
  _ = search(files, strict, edit seen)
  expect seen.open.map(id => names[id]) == ["jobs"]
  expect seen.mapped.map(id => names[id]) == ["hulls/old/.7"]
}

test "a sighting has the listing's id, where /proc gives the file another device" {
  fake_linux.map(spawn(10).pid, "data/jobs")
  folder = io.Folder.open_to_read("data")
  fake_linux.set_own_mounts("10 1 0:{0x77} / /\n")
  FileInfo.id_of.answer_next(:ok(unix.FileIdentity { mount: 10, created: none }))
  files = files_of(folder)
  jobs = listing.list(folder, no_patterns).entries[2]
  put("/proc/10/task/10/maps", "7f00-7f10 rw-s 0 00:77 {jobs.id.inode} /x\n")
  var seen = Sightings.new()
  _ = of_process(10, files, strict, edit seen)
  expect seen.mapped.keys() == [jobs.id]
}

// Where a file is, and its name in the data if a lock on it counts there.
table Place       | path: Str                | counts_as: Str? {
  top             | "data/report"            | "report"
  deep            | "data/hulls/old/8"       | "hulls/old/8"
  odd_name        | "data/a\nb (deleted)"    | "a\nb (deleted)"
  excluded        | "data/a.log"             | "a.log"
  allowed         | "data/b (deleted).log"   | none
  excluded_folder | "data/cache/old/x"       | none
  beside          | "data2/report"           | none
  same_ending     | "other/here/data/report" | none
}

// How its holder sees the disk: which folder is mounted, and where.
table View  | root: Str | point: Str {
  as_we_do  | "/"       | "/"
  container | "/here"   | "/mnt/my volume"
  own_root  | "/here"   | "/"
  sub_mount | "/"       | "/host"
}

test "whether a file has kept its name, and however it was reached, its lock counts the same" {
  (place, view) = (each(Place.all), each(View.all))
  (is_removed, is_locked) = (each(true, false), each(true, false))
  app = Application {
    folder: "data",
    exclusions: Patterns { wildcards: ["cache", "*.log"] },
    conditions: Conditions {
      ..strict,
      may_stay_locked: Patterns { wildcards: ["b (deleted).log"] },
    },
    given: [spawn(10)],
  }

  Fs.write_file(place.path, "")
  path = Path.inside(".", place.path) else panic("it's a plain path")
  open(10, 3, path, to_write: is_removed, lock: if is_locked { "WRITE" } else { "READ" })
  if is_removed { fake_linux.unlink(10, 3, path) }

  below = "/here/{place.path}".trim_prefix(view.root.trim_suffix("/"))
  ending = if is_removed { " (deleted)" } else { "" }
  fake_linux.show_path(10, 3, "{view.point.trim_suffix("/")}{below}{ending}")
  point = view.point.replace(" ", `\040`)
  put("/proc/10/task/10/mountinfo", fake_linux.mount_line(10, "data", view.root, point))

  var seen = Sightings.new()
  evidence = app.look(edit seen)
  if is_locked and place.counts_as is some(file) {
    expect evidence.holds == [Hold { pid: 10, file, way: :locked }]
    expect app.find_writers(evidence, edit seen) == app.given
  } else {
    expect evidence.holds == [] and app.find_writers(evidence, edit seen) == []
  }
}

test "a removed file is only the data's if it was in the same folder of the same disk" {
  app = Application { folder: "data", conditions: strict, given: [spawn(10)] }
  open(10, 3, "data/jobs", lock: "WRITE")
  fake_linux.unlink(10, 3, "data/jobs")

  // The data folder is itself a mount, of the disk's /volumes/dock.
  fake_linux.set_own_mounts(fake_linux.mount_line(1, "data", "/volumes/dock", "/here/data"))
  (mounts, shown, counts) = each(
    (fake_linux.mount_line(10, "data", "/volumes", "/srv"), "/srv/dock/jobs", true),
    (fake_linux.mount_line(10, "data", "/volumes/dock/jobs//deleted", "/db"), "/db", true),
    (fake_linux.mount_line(10, "data", "/volumes/dock2", "/here/data"), "/here/data/jobs", false),
    ("10 1 0:77 /volumes/dock /here/data\n", "/here/data/jobs", false),
  )

  put("/proc/10/task/10/mountinfo", mounts)
  fake_linux.show_path(10, 3, "{shown} (deleted)")
  var seen = Sightings.new()
  expect app.look(edit seen).holds.map(hold => hold.file) == if counts { ["jobs"] } else { [] }
}

fn lock_removed_files(names: [Str]) -> Application {
  given = [spawn(10)]
  for number, name in names {
    Fs.write_file("data/{name}", "")
    open(10, number, "data/{name}", lock: "WRITE")
    fake_linux.unlink(10, number, "data/{name}")
  }

  Application { folder: "data", conditions: strict, given }
}

test "whichever descriptors are closed before readlink runs, one run names all of the rest" {
  names: List<Str> = ["a", "b", "c", "d"]
  app = lock_removed_files(names)
  left = names.filter(_ => each(true, false))
  shown = names.map(name => "/here/data/{name} (deleted)")
  var targets = List<Str?>()
  for at, name in names {
    targets.push(if left.has(name) { shown[at] } else { none })
  }

  links = [0, 1, 2, 3].map(number => "/proc/10/task/10/fd/{number}")
  Exec.register("readlink", fake_linux.readlink_of(targets), links)
  var seen = Sightings.new()
  expect app.look(edit seen).holds.map(hold => hold.file).join("") == left.join("")
  expect Exec.calls.size == 1
}

test "a process that exits with many such locks costs one run of readlink" {
  app = lock_removed_files(["a", "b", "c", "d", "e", "f", "g", "h"])
  for number in 0..8 {
    script = Script { steps: [:stdout("77\0".repeat(8))], code: 1 }
    Exec.register("readlink", script, ["/proc/10/task/10/fd/{number}"])
  }

  var seen = Sightings.new()
  expect app.look(edit seen).holds == [] and Exec.calls.size == 1
}

test "a readlink that's missing or unfit fails the search, and isn't taken for no lock" {
  app = lock_removed_files(["a"])
  script = each(
    Script { runnable: false },
    Script { steps: [:stderr("unknown option")], code: 1 },
    Script { steps: [:stdout("/here/data/a (deleted)\n")] },
  )

  Exec.register("readlink", script, ["/proc/10/task/10/fd/0"])
  var seen = Sightings.new()
  expect app.look(edit seen) fails removed.NotRead { .. }
  expect find_writers() fails removed.NotRead { .. }
}

test "whichever one call fails as a process is read, its lock on a removed file is still found" {
  _ = lock_removed_files(["a"])
  folder = io.Folder.open_to_read("data")
  files = files_of(folder)
  call = each(0..=50)
  Fs.failing_calls = [call]
  var seen = Sightings.new()
  expect of_process(10, files, strict, edit seen).map(hold => hold.file) == ["a"]
  expect call < 50 or Fs.failing_calls != []
}
