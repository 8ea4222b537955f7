import system { FakeDisk }
import unix { FakeProcess }
import ./fake_linux { open, put, spawn }

fn disk() -> FakeDisk {
  var disk = FakeDisk.new()
  for path in ["data/jobs", "data/lock", "elsewhere"] { disk.files[path] = [] }
  disk
}

with Fs, Disk, FileInfo, FileControl = disk(), Process = FakeProcess.new()

fn data_files(folder: io.Folder) -> DataFiles {
  DataFiles.new(folder, listing.list(folder, listing.Patterns {}))
}

fn held_by(pid: Int) -> List<Hold> { data_files(io.Folder.open_to_read("data")).held_by(pid) }
fn find_writers() -> List<ProcessId> { data_files(io.Folder.open_to_read("data")).find_writers() }

test "descriptors, write locks and mappings are holds" {
  _ = spawn(10)
  open(10, 3, "data/jobs")
  open(10, 4, "data/lock", to_write: false, lock: "WRITE")
  fake_linux.map(10, "data/jobs")
  expect held_by(10).map(hold => "{hold.file} {hold.way.name}")
    == ["jobs open", "lock locked", "jobs mapped"]
}

test "a process that reads the data, or writes elsewhere, isn't a writer" {
  (_, writer) = (spawn(10), spawn(20))
  open(10, 3, "data/jobs", to_write: false, lock: "READ")
  open(10, 4, "elsewhere", lock: "WRITE")
  open(20, 3, "data/jobs")
  expect find_writers() == [writer]
  fake_linux.close(20, 3)
  expect find_writers() == []
}

test "the same inode on another device is another file, unless that's the data's own mount" {
  _ = spawn(10)
  open(10, 3, "data/jobs")
  mounts = "10 1 0:77 / /\n"
  put("/proc/10/task/10/mountinfo", mounts)
  expect held_by(10) == []

  put("/proc/{spawn(Process.pid()).pid}/mountinfo", mounts)
  FileInfo.id_of.answer_next(:ok(unix.FileIdentity { mount: 10, created: none }))
  expect held_by(10) == [Hold { pid: 10, file: "jobs", way: :open }]
}

test "the search passes over a process that can't be inspected, but asking about it fails" {
  _ = spawn(10)
  Fs.denied = ["/proc/10/task/10/fdinfo"]
  expect find_writers() == []
  expect held_by(10) fails io.Error { reason: :denied, .. }
}

test "an inode that has left the data folder since the listing doesn't count" {
  _ = spawn(10)
  folder = io.Folder.open_to_read("data")
  files = data_files(folder)
  io.rename("data/jobs", "elsewhere")
  open(10, 3, "elsewhere")
  expect files.find_writers() == []
}
