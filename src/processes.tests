import system { FakeDisk }
import ./fake_linux { add_thread, put, set_state, spawn }

with Fs, Disk, FileInfo, FileControl = FakeDisk.new()

test "a new process with the same pid isn't taken for the old one" {
  first = spawn(10)
  fake_linux.exit(10)
  expect identify([10]) fails Error.missing(10)
  _ = spawn(10, start_time: 200)
  expect first.threads() == []
}

test "a process lives on after its first thread" {
  process = spawn(10)
  add_thread(10, 11)
  set_state(10, 10, "Z")
  expect process.threads().map(thread => thread.id) == [11]
}

test "a thread's id isn't taken for its process's" {
  put("/proc/{spawn(11).pid}/status", fake_linux.status(10, 11, "S", 0))
  expect identify([11]) fails Error.is_thread(11, 10)
}
