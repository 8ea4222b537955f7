// A stand-in for Linux's processes, for other modules' tests. It keeps /proc on the fake disk.
import exec { FakeExec, Script, Scripts }
import file_details
import io
import unix
import ./processes { ProcessId }

with Exec, Scripts = programs()

pub fn put(path: Path, text: Str) { io.save(path, text, durable: false) }

// Plays `readlink` as process 77, for links with these targets that are each followed by
// /proc/self.
pub fn readlink_of(targets: [Str?]) -> Script {
  lines = targets.flat_map(target => if target is some(path) { [path, "77"] } else { ["77"] })
  output = lines.join("\0") + "\0"
  Script { steps: [:stdout(output)], code: if targets.has(none) { 1 } else { 0 } }
}

// Until `show_path` is called, `readlink` finds that the one descriptor it's asked about is closed.
pub fn programs() -> FakeExec {
  var fake = FakeExec.new()
  fake.register("readlink", readlink_of([none]))
  fake
}

pub fn spawn(pid: Int, start_time: Int = 100) -> ProcessId {
  add_thread(pid, pid)
  put("/proc/{pid}/status", status(pid, pid, "S", 0))
  put("/proc/{pid}/stat", "{pid} (app) S 1 {pid} {pid} 0 -1{" 0".repeat(13)} {start_time}\n")
  set_write_count(pid, 0)
  ProcessId { pid, start_time }
}

// Makes the process a job of a shell that has a terminal. The shell is process 5.
pub fn make_shell_job(pid: Int, is_foreground: Bool) {
  terminal = "34816 {if is_foreground { pid } else { 5 }}{" 0".repeat(13)} 100\n"
  put("/proc/{spawn(5).pid}/stat", "5 (sh) S 1 5 5 {terminal}")
  put("/proc/{pid}/stat", "{pid} (app) S 5 {pid} 5 {terminal}")
}

// Gives a process that has no terminal its name and its place among the others.
pub fn place(pid: Int, parent: Int, group: Int, session: Int, name: Str = "app") {
  put("/proc/{pid}/stat", "{pid} ({name}) S {parent} {group} {session} 0 -1{" 0".repeat(13)} 100\n")
}

pub fn exit(pid: Int) { io.remove_tree("/proc/{pid}") }

pub fn add_thread(pid: Int, thread: Int) {
  folder: Path = "/proc/{pid}/task/{thread}"
  io.make_folders("{folder}/fdinfo")
  put("{folder}/maps", "")
  put("{folder}/mountinfo", "")
  set_state(pid, thread, "S")
}

pub fn status(pid: Int, thread: Int, state: Str, switches: Int) -> Text {
  "State:\t{state}\nTgid:\t{pid}\nPid:\t{thread}\n"
    + "voluntary_ctxt_switches:\t{switches}\nnonvoluntary_ctxt_switches:\t0\n"
}

pub fn set_state(pid: Int, thread: Int, state: Str, switches: Int = 0) {
  put("/proc/{pid}/task/{thread}/status", status(pid, thread, state, switches))
}

pub fn set_write_count(pid: Int, calls: Int) {
  put("/proc/{pid}/io", "wchar: {calls}\nsyscw: {calls}\n")
}

// Returns the major and minor numbers of a file's device, and its inode.
fn numbers_of(path: Path) -> (Int, Int, Int) {
  file = file_details.metadata(path, true) else panic("the test made this file")
  (file.device >> 8, file.device & 0xff, file.inode)
}

// Gives the process a descriptor, on a mount of its own. `lock` is READ or WRITE.
pub fn open(pid: Int, number: Int, path: Path, to_write: Bool = true, lock: Str? = none) {
  (major, minor, inode) = numbers_of(path)
  var info = "flags:\t0{if to_write { 2 } else { 0 }}\nmnt_id:\t{pid}\nino:\t{inode}\n"
  if lock is some(kind) { info.add("lock:\t1: POSIX  ADVISORY  {kind} {pid} 0 EOF\n") }
  put("/proc/{pid}/task/{pid}/mountinfo", "{pid} 1 {major}:{minor} / /\n")
  put("/proc/{pid}/task/{pid}/fdinfo/{number}", info)
}

// Says which folder of the disk that has `path` a process sees, and where.
pub fn mount_line(id: Int, path: Path, root: Str = "/", point: Str = "/") -> Text {
  (major, minor, _) = numbers_of(path)
  "{id} 1 {major}:{minor} {root} {point}\n"
}

pub fn set_own_mounts(lines: Str) {
  io.make_folders("/proc/{Process.pid()}")
  put("/proc/{Process.pid()}/mountinfo", lines)
}

// Gives a descriptor the path that /proc shows for it.
pub fn show_path(pid: Int, number: Int, shown: Str) {
  folder = io.Folder.open_or_create("/proc/{pid}/task/{pid}/fd")
  folder.remove("{number}", durable: false)
  expect FileControl.any_link_in(shown, folder.handle, "{number}") is :done
  link = "/proc/{pid}/task/{pid}/fd/{number}"
  Exec.register("readlink", readlink_of([shown]), [link])
}

// Takes its name from the file that a descriptor is for. Its inode lives on, outside the data.
pub fn unlink(pid: Int, number: Int, path: Path) {
  set_own_mounts(mount_line(1, path))
  show_path(pid, number, "{io.real_path(path)} (deleted)")
  io.rename(path, "./unlinked-{pid}-{number}", durable: false)
}

pub fn close(pid: Int, number: Int) {
  io.remove("/proc/{pid}/task/{pid}/fdinfo/{number}", durable: false)
}

pub fn map(pid: Int, path: Path) {
  (major, minor, inode) = numbers_of(path)
  put("/proc/{pid}/task/{pid}/maps", "7f00-7f10 rw-s 0 {major.hex(2)}:{minor.hex(2)} {inode} /x\n")
}
