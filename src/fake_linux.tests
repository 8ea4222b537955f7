// A stand-in for Linux's processes, for other modules' tests. It keeps /proc on the fake disk.
import io
import ./processes { ProcessId }

pub fn put(path: Path, text: Str) { io.save(path, text, durable: false) }

pub fn spawn(pid: Int, start_time: Int = 100) -> ProcessId {
  add_thread(pid, pid)
  put("/proc/{pid}/status", status(pid, pid, "S", 0))
  put("/proc/{pid}/stat", "{pid} (app) S 1 {pid} {pid} 0 -1{" 0".repeat(13)} {start_time}\n")
  set_write_count(pid, 0)
  ProcessId { pid, start_time }
}

pub fn exit(pid: Int) { io.remove_tree("/proc/{pid}") }

pub fn add_thread(pid: Int, thread: Int) {
  folder: Path = "/proc/{pid}/task/{thread}"
  io.make_folders("{folder}/fdinfo")
  put("{folder}/maps", "")
  put("{folder}/mountinfo", "")
  set_state(pid, thread, "S")
}

fn status(pid: Int, thread: Int, state: Str, switches: Int) -> Text {
  "State:\t{state}\nTgid:\t{pid}\nPid:\t{thread}\n"
    + "voluntary_ctxt_switches:\t{switches}\nnonvoluntary_ctxt_switches:\t0\n"
}

pub fn set_state(pid: Int, thread: Int, state: Str, switches: Int = 0) {
  put("/proc/{pid}/task/{thread}/status", status(pid, thread, state, switches))
}

pub fn set_write_count(pid: Int, calls: Int) {
  put("/proc/{pid}/io", "wchar: {calls}\nsyscw: {calls}\n")
}
