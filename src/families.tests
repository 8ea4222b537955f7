import system { FakeDisk }
import unix
import ./fake_linux { put, spawn }

with Fs, Disk, FileInfo, FileControl = FakeDisk.new()

test "a shell's foreground job is told from its background job" {
  job = spawn(10)
  is_foreground = each(false, true)
  fake_linux.make_shell_job(10, is_foreground)
  expect is_foreground_job(job) == is_foreground
}

test "a job's own child, or a program that has a terminal to itself, isn't a foreground job" {
  (process, parent) = (spawn(10), each("S 1 10 5", "S 1 4 4"))
  fake_linux.make_shell_job(10, true)
  put("/proc/5/stat", "5 (parent) {parent} 0 -1{" 0".repeat(14)}")
  expect not is_foreground_job(process)
}
