import exec { FakeStreams, Scripts }
import system { FakeDisk }
import unix { FakeProcess }
import ./fake_linux

with Fs, Disk, FileInfo, FileControl = FakeDisk.new(),
  Process = FakeProcess.new(),
  Exec, Scripts = fake_linux.programs(),
  Net = FakeStreams.new()

test "time that went on other work adds nothing to the quiet" {
  Fs.write_file("data/jobs", "0")
  conditions = quiet.Conditions { quiet_for: 1s }
  app = Application { folder: "data", conditions, given: [fake_linux.spawn(10)] }
  var watcher = Observer.new(app)
  watcher.watch_for(500ms)
  age = watcher.rhythm.age
  _ = tasks.sleep(1m)
  watcher.skip_time()
  watcher.look_again()
  expect watcher.rhythm.age == age
}
