import system { FakeDisk, FileTime }

with Fs, Disk, FileInfo, FileControl = FakeDisk.new()

fn list(path: Path) -> List<Entry> {
  listing.list(io.Folder.open_to_read(path), listing.Patterns {}).entries
}

fn copy_data(to: Path, time: Duration = 1m) {
  (entries, target) = (list("data"), io.Folder.open_or_create(to))
  copy_contents(io.Folder.open_to_read("data"), target, entries, Clock.monotonic() + time)
  copy_metadata(target, entries)
}

fn describe(entry: Entry) -> Text {
  "{entry.name} {entry.kind} {entry.mode} {entry.user} {entry.group} {entry.modified}"
}

test "a copy has the same bytes, on the same disk or another" {
  contents = List.filled_by(each(0, 5, chunk_bytes + 1), i => u8(i % 251))
  Fs.files["data/hulls/7"] = contents
  target: Path = if each(true, false) { "copy" } else { "/tmp/copy" }
  copy_data(target)
  expect io.read("{target}/hulls/7") == contents
}

test "a copy keeps owners, modes, times, links and empty folders" {
  Fs.files["data/jobs"] = [1]
  io.make_folders("data/empty")
  file_details.make_symlink("/etc/passwd", "data/link")
  file_details.make_hard_link("data/jobs", "data/twin")
  file_details.chown("data/jobs", 7, 8)
  file_details.chmod("data/jobs", 0o4750)
  file_details.set_times("data/jobs", FileTime.from_seconds(9), FileTime.from_seconds(9))
  copy_data("copy")
  expect list("copy").map(describe) == list("data").map(describe)
  expect file_details.link_target("copy/link") == "/etc/passwd".bytes
  expect io.is_same_file("copy/jobs", "copy/twin")
}

test "a symbolic link with two names is still one link" {
  Fs.files["data/jobs"] = [1]
  data = io.Folder.open_to_edit("data")
  file_details.make_symlink_below(data, "fresh", "jobs")
  file_details.make_hard_link_in(data, "fresh", "hulls")
  copy_data("copy")
  [_, fresh, hulls, _] = list("copy") else panic("there are three names")
  expect hulls.id == fresh.id and hulls.kind == :link
}

test "a copy that can't keep its owner isn't set-id, and a folder stays removable" {
  Fs.files["data/tool"] = []
  [folder, tool] = list("data") else panic("there's one file")
  expect mode_of_copy(Entry { ..tool, mode: 0o6755 }, false) == 0o755
  expect mode_of_copy(Entry { ..folder, mode: 0o555 }, true) == 0o755
}

// Copies as user 1000, who is also a member of group 8. The fake disk knows one group at a time.
fn copy_as_member() {
  (Fs.user, Fs.group) = (1000, 1000)
  (entries, target) = (list("data"), io.Folder.open_or_create("copy"))
  copy_contents(io.Folder.open_to_read("data"), target, entries, Clock.monotonic() + 1m)
  Fs.group = 8
  copy_metadata(target, entries)
}

test "a colleague's file keeps its group, if this user is in that" {
  Fs.files["data/jobs"] = [1]
  file_details.chown("data/jobs", 7, 8)
  copy_as_member()
  expect list("copy")[1].group == 8
}

test "each kind of entry keeps what this user may set, and is only set-id if that's everything" {
  Fs.files["data/jobs"] = [1]
  file_details.make_symlink("jobs", "data/link")
  (at, user, group) = (each(0..3), each(7, 1000), each(8, 9))
  original = list("data")[at]
  mode = if original.kind is :link { none } else { some(0o6775) }
  data = io.Folder.open_to_edit("data")
  file_details.set_metadata(data, original.name, mode, user: user, group: group)
  copy_as_member()

  copied = list("copy")[at]
  expect (copied.user, copied.group) == (1000, if group == 8 { 8 } else { 1000 })
  expect mode is none or copied.mode == if (user, group) == (1000, 8) { 0o6775 } else { 0o775 }
}

test "a folder stays this user's own until all that's in it has its metadata" {
  Fs.files["data/hulls/old/7"] = []
  entries = list("data").map(entry => Entry { ..entry, user: entry.name.size })
  target = io.Folder.open_or_create("copy")
  copy_contents(io.Folder.open_to_read("data"), target, entries, Clock.monotonic() + 1m)
  copy_metadata(target, entries)

  // Each owner's number is the length of the path.
  expect FileControl.chown_in.calls.filter_map(call => call.args.user) == [11, 9, 5, 0]
}

test "a named pipe is left out" {
  io.make_folders("data")
  file_details.make_pipe("data/control", 0o600)
  copy_data("copy")
  expect io.list_names("copy") == []
}

test "copying ends at the deadline, or when the disk is full" {
  Fs.files["data/jobs"] = List.filled(10_000, u8(1))
  expect copy_data("late", 0s) fails OutOfTime {}
  Fs.free_bytes = 5000
  expect copy_data("full") fails io.Error { reason: :full, .. }
}

test "the deadline is minded inside a large file, and among entries that have no bytes" {
  if each(true, false) {
    Fs.files["data/jobs"] = List.filled(chunk_bytes * 3, u8(1))
    expect copy_data("copy", 3ms) fails OutOfTime {}
  } else {
    io.make_folders("data/empty")
    expect copy_data("copy", 0s) fails OutOfTime {}
  }
}

test "files with one inode number on two disks are copied apart, and are private at first" {
  Fs.files["data/a"] = [1]
  Fs.files["data/b"] = [2]
  [top, a, b] = list("data") else panic("there are two files")
  entries = [top, a, Entry { ..b, id: FileId { device: a.id.device + 1, inode: a.id.inode } }]
  target = io.Folder.open_or_create("copy")
  copy_contents(io.Folder.open_to_read("data"), target, entries, Clock.monotonic() + 1m)
  expect io.read("copy/b") == [2] and list("copy")[2].mode == 0o600
}
