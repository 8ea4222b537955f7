import file_details
import system { FakeDisk }

with Fs, Disk, FileInfo, FileControl = FakeDisk.new()

fn add_file(name: Str, mode: Int) {
  data = io.Folder.open_or_create("data")
  data.save(name, "x")
  file_details.set_metadata(data, name, mode: mode)
}

fn whole_data(skips_unreadable: Bool = true) -> Remainder {
  listed = listing.list(io.Folder.open_to_read("data"), listing.Patterns {})
  Remainder.new(listed.entries, skips_unreadable)
}

fn Remainder.skip_in_data(edit self, time: Duration = 1m) {
  @skip_unreadable(io.Folder.open_to_read("data"), Clock.monotonic() + time)
}

test "a file is skipped just if that was asked for, and the system won't let it be read" {
  (mode, is_asked, is_root) = (each(0, 0o300, 0o400), each(true, false), each(true, false))
  add_file("notes", mode)
  file_details.make_symlink("notes", "data/link")
  Fs.ignores_modes = is_root
  var left = whole_data(is_asked)
  left.skip_in_data()

  copied = left.to_copy().map(entry => entry.name)
  if is_asked and mode != 0o400 and not is_root {
    expect left.skipped_paths() == ["notes"] and copied == ["", "link"]
  } else {
    expect left.skipped_paths() == [] and copied == ["", "link", "notes"]
  }
}

test "a file that can't be opened for another reason isn't skipped" {
  add_file("notes", 0o600)
  var left = whole_data()
  source = io.Folder.open_to_read("data")
  Disk.open.answer_next(:failed(each(:other, :missing, :busy, :too_many)))
  expect left.skip_unreadable(source, Clock.monotonic() + 1m) fails io.Error { .. }
  expect left.skipped.is_empty()
}

test "the search for unreadable files ends at the deadline" {
  add_file("notes", 0)
  var left = whole_data()
  expect left.skip_in_data(0s) fails copying.OutOfTime {}
  expect left.skipped.is_empty()
}

test "skipped paths are in byte order, whatever their depth and even if they aren't UTF-8" {
  io.make_folders("data/a")
  (low, high) = (system.decode_file_name([0x80]), system.decode_file_name([0xff]))
  paths: List<Text> = ["Z", "a.b", "a/b", "a0", low, "é", "😀", high]
  for path in reverse paths { add_file(path, 0) }
  var left = whole_data()
  left.skip_in_data()
  expect left.skipped_paths() == paths
}
