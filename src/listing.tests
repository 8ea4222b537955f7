import system { FakeDisk }
import tasks

fn disk() -> FakeDisk {
  var disk = FakeDisk.new()
  for name in ["jobs.db", "hulls/7.json", "logs/today", "hulls/debug.log"] {
    disk.files["data/{name}"] = copy "old".bytes
  }

  disk
}

with Fs, Disk, FileInfo, FileControl = disk()

fn list_data(exclusions: List<Text> = []) -> List<Entry> {
  list(io.Folder.open_to_read("data"), Patterns { wildcards: exclusions }).entries
}

test "a pattern is about the last name, unless it has a slash" {
  patterns = Patterns { wildcards: ["*.tmp", "hulls/draft-?"] }
  expect patterns.matches(each("a.tmp", ".tmp", "hulls/a.tmp", "hulls/draft-1"))
  expect Patterns { wildcards: ["lock"] }.matches("old/hulls/lock")
  expect not patterns.matches(each("", "a.tmp/b", "draft-1", "old/hulls/draft-1"))
}

test "a wildcard stands for any part of a name, and never for a slash" {
  path = "old/hulls/.7/a.json"
  start = each(0..path.size)
  end = each(start + 1..=path.size)
  wildcard = each("*", "?".repeat(end - start))
  pattern = "top/{path[..start]}{wildcard}{path[end..]}"
  expect Patterns { wildcards: [pattern] }.matches("top/{path}") == not path[start..end].has('/')
}

test "a folder comes before what it holds, and a link isn't followed" {
  file_details.make_symlink("hulls", "data/link")
  expect list_data(["logs", "*.log"]).map(entry => entry.name)
    == ["", "hulls", "jobs.db", "link", "hulls/7.json"]
}

test "excluding one folder's files doesn't exclude those of the folders in it" {
  for name in ["logs/today.txt", "logs/inspections/7.txt"] { Fs.write_file("data/{name}", []) }
  names = list_data(["logs/*.txt"]).map(entry => entry.name)
  expect names.filter(name => name.ends_with(".txt")) == ["logs/inspections/7.txt"]
}

test "a write shows even if it keeps the size and puts the time back" {
  earlier = list_data()
  expect list_data() == earlier

  modified = io.open("data/jobs.db").stat().modified
  io.open_to_write("data/jobs.db").write_at(0, "new")
  file_details.set_times("data/jobs.db", modified, modified)
  expect list_data() != earlier
}

test "a folder that can't be read isn't taken for an empty one" {
  file_details.chmod("data/hulls", 0)
  expect list_data() fails io.Error { reason: :denied, .. }
}

table Name | spelling: Str {
  plain    | "a"
  hidden   | ".b"
  logs     | "logs"
}

type Folders = List<Name> where it.size <= 4

test "every file is listed once, at any depth, unless it or a folder above it is excluded" (
  places: List<Folders>,
) {
  io.remove_tree("data")
  io.make_folders("data")
  var expected = Set<Text>()
  for folders in places + [[:plain, :hidden], [:hidden, :plain, :hidden], [:plain, :plain, :logs]] {
    path = folders.map(name => "{name.spelling}/").join("") + "file"
    Fs.write_file("data/{path}", [])
    if not folders.has(:logs) and not path.starts_with("a/.b/") { expected.add(path) }
  }

  files = list_data(["logs", "a/.b"]).filter(entry => entry.kind is :file)
  expect files.map(entry => entry.name).sorted() == expected.keys().sorted()
}

test "a folder that goes while the listing is made doesn't end it" {
  delay = 1ms * each(0..12)
  (entries, _) = tasks.all(
    () => list_data(),
    () => {
      _ = tasks.sleep(delay)
      io.Folder.open_to_edit("data").remove_tree("logs", durable: false)
    },
  )

  expect entries.any(entry => entry.name == "hulls/7.json")
}

test "of the largest files, the first path in byte order is chosen, however it's listed" {
  [top, _, file, ..] = list_data() else panic("jobs.db comes third")
  (first, second) = each<(List<u8>, List<u8>)>(
    (['a', '/', 'z'], ['b']),
    (['a', '.'], ['a', '/', 'b']),
    (['Z'], ['a']),
    (['a', '/', 0x80], ['a', '/', 0xc3, 0xa9]),
    ([0xf4, 0x8f, 0xbf, 0xbd], [0xff]),
  )

  tied = [first, second].map(name => Entry { ..file, name: system.decode_file_name(name), size: 9 })
  entries = [Entry { ..top, size: 99 }, Entry { ..file, name: "A" }] + each(tied, tied.reversed())
  expect largest_file(entries) == tied[0]
  expect largest_file([top]) is none
}
