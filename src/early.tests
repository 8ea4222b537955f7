import sim
import system { FakeDisk }
import ./trees { describe }

with Fs, Disk, FileInfo, FileControl = FakeDisk.new()

const unseen = Sightings.new()

fn data() -> io.Folder { io.Folder.open_to_edit("data") }

fn list(path: Path = "data") -> List<Entry> {
  listing.list(io.Folder.open_to_read(path), Patterns {}).entries
}

fn id_of(name: Str) -> FileId {
  list().first_where(entry => entry.name == name)?.id else panic("the test made this file")
}

fn start(in_pause: List<Text> = []) -> EarlyCopies {
  for name in ["jobs", "hulls/1", "hulls/old/2"] { Fs.write_file("data/{name}", name) }
  file_details.make_hard_link("data/hulls/1", "data/twin")
  _ = tasks.sleep(3s)
  EarlyCopies.new(io.Folder.open_or_create("early"), Patterns { wildcards: in_pause })
}

fn EarlyCopies.copy_all(edit self, entries: [Entry], sightings: Sightings = unseen) {
  _ = @copy_round(data(), entries, sightings, Clock.monotonic() + 1m)
}

fn EarlyCopies.files_left(self) -> Text {
  @left_of(list()).filter(entry => entry.kind is :file).map(file => file.name).join(" ")
}

test "a pattern keeps back a file that it matches by any name, or by any folder above one" {
  (pattern, left) = each(
    ("nothing", ""),
    ("hull", ""),
    ("jobs", "jobs"),
    ("old", "hulls/old/2"),
    ("hulls/o*", "hulls/old/2"),
    ("twin", "twin hulls/1"),
    ("hulls", "twin hulls/1 hulls/old/2"),
    ("*", "jobs twin hulls/1 hulls/old/2"),
    ("", "jobs twin hulls/1 hulls/old/2"),
  )

  var copies = start([pattern])
  copies.copy_all(list())
  expect copies.files_left() == left and not copies.wants_any(list(), unseen)
}

test "a file is only copied once its change time is 2 s old" {
  sim.set_max_delay(0ms)
  var copies = start()
  Fs.write_file("data/jobs", "new")
  (entries, source, age) =
    (list().filter(entry => entry.name == "jobs"), data(), each(1999ms, 2001ms))
  _ = tasks.sleep(entries[0].changed.moment() + age - Clock.now())
  expect copies.copy_round(source, entries, unseen, Clock.monotonic() + 1m) == (age > 2s)
  expect copies.originals.size == if age > 2s { 1 } else { 0 }
  expect not is_settled(Entry { ..entries[0], changed: FileTime.of(Clock.now() + 1h) })
}

test "a file that's open or mapped isn't copied, and only a mapping costs it a copy that it has" {
  var copies = start()
  (jobs, is_mapped) = (id_of("jobs"), each(false, true))
  var sightings = Sightings.new()
  if is_mapped { sightings.note_mapped(jobs) } else { sightings.note_open(jobs) }
  copies.copy_all(list(), sightings)
  expect copies.files_left() == "jobs"

  copies.copy_all(list())
  expect copies.discard_stale(list(), sightings) == is_mapped
  expect copies.files_left() == if is_mapped { "jobs" } else { "" }
}

test "a difference in any one of a file's identity, size and times removes its copy" {
  var copies = start()
  jobs = list()[2]
  copies.copy_all([jobs])
  expect not copies.discard_stale([Entry { ..jobs, name: "moved/jobs" }], unseen)
  later = each(
    Entry { ..jobs, id: FileId { ..jobs.id, inode: 999 } },
    Entry { ..jobs, id: FileId { ..jobs.id, device: 999 } },
    Entry { ..jobs, kind: :link },
    Entry { ..jobs, size: 5 },
    Entry { ..jobs, modified: FileTime.from_seconds(9) },
    Entry { ..jobs, changed: FileTime.from_seconds(9) },
  )

  expect copies.discard_stale([later], unseen) and io.list_names("early") == []
}

test "a copy follows its folder's new name, unless a pattern covers that" {
  var copies = start(["live"])
  copies.copy_all(list())
  (name, left) = each(("older", ""), ("live", "live/2"))
  data().rename("hulls/old", name)
  _ = copies.discard_stale(list(), unseen)
  expect copies.files_left() == left
}

test "a round that runs out of time, or whose file shrinks, leaves no part of a copy" {
  Fs.write_file("data/film", List.filled(3 << 20, u8(1)))
  var copies = start()
  is_late = each(true, false)
  _ = tasks.all(
    () => {
      copies.copy_round(
        data(),
        list()[1..2],
        unseen,
        Clock.monotonic() + if is_late { 2ms } else { 1m },
      )
    },
    () => {
      while not is_late and Disk.copy_range never called { _ = tasks.sleep(100us) }
      if not is_late { Fs.write_file("data/film", "") }
    },
  )

  expect copies.originals.is_empty() and io.list_names("early") == []
}

test "a disk that's full, failing or stuck fails the round" {
  var copies = start()
  Disk.copy_range.answer_next(each(:failed(:full), :failed(:other), :failed(:denied), :timed_out))
  expect copies.copy_all(list()) fails io.Error { .. }
}

table Place | path: Str {
  jobs      | "jobs"
  twin      | "twin"
  hulls     | "hulls"
  photo     | "hulls/1"
  old       | "hulls/old"
  deep      | "hulls/old/2"
  fresh     | "fresh"
}

type Step =
  | write(Place, u8)
  | remove(Place)
  | make_folder(Place)
  | make_link(Place)
  | rename(Place, Place)
  | hard_link(Place, Place)
  | age
  | round

type Steps = List<Step> where it.size <= 12

test "after any changes and rounds, the draft is the data, and no copy is left over" (
  steps: Steps,
) {
  var copies = start()
  copies.copy_all(list())
  for step in steps {
    if step is :round {
      _ = copies.discard_stale(list(), unseen)
      copies.copy_all(list())
    }

    // Many steps are impossible, such as writing to a folder.
    change(step) catch io.Error(_) {}
  }

  (entries, draft) = (list(), io.Folder.open_or_create("draft"))
  _ = copies.discard_stale(entries, unseen)
  copying.copy_contents(data(), draft, copies.left_of(entries), Clock.monotonic() + 1m)
  copies.move_into(draft, entries)
  copying.copy_metadata(draft, entries)
  expect describe("draft") == describe("data") and io.list_names("early") == []
}

fn change(step: Step) {
  match step {
    :write(place, byte) => data().open_to_write(place.path).write_at(0, [byte])
    :remove(place) => data().remove_tree(place.path)
    :make_folder(place) => data().make_folders(place.path)
    :make_link(place) => file_details.make_symlink_below(data(), place.path, "jobs")
    :rename(from, to) => data().rename(from.path, to.path)
    :hard_link(from, to) => file_details.make_hard_link_in(data(), from.path, to.path)
    :age => _ = tasks.sleep(3s)
    :round => {}
  }
}
