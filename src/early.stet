// The copies that are made while the application runs, and the rule for which of them can stay.
// Each is named for its file's device and inode, and only gets a path once a pause has succeeded.
// So nothing that was removed, renamed or replaced meanwhile can leave a name in the backup.
import file_details
import io
import system { FileTime }
import tasks
import ./copying
import ./listing { Entry, FileId, Patterns }
import ./sightings { Sightings }

// On a disk with coarse times, a file that changed more recently could change again unnoticed.
const settling_time = 2s

pub type EarlyCopies {
  folder: io.Folder,
  pub readonly in_pause: Patterns,
  // Each file that has a whole copy, as it was before it was read.
  pub readonly originals: Map<FileId, Entry> = Map(),
}

// `folder` is empty, and `in_pause` covers the files that are never copied ahead.
pub fn EarlyCopies.new(take folder: io.Folder, in_pause: Patterns) -> EarlyCopies {
  EarlyCopies { folder, in_pause }
}

// No file in the listing has a copy unless it's as it was before it was read, has never been seen
// mapped, and isn't one that the user wants copied in the pause.
pub spec fn EarlyCopies.can_all_stay(self, entries: [Entry], sightings: Sightings) -> Bool {
  every entry in entries {
    not @originals.has(entry.id) or @is_good_for(entry, sightings)
  }
}

pub spec fn EarlyCopies.is_good_for(self, entry: Entry, sightings: Sightings) -> Bool {
  @originals.get(entry.id) is some(original)
    and original.id == entry.id
    and original.kind == :file
    and entry.kind == :file
    and original.size == entry.size
    and original.modified == entry.modified
    and original.changed == entry.changed
    and not sightings.mapped.has(entry.id)
    and not @in_pause.covers(entry.name)
}

// Everything but a folder is in `left` just if it has no early copy.
pub spec fn EarlyCopies.complete(self, left: [Entry], entries: [Entry]) -> Bool {
  every entry in entries {
    entry.kind == :folder or left.has(entry) != @originals.has(entry.id)
  }
}

fn name_of_copy(id: FileId) -> Text { "{id.device}-{id.inode}" }

fn is_same(earlier: Entry, later: Entry) -> Bool {
  (later.id, later.kind, later.size, later.modified, later.changed)
    == (earlier.id, earlier.kind, earlier.size, earlier.modified, earlier.changed)
}

fn is_settled(file: Entry) -> Bool { file.changed <= FileTime.of(Clock.now() - settling_time) }

// Whether a change to it can be trusted to show in its times.
fn EarlyCopies.trusts(self, entry: Entry, sightings: Sightings) -> Bool {
  entry.kind is :file and not sightings.mapped.has(entry.id) and not @in_pause.covers(entry.name)
}

fn EarlyCopies.may_stay(self, entry: Entry, sightings: Sightings) -> Bool {
  claim result == @is_good_for(entry, sightings)

  @originals.get(entry.id) is some(original)
    and is_same(original, entry)
    and @trusts(entry, sightings)
}

// Returns the files that have no copy, and are trusted under all of their names.
fn EarlyCopies.wanted(self, entries: [Entry], sightings: Sightings) -> List<Entry> {
  barred = Set.of(entries.filter(entry => not @trusts(entry, sightings)).map(entry => entry.id))
  entries.filter(entry => not barred.has(entry.id) and not @originals.has(entry.id))
}

// Whether a round could copy anything, and so is worth a search for writers.
pub fn EarlyCopies.wants_any(self, entries: [Entry], sightings: Sightings) -> Bool {
  @wanted(entries, sightings).any(file => is_settled(file))
}

// Makes a round of copies, or as much of one as there's time for, and returns whether it tried to
// copy anything. `sightings` includes a search that was made after `entries` were listed.
pub fn EarlyCopies.copy_round(
  edit self,
  source: io.Folder,
  entries: [Entry],
  sightings: Sightings,
  deadline: MonotonicTime,
) -> Bool {
  // A file is only read if its change time is 2 s old, and nothing else rules it out.
  claim before try_to_copy(_, file, _, _) {
    not sightings.open.has(file.id)
      and not sightings.mapped.has(file.id)
      and not (old @in_pause).covers(file.name)
      and any Clock.now() returned now { file.changed <= FileTime.of(now - 2s) }
  }

  // Only a copy that was finished is ever counted on.
  claim every id, file in @originals {
    (old @originals).get(id) == file or try_to_copy(file: file) returned true
  }

  claim never uses files except [files.read, copying.copy_file, io.Folder.remove]
  claim before copying.copy_file(_, _, target, _, _) { identical(target, old @folder) }
  claim before io.Folder.remove(target, _, _) { identical(target, old @folder) }

  var has_tried = false
  for file in @wanted(entries, sightings) {
    if not tasks.yield_now() { fail source.error(file.name, :canceled) }
    if Clock.monotonic() >= deadline { break }
    if @originals.has(file.id) or sightings.open.has(file.id) or not is_settled(file) { continue }

    has_tried = true
    if try_to_copy(source, file, @folder, deadline) { @originals[file.id] = file }
  }

  has_tried
}

// Returns false, and leaves nothing in `target`, if the file has to wait for the pause.
fn try_to_copy(source: io.Folder, file: Entry, target: io.Folder, deadline: MonotonicTime) -> Bool {
  claim if succeeds and result { copying.copy_file(size: file.size) returned _ }

  original = open_if_same(source, file) else return false
  copying.copy_file(original, file.size, target, name_of_copy(file.id), deadline) catch e {
    match e {
      // If there's time left, it's the disk that didn't answer, or the run was interrupted.
      copying.OutOfTime(_) => if Clock.monotonic() < deadline { fail original.error(:busy) }
      io.Error(error) => if error.reason is not :changed { fail error }
    }

    target.remove(name_of_copy(file.id), durable: false)
    return false
  }

  true
}

// A file that has changed since it was listed may have a writer that the search came too early for.
fn open_if_same(source: io.Folder, file: Entry) -> io.File? {
  original = source.open(file.name) catch e {
    // A save can cause any of these. If one lasts, the pause meets it too.
    if e.reason is :missing | :not_folder | :link | :is_folder | :not_file | :denied | :busy {
      return none
    }

    fail e
  }

  if is_same(file, Entry.of(file.name, file_details.metadata_of(original))) {
    original
  } else {
    none
  }
}

// Removes each copy that can't stand for a file in this listing, and returns whether there was one.
pub fn EarlyCopies.discard_stale(edit self, entries: [Entry], sightings: Sightings) -> Bool {
  claim if succeeds { @can_all_stay(entries, sightings) }

  // A copy that's good for a listed file, under all of its names, is never thrown away.
  claim every entry in entries {
    @originals.has(entry.id) or any other in entries {
      other.id == entry.id and not (old self).is_good_for(other, sightings)
    }
  }

  claim never uses files except [io.Folder.remove]
  claim before io.Folder.remove(target, _, _) { identical(target, old @folder) }

  listed = Set.of(entries.map(entry => entry.id))
  barred = Set.of(entries.filter(entry => not @may_stay(entry, sightings)).map(entry => entry.id))
  had = @originals.keys()
  @originals.retain((id, _) => listed.has(id) and not barred.has(id))
  stale = had.filter(id => not @originals.has(id))
  for id in stale { @folder.remove(name_of_copy(id), durable: false) }
  not stale.is_empty()
}

// Returns what a pause has to copy: all that has no early copy, and just the folders that it's in.
pub fn EarlyCopies.left_of(self, entries: [Entry]) -> List<Entry> {
  claim @complete(result, entries)

  var needed = Set<Text>()
  for entry in entries {
    if entry.kind is not :folder and not @originals.has(entry.id) {
      needed.extend(listing.folders_above(entry.name))
    }
  }

  entries.filter(entry => {
    if entry.kind is :folder { needed.has(entry.name) } else { not @originals.has(entry.id) }
  })
}

// Completes a draft that has what `left_of` returned for these entries.
pub fn EarlyCopies.move_into(self, draft: io.Folder, entries: [Entry]) {
  var first_names = Map<FileId, Text>()
  for entry in entries {
    if entry.kind is :folder {
      if not entry.name.is_empty() { draft.make_folders(entry.name, mode: 0o700, durable: false) }
    } else if first_names.get(entry.id) is some(first) {
      file_details.make_hard_link_in(draft, first, entry.name)
    } else if @originals.has(entry.id) {
      @folder.rename(name_of_copy(entry.id), entry.name, durable: false, into: draft)
      first_names[entry.id] = entry.name
    }
  }
}
