// What's left for one pause to copy, and which of those files it skips as unreadable.
import io
import system
import ./copying
import ./listing { Entry }

pub type Remainder {
  pub readonly entries: List<Entry>,
  pub readonly skips_unreadable: Bool,
  pub readonly skipped: Set<Text> = Set(),  // paths below the data folder
}
  // Nothing is skipped unless the user asked for that.
  claim @skips_unreadable or @skipped.is_empty()

pub fn Remainder.new(take entries: List<Entry>, skips_unreadable: Bool) -> Remainder {
  Remainder { entries, skips_unreadable }
}

// Each skipped path is that of a regular file, which the system has refused to open.
pub spec fn Remainder.skips_only_denied(self) -> Bool {
  every path in @skipped { @is_denied_file(path) }
}

spec fn Remainder.is_denied_file(self, path: Str) -> Bool {
  any entry in @entries { entry.name == path and entry.kind == :file }
    and is_denied(_, path) returned true
}

// `part` is all of `entries` but those that a search for unreadable files has skipped.
pub spec fn is_readable_part(part: [Entry], entries: [Entry]) -> Bool {
  any Remainder.skip_unreadable(searched, _, _) returned _ {
    searched.entries == entries and part == searched.to_copy()
  }
}

// Marks the files that have to be skipped, and copies the rest into the empty folder `draft`.
pub fn Remainder.copy_into(
  edit self,
  draft: io.Folder,
  source: io.Folder,
  deadline: MonotonicTime,
) {
  @skip_unreadable(source, deadline)
  copying.copy_contents(source, draft, @to_copy(), deadline)
}

// This is a step apart from copying, so that no refusal in TO can be taken for one in the data.
fn Remainder.skip_unreadable(edit self, source: io.Folder, deadline: MonotonicTime) {
  claim every path in @skipped { (old @skipped).has(path) or @is_denied_file(path) }
  claim before is_denied(folder, _) { identical(folder, source) }

  // Each file that it doesn't skip has been opened.
  claim if succeeds and @skips_unreadable {
    every entry in @entries {
      entry.kind != :file or @skipped.has(entry.name) or is_denied(_, entry.name) returned false
    }
  }

  if not @skips_unreadable { return }
  for entry in @entries {
    if Clock.monotonic() >= deadline { fail copying.OutOfTime {} }
    if entry.kind is :file and is_denied(source, entry.name) { @skipped.add(entry.name) }
  }
}

// Only the system can say, since a mode doesn't tell of ACLs or of root's rights.
fn is_denied(source: io.Folder, path: Str) -> Bool {
  claim if succeeds and result { Disk.open(mode: :read) returned :failed(:denied) }
  claim if succeeds and not result { Disk.open(mode: :read) returned :ok(_) }

  // `source.open` looks into each refusal, which takes too long if there are very many.
  source.with_parent(path, (parent, name) => {
    match Disk.open(parent.handle.entry(system.raw_name_bytes(name)), :read, :private) {
      :ok(_) => false
      :failed(:denied) => true
      :failed(reason) => fail reason
    }
  })
}

pub fn Remainder.without_skipped(self, entries: [Entry]) -> List<Entry> {
  claim every entry in entries { result.has(entry) != @skipped.has(entry.name) }

  entries.filter(entry => not @skipped.has(entry.name))
}

pub fn Remainder.to_copy(self) -> List<Entry> { @without_skipped(@entries) }

// These are in the order of the bytes that they have on the disk.
pub fn Remainder.skipped_paths(self) -> List<Text> {
  claim result.size == @skipped.size and every path in @skipped { result.has(path) }

  @skipped.keys().sorted_by(path => system.raw_name_bytes(path))
}
