// Turns the draft of an attempt that succeeded into the backup. The application is running by then.
import io
import ./copying
import ./destination { Destination }
import ./early { EarlyCopies }
import ./links
import ./listing { Entry, Tally }
import ./permissions { NothingReadable, NothingToCopy, Permissions }
import ./remainder { Remainder }

// What the user is told of a backup that was kept.
pub data Report {
  files: Size,
  paused_for: Duration,
  in_pause: Tally,
  skipped: List<Text>,
  outward_links: List<Text>,
}

// `listed` is the data as it stood in the pause, and `left` the part of it that the pause dealt
// with.
pub fn finish(
  to: Destination,
  draft: io.Folder,
  listed: [Entry],
  left: Remainder,
  copies: EarlyCopies,
  permissions: Permissions,
  paused_for: Duration,
) -> Report {
  // The draft is first given the early copies and the metadata of that very listing, less the files
  // that the pause skipped.
  claim before Destination.keep_draft {
    last EarlyCopies.move_into(moved, completed, entries) returned _
      and identical(moved, copies)
      and identical(completed, draft)
      and entries == left.without_skipped(listed)
  }

  claim before Destination.keep_draft {
    last copying.copy_metadata(finished, entries) returned _
      and identical(finished, draft)
      and entries == left.without_skipped(listed)
  }

  // However many were skipped, a copy that has no files doesn't replace a backup that has some.
  claim before Destination.keep_draft {
    permissions.allows_empty
      or last Destination.has_file(to) returned false
      or any entry in listed { entry.kind == :file and not left.skipped.has(entry.name) }
  }

  claim if fails NothingReadable { .. } { permissions.protect_backup() }
  claim if fails NothingToCopy {} {
    permissions.protect_backup() and not listing.has_file(listed)
  }

  claim if succeeds {
    Destination.keep_draft called and result.skipped == left.skipped_paths()
  }

  // Links are only followed once the copy is kept, so that adds nothing to a pause.
  claim before links.leading_out { Destination.keep_draft returned _ }

  claim never uses files except [
    files.read,
    EarlyCopies.move_into,
    copying.copy_metadata,
    Destination.keep_draft,
  ]

  kept = left.without_skipped(listed)
  skipped = left.skipped_paths()
  permissions.refuse_empty_copy(to, kept, skipped)

  copies.move_into(draft, kept)
  copying.copy_metadata(draft, kept)
  to.keep_draft()
  Report {
    files: kept.count(entry => entry.kind is :file),
    paused_for,
    in_pause: listing.tally(left.to_copy()),
    skipped,
    outward_links: links.leading_out(draft, kept, to.data_path),
  }
}
