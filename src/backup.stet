// The command `backup`, which tries one lull after another until a copy can be kept.
import system
import ./application { Application }
import ./copying
import ./destination { Destination }
import ./early { EarlyCopies }
import ./families
import ./finishing { Report, finish }
import ./links
import ./listing { Entry }
import ./observer
import ./pause
import ./permissions { ForegroundJob, NothingReadable, NothingToCopy, Permissions, UnnamedLauncher }
import ./preparation { Preparation, Schedule, has_rested_for }
import ./processes { ProcessId }
import ./quiet { Objection }
import ./remainder { Remainder }
import ./removed
import ./sightings { Sightings }
import ./watchdog { Watchdog }

pub type Outcome = kept(Report) | no_quiet_moment(Objection?) | out_of_attempts

pub fn run(
  app: Application,
  schedule: Schedule,
  permissions: Permissions,
  to: Destination,
  take sightings: Sightings,
) -> Outcome {
  // Only a copy whose own attempt succeeded replaces the backup, and the user is told if it did.
  claim never uses Destination.keep_draft except [finish]
  claim never uses links.leading_out except [finish]
  claim if succeeds { (result is :kept(_)) == Destination.keep_draft called }
  claim if succeeds and result is :kept(report) {
    last finish returned made and identical(made, report)
  }

  // That copy is finished just as its attempt left it. All that wasn't left for the pause has an
  // early copy that can stay, going by the user's patterns and all that was seen until the pause
  // ended. A file was only skipped if the user asked for that and it was denied.
  claim before finish(target, finished, listed, rest, early_copies, granted, _) {
    last pause.attempt(lull: lull, draft: filled, left: copied, sightings: seen) returned _
      and after pause.attempt returned _ { Destination.new_draft never called }
      and identical(target, to)
      and identical(finished, filled)
      and identical(rest, copied)
      and granted == permissions
      and listed == lull.evidence.entries
      and early_copies.in_pause == schedule.in_pause
      and early_copies.can_all_stay(listed, seen)
      and early_copies.complete(copied.entries, listed)
      and (permissions.skips_unreadable or copied.skipped.is_empty())
      and copied.skips_only_denied()
  }

  claim never uses files except [
    files.read,
    removed.run_readlink,
    Destination.early_folder,
    Destination.new_draft,
    EarlyCopies.copy_round,
    EarlyCopies.discard_stale,
    Watchdog.start,
    copying.copy_contents,
    finish,
  ]

  // Each attempt pauses this application, for the user's own allowance, and copies it into a draft.
  claim before pause.attempt(app: paused, allowance: allowance, draft: target) {
    identical(paused, app)
      and allowance == schedule.allowance
      and any Destination.new_draft returned made { identical(made, target) }
  }

  // It only sets out to copy the folder that the backup is of, and only as the user permits. A
  // process can gain a launcher or the foreground at any time, so that's asked after the latest
  // look.
  claim before pause.attempt(lull: lull) {
    lull.evidence.location == to.data_path
      and permissions.let_replace(to, lull.evidence.entries)
      and after Application.look returned _ { permissions.have_cleared(app.given) }
  }

  // Nothing is refused that the user allowed. Nor does it say that there's nothing to copy after a
  // pause that found files and skipped them.
  claim if fails UnnamedLauncher { .. } { not permissions.allows_launcher }
  claim if fails ForegroundJob { .. } {
    not permissions.allows_foreground and families.is_foreground_job returned true
  }

  claim if fails NothingReadable { .. } { permissions.protect_backup() }
  claim if fails NothingToCopy {} {
    permissions.protect_backup()
      and every pause.attempt(lull: lull) returned _ { not listing.has_file(lull.evidence.entries) }
  }

  // No attempt starts while a writer that any search has found is alive and can't be stopped.
  claim before pause.attempt(lull: lull) {
    lull.writers == app.given and every writer: ProcessId {
      if observer.was_found(writer) { app.given.has(writer) or observer.has_exited(writer) }
    }
  }

  // There are no more attempts than the user allowed, and it doesn't give up on them early.
  claim pause.attempt.calls.size <= max(schedule.attempts, 0)
  claim if succeeds and result is :out_of_attempts { pause.attempt.calls.size >= schedule.attempts }

  // After an abandoned attempt, the clock moves on by a whole allowance before the next.
  claim before pause.attempt {
    after pause.attempt failed _ { has_rested_for(schedule.allowance) }
  }

  var preparation = Preparation.learn(app, schedule, to, sightings)
  for number in 1..=schedule.attempts {
    invariant preparation.watcher.application.given == app.given
    invariant preparation.watcher.accounts_for_all_found()
    invariant preparation.schedule == schedule and preparation.copies.in_pause == schedule.in_pause
    invariant pause.attempt never returned _
    invariant pause.attempt never called or preparation.give_up_at is not none

    draft = to.new_draft()
    lull = preparation.next_lull() else return :no_quiet_moment(preparation.watcher.obstacle())
    listed = lull.evidence.entries

    // Since the run began, the data may have been moved or emptied, or a job brought forward.
    to.refuse_other_data(lull.evidence.location)
    permissions.refuse_empty_data(to, listed)
    permissions.refuse_risky_processes(app.given)

    var left = Remainder.new(preparation.copies.left_of(listed), permissions.skips_unreadable)
    paused_for = pause.attempt(
      app,
      lull,
      schedule.allowance,
      draft,
      edit left,
      edit preparation.watcher.sightings,
    ) catch Objection(objection) {
      Log.line("attempt {number} abandoned: {explain(objection, left.to_copy())}")
      preparation.watcher.note_failed_attempt(objection)
      continue
    }

    return :kept(finish(to, draft, listed, left, preparation.copies, permissions, paused_for))
  }

  :out_of_attempts
}

// `left` is what the abandoned attempt had to copy.
fn explain(objection: Objection, left: [Entry]) -> LogLine {
  if objection is :out_of_time and listing.largest_file(left) is some(file) {
    size = system.unquoted_line(file.size.with_noun("byte"))
    return "{objection}, and the largest file left for the pause was {file.name} ({size})"
  }

  "{objection}"
}
