// The command `backup`, which learns the application's rhythm, copies ahead and tries its gaps.
import io
import system
import ./application { Application }
import ./copying
import ./destination { Destination }
import ./early { EarlyCopies }
import ./finishing { Report }
import ./holds { Sightings }
import ./links
import ./listing { Entry, Patterns }
import ./observer { Observer }
import ./pause
import ./permissions { ForegroundJob, NothingReadable, NothingToCopy, Permissions, UnnamedLauncher }
import ./processes { ProcessId }
import ./quiet { Conditions, Lull, Objection }
import ./remainder { Remainder }
import ./removed
import ./watchdog { Watchdog }

pub data Schedule {
  learn: Duration,
  wait: Duration,
  allowance: Duration,
  attempts: Int,
  in_pause: Patterns,  // what's never copied ahead
}

pub type Outcome = kept(Report) | no_quiet_moment(Objection?) | out_of_attempts

pub fn run(
  app: Application,
  conditions: Conditions,
  schedule: Schedule,
  permissions: Permissions,
  to: Destination,
  take sightings: Sightings,
) -> Outcome {
  // Only a copy whose own attempt succeeded replaces the backup, and the user is told if it did.
  claim never uses Destination.keep_draft except [finishing.finish]
  claim never uses links.leading_out except [finishing.finish]
  claim if succeeds { (result is :kept(_)) == Destination.keep_draft called }
  claim if succeeds and result is :kept(report) { last finishing.finish returned report }

  // That copy is finished just as its attempt left it. All that wasn't left for the pause has an
  // early copy that can stay, going by the user's patterns and all that was seen until the pause
  // ended. A file was only skipped if the user asked for that and it was denied.
  claim before finishing.finish(target, finished, listed, rest, early_copies, granted, _) {
    last pause.attempt(lull: lull, draft: filled, left: copied, sightings: seen) returned _
      and after pause.attempt returned _ { Destination.new_draft never called }
      and identical((target, finished, rest), (to, filled, copied))
      and granted == permissions
      and listed == lull.evidence.entries
      and early_copies.in_pause == schedule.in_pause
      and early_copies.can_all_stay(listed, seen)
      and early_copies.complete(copied.entries, listed)
      and (permissions.skips_unreadable or copied.skipped.is_empty())
      and copied.skips_only_denied()
  }

  claim never uses files except [
    files.read,
    removed.run_readlink,
    Destination.early_folder,
    Destination.new_draft,
    EarlyCopies.copy_round,
    EarlyCopies.discard_stale,
    Watchdog.start,
    copying.copy_contents,
    finishing.finish,
  ]

  // Each attempt pauses this application, under the user's own conditions and allowance, and copies
  // it into a draft.
  claim before pause.attempt(
    app: paused,
    conditions: applied,
    allowance: allowance,
    draft: target,
  ) {
    identical(paused, app)
      and applied == conditions
      and allowance == schedule.allowance
      and any Destination.new_draft returned made { identical(made, target) }
  }

  // The folder that it sets out to copy is the one that the backup is of.
  claim before pause.attempt(lull: lull) { lull.evidence.location == to.data_path }

  // It doesn't set out to replace a backup that has files with a copy that has none.
  claim before pause.attempt(lull: lull) {
    permissions.allows_empty
      or listing.has_file(lull.evidence.entries)
      or last Destination.has_file(to) returned false
  }

  claim if fails NothingToCopy {} {
    not permissions.allows_empty and Destination.has_file returned true
  }

  claim if fails NothingReadable { .. } {
    not permissions.allows_empty and Destination.has_file returned true
  }

  // It never says that there's nothing to copy after a pause that found files and skipped them.
  claim if fails NothingToCopy {} {
    every pause.attempt(lull: lull) returned _ { not listing.has_file(lull.evidence.entries) }
  }

  // A process can come to the foreground or gain a launcher at any time, so that's asked again
  // after the latest look.
  claim before pause.attempt {
    after Application.look returned _ { permissions.have_cleared(app.given) }
  }

  claim if fails UnnamedLauncher { .. } { not permissions.allows_launcher }
  claim if fails ForegroundJob { .. } {
    not permissions.allows_foreground and ProcessId.is_foreground_job returned true
  }

  // No attempt starts while a writer that any search has found is alive and can't be stopped.
  claim before pause.attempt(lull: lull) {
    lull.writers == app.given and every writer: ProcessId {
      if observer.was_found(writer) { app.given.has(writer) or observer.has_exited(writer) }
    }
  }

  // There are no more attempts than the user allowed, and it doesn't give up on them early.
  claim pause.attempt.calls.size <= max(schedule.attempts, 0)
  claim if succeeds and result is :out_of_attempts { pause.attempt.calls.size >= schedule.attempts }

  // After an abandoned attempt, the clock moves on by a whole allowance before the next.
  claim before pause.attempt {
    after pause.attempt failed _ {
      any Clock.monotonic() returned start {
        any Clock.monotonic() returned end { end >= start + schedule.allowance }
      }
    }
  }

  var watcher = Observer.new(app, conditions, sightings)
  watcher.watch_for(schedule.learn)
  var copies = EarlyCopies.new(to.early_folder(), schedule.in_pause)
  var give_up_at = Clock.monotonic() + schedule.wait
  for number in 1..=schedule.attempts {
    invariant watcher.application.given == app.given and watcher.accounts_for_all_found()
    invariant pause.attempt never returned _

    draft = to.new_draft()

    // Between two attempts, the application runs for at least as long as it may have been paused.
    rest = if number == 1 { 0s } else { schedule.allowance }
    earliest = Clock.monotonic() + rest

    // The first round takes as long as it needs, and the wait starts when it ends.
    deadline = if number == 1 { earliest + forever } else { give_up_at }
    if not copy_ahead(edit watcher, edit copies, to.data_path, give_up_at, deadline) {
      return :no_quiet_moment(watcher.obstacle())
    }

    prove watcher.accounts_for_all_found()
    if number == 1 { give_up_at = Clock.monotonic() + schedule.wait }
    lull = wait_for_lull(edit watcher, edit copies, schedule.allowance, earliest, give_up_at)
      else return :no_quiet_moment(watcher.obstacle())

    prove watcher.accounts_for_all_found()

    // Since the run began, the data may have been moved or emptied, or a job brought forward.
    if lull.evidence.location != to.data_path { fail destination.Error.other_data(to.data_path) }
    permissions.refuse_empty_data(to, lull.evidence.entries)
    permissions.refuse_risky_processes(app.given)

    var left = Remainder.new(copies.left_of(lull.evidence.entries), permissions.skips_unreadable)
    paused_for = pause.attempt(
      app,
      conditions,
      lull,
      schedule.allowance,
      draft,
      edit left,
      edit watcher.sightings,
    ) catch Objection(objection) {
      Log.line("attempt {number} abandoned: {explain(objection, left.to_copy())}")
      watcher.note_failed_attempt(objection)
      continue
    }

    listed = lull.evidence.entries
    return :kept(finishing.finish(to, draft, listed, left, copies, permissions, paused_for))
  }

  :out_of_attempts
}

// `left` is what the abandoned attempt had to copy.
fn explain(objection: Objection, left: [Entry]) -> LogLine {
  if objection is :out_of_time and listing.largest_file(left) is some(file) {
    size = system.unquoted_line(file.size.with_noun("byte"))
    return "{objection}, and the largest file left for the pause was {file.name} ({size})"
  }

  "{objection}"
}

// Copies whatever qualifies and has no copy yet. Returns false if saves kept the data from being
// read until `latest_start`.
fn copy_ahead(
  edit watcher: Observer,
  edit copies: EarlyCopies,
  data_path: Str,
  latest_start: MonotonicTime,
  deadline: MonotonicTime,
) -> Bool {
  // It signals no process, and only changes files in the folder of the early copies.
  claim never uses ProcessControl
  claim never uses files except [
    files.read,
    removed.run_readlink,
    EarlyCopies.copy_round,
    EarlyCopies.discard_stale,
  ]

  claim if succeeds { watcher.remembers_since(old watcher) }
  claim copies.in_pause == old copies.in_pause

  loop {
    was_busy = make_round(edit watcher, edit copies, data_path, deadline) catch Objection(_) {
      watcher.restart()
      if Clock.monotonic() < latest_start { continue } else { return false }
    }

    if was_busy { watcher.restart() } else { watcher.skip_time() }
    return true
  }
}

// Returns whether there was anything to remove or to copy.
fn make_round(
  edit watcher: Observer,
  edit copies: EarlyCopies,
  data_path: Str,
  deadline: MonotonicTime,
) -> Bool {
  claim watcher.remembers_since(old watcher)

  // Each round follows a search for the writers of the very files that it's given.
  claim before EarlyCopies.copy_round(_, _, entries, known, _) {
    last Application.find_writers(_, searched, seen) returned _
      and entries == searched.entries
      and identical(known, seen)
  }

  evidence = watcher.application.look(edit watcher.sightings)
  if evidence.location != data_path { return false }

  // This comes first, so that TO never holds a third copy.
  has_discarded = copies.discard_stale(evidence.entries, watcher.sightings)
  if not copies.wants_any(evidence.entries, watcher.sightings) { return has_discarded }

  source = io.Folder.open_to_read(watcher.application.folder) catch e { quiet.blame_save(e) }
  watcher.check_for_writers(evidence)
  copies.copy_round(source, evidence.entries, watcher.sightings, deadline) or has_discarded
}

fn wait_for_lull(
  edit watcher: Observer,
  edit copies: EarlyCopies,
  allowance: Duration,
  earliest: MonotonicTime,
  latest: MonotonicTime,
) -> Lull? {
  claim if succeeds { watcher.remembers_since(old watcher) }
  claim if succeeds and result is some(lull) {
    lull.writers == watcher.application.given
      and watcher.outsiders.is_empty()
      and any Clock.monotonic() returned now { now >= earliest }
  }

  claim if succeeds and result is some(lull) {
    copies.can_all_stay(lull.evidence.entries, watcher.sightings)
  }

  claim copies.in_pause == old copies.in_pause

  while Clock.monotonic() < latest {
    invariant watcher.remembers_since(old watcher)

    watcher.look_again()
    if Clock.monotonic() >= earliest and watcher.promising_lull(allowance) is some(lull) {
      if not copies.discard_stale(lull.evidence.entries, watcher.sightings) { return lull }

      // Making room may have taken long enough for the moment to pass.
      watcher.skip_time()
    }
  }

  none
}
