// All that leads up to a pause: learning the rhythm, copying ahead and waiting for a lull.
import io
import ./application { Application }
import ./destination { Destination }
import ./early { EarlyCopies }
import ./listing { Patterns }
import ./observer { Observer }
import ./quiet { Lull, Objection }
import ./removed
import ./sightings { Sightings }

pub data Schedule {
  learn: Duration,
  wait: Duration,
  allowance: Duration,
  attempts: Int,
  in_pause: Patterns,  // what's never copied ahead
}

pub type Preparation {
  pub readonly schedule: Schedule,
  pub watcher: Observer,
  pub readonly copies: EarlyCopies,
  data_path: Text,  // where the data has to be, for it to be copied ahead
  // The end of --wait, which only starts once the first round of copying ahead is over.
  pub readonly give_up_at: MonotonicTime? = none,
}

// Every known writer can be stopped, and every early copy can stay.
pub spec fn Preparation.is_ready_for(self, lull: Lull) -> Bool {
  lull.writers == @watcher.application.given
    and @watcher.outsiders.is_empty()
    and @copies.can_all_stay(lull.evidence.entries, @watcher.sightings)
}

pub spec fn has_rested_for(time: Duration) -> Bool {
  any Clock.monotonic() returned start {
    any Clock.monotonic() returned end { end >= start + time }
  }
}

// Watches the application for as long as the schedule says to learn.
pub fn Preparation.learn(
  app: Application,
  schedule: Schedule,
  to: Destination,
  take sightings: Sightings,
) -> Preparation {
  claim if succeeds {
    result.schedule == schedule
      and result.copies.in_pause == schedule.in_pause
      and result.watcher.application.given == app.given
      and result.watcher.accounts_for_all_found()
  }

  var watcher = Observer.new(app, sightings)
  watcher.watch_for(schedule.learn)
  copies = EarlyCopies.new(to.early_folder(), schedule.in_pause)
  Preparation { schedule, watcher, copies, data_path: to.data_path }
}

// Copies ahead, and then returns the lull for the next attempt, or none if none came in time.
pub fn Preparation.next_lull(edit self) -> Lull? {
  claim @schedule == old @schedule and @copies.in_pause == old @copies.in_pause
  claim if succeeds { @watcher.remembers_since(old @watcher) }
  claim if succeeds and result is some(lull) { @is_ready_for(lull) and @give_up_at is not none }

  // Each lull but the first comes after the clock has moved on by a whole allowance.
  claim if succeeds and result is not none and (old @give_up_at) is not none {
    has_rested_for(@schedule.allowance)
  }

  if @give_up_at is some(latest) { @later_lull(latest) } else { @first_lull() }
}

// The first round takes as long as it needs, and the wait starts when it ends.
fn Preparation.first_lull(edit self) -> Lull? {
  start = Clock.monotonic()
  if not @copy_ahead(start + @schedule.wait, start + forever) { return none }

  latest = Clock.monotonic() + @schedule.wait
  @give_up_at = latest
  @wait_for_lull(start, latest)
}

// Between two attempts, the application runs for at least as long as it may have been paused.
fn Preparation.later_lull(edit self, latest: MonotonicTime) -> Lull? {
  earliest = Clock.monotonic() + @schedule.allowance
  if not @copy_ahead(latest, latest) { return none }

  @wait_for_lull(earliest, latest)
}

// Copies whatever qualifies and has no copy yet, until `deadline`. Returns false if saves kept the
// data from being read until `latest_start`.
fn Preparation.copy_ahead(edit self, latest_start: MonotonicTime, deadline: MonotonicTime) -> Bool {
  // It signals no process, and only changes files in the folder of the early copies.
  claim never uses ProcessControl
  claim never uses files except [
    files.read,
    removed.run_readlink,
    EarlyCopies.copy_round,
    EarlyCopies.discard_stale,
  ]

  claim if succeeds { @watcher.remembers_since(old @watcher) }
  claim @copies.in_pause == old @copies.in_pause

  loop {
    was_busy = @make_round(deadline) catch Objection(_) {
      @watcher.restart()
      if Clock.monotonic() < latest_start { continue } else { return false }
    }

    if was_busy { @watcher.restart() } else { @watcher.skip_time() }
    return true
  }
}

// Returns whether there was anything to remove or to copy.
fn Preparation.make_round(edit self, deadline: MonotonicTime) -> Bool {
  claim @watcher.remembers_since(old @watcher)

  // Each round follows a search for the writers of the very files that it's given.
  claim before EarlyCopies.copy_round(entries: entries, sightings: known) {
    last Application.find_writers(evidence: searched, sightings: seen) returned _
      and entries == searched.entries
      and identical(known, seen)
  }

  evidence = @watcher.application.look(edit @watcher.sightings)
  if evidence.location != @data_path { return false }

  // This comes first, so that TO never holds a third copy.
  has_discarded = @copies.discard_stale(evidence.entries, @watcher.sightings)
  if not @copies.wants_any(evidence.entries, @watcher.sightings) { return has_discarded }

  source = io.Folder.open_to_read(@watcher.application.folder) catch e { quiet.blame_save(e) }
  @watcher.check_for_writers(evidence)
  @copies.copy_round(source, evidence.entries, @watcher.sightings, deadline) or has_discarded
}

fn Preparation.wait_for_lull(edit self, earliest: MonotonicTime, latest: MonotonicTime) -> Lull? {
  claim if succeeds { @watcher.remembers_since(old @watcher) }
  claim if succeeds and result is some(lull) {
    @is_ready_for(lull) and any Clock.monotonic() returned now { now >= earliest }
  }

  claim @copies.in_pause == old @copies.in_pause

  while Clock.monotonic() < latest {
    invariant @watcher.remembers_since(old @watcher)

    @watcher.look_again()
    if Clock.monotonic() < earliest { continue }
    lull = @watcher.promising_lull(@schedule.allowance) else continue
    if not @copies.discard_stale(lull.evidence.entries, @watcher.sightings) { return lull }

    // Making room may have taken long enough for the moment to pass.
    @watcher.skip_time()
  }

  none
}
