// One attempt: stop the application, verify the pause, copy, verify again and resume.
import clock
import io
import tasks
import unix
import ./application { Application }
import ./copying
import ./families { Family }
import ./processes { ProcessId }
import ./quiet { Evidence, Lull, Objection, all_stand_still, is_still_quiet }
import ./remainder { Remainder }
import ./sightings { Sightings }
import ./stopping
import ./watchdog { Watchdog }

// Copies what's `left` of the lull's entries to `draft`, apart from the files that it marks as
// skipped, and returns how long the application was paused. It fails with an Objection if the copy
// can't be kept, but a later attempt might do better.
pub fn attempt(
  app: Application,
  lull: Lull,
  allowance: Duration,
  draft: io.Folder,
  edit left: Remainder,
  edit sightings: Sightings,
) -> Duration {
  // Only the given processes are stopped, and never without a watchdog.
  claim never uses ProcessControl except [stopping.stop, stopping.send_continue]
  claim before ProcessControl.signal_exact(pid, start_time, _) {
    app.given.has(ProcessId { pid, start_time })
  }

  claim before stopping.stop {
    Watchdog.start(app.given, _, allowance) returned _ and Watchdog.dismiss never called
  }

  // So that `stop` can wait for each elder, it's given the family as it was just read.
  claim before stopping.stop(family: stopped) {
    stopped.members == app.given
      and any Family.of(asked) returned found { asked == app.given and identical(found, stopped) }
  }

  // However the attempt ends, they're resumed.
  claim after stopping.stop returned _ { stopping.end_pause(app.given, _) called }
  claim after stopping.stop failed _ { stopping.end_pause(app.given, _) called }

  // Each of them that's a parent is then watched in case it stops again, here and by the watchdog.
  claim before Watchdog.start(_, told, _) { are_all_parents(told, app.given) }
  claim before stopping.end_pause(_, told) { are_all_parents(told, app.given) }

  // The watchdog may leave once it hears that the stops were sent, so none comes after that.
  claim before stopping.stop { Watchdog.note_stops_sent never called }

  claim before copy_verified {
    stopping.stop returned _ and stopping.send_continue never called
  }

  claim if succeeds {
    any copy_verified(app: paused, lull: checked) returned _ {
      identical(paused, app) and checked == lull
    }
  }

  // It only succeeds if it saw no file mapped that wasn't known to be.
  claim if succeeds { sightings.mapped == old sightings.mapped }

  // It only skips a file that it was denied.
  claim left.entries == old left.entries and left.skips_unreadable == old left.skips_unreadable
  claim if succeeds and (old left.skipped).is_empty() { left.skips_only_denied() }

  // What's copied is all that was left and isn't skipped, from the data folder into the draft.
  claim before copying.copy_contents(source, target, entries, _) {
    remainder.is_readable_part(entries, old left.entries)
      and identical(target, draft)
      and any io.Folder.open_to_read(path) returned opened {
        identical(path, app.folder) and identical(opened, source)
      }
  }

  // A writer that it finds and can't stop is always reported, even if time has run out too.
  claim if fails Objection(objection) {
    every Application.find_writers returned found {
      every writer in found { app.given.has(writer) or objection.names(writer) }
    }
  }

  claim if succeeds {
    every Application.find_writers returned found {
      every writer in found { app.given.has(writer) }
    }
  }

  // The deadline is one allowance after a reading of the clock that precedes the stop.
  claim before stopping.stop { Clock.monotonic called }
  claim before copy_verified(deadline: deadline) {
    Clock.monotonic.calls.first()?.result is some(start) and deadline == start + allowance
  }

  family = Family.of(app.given)
  parents = family.parents()

  // The watchdog's clock starts later than this one, so it doesn't cut short a copy that's in time.
  deadline = Clock.monotonic() + allowance
  guard = Watchdog.start(app.given, parents, allowance)
  start = Clock.monotonic()
  stop_by = start + allowance / 2
  tasks.limit_waits(deadline - start, () => {
    stopping.stop(family, stop_by)
    guard.note_stops_sent()
    wait_for_stop(app, stop_by)
    _ = copy_verified(app, lull, draft, edit left, deadline, edit sightings)
  }) catch e {
    is_late = Clock.monotonic() >= deadline
    release(app, parents, guard)

    // At the deadline, whatever was under way fails in a way of its own, which says nothing. But
    // the caller has to hear of a new writer, to remember it.
    found_writer =
      e is Objection(:still_running(writers)) and writers.any(writer => not app.given.has(writer))
    if is_late and not found_writer { fail Objection.out_of_time }
    fail e
  }

  paused_for = clock.since(start)
  release(app, parents, guard)
  paused_for
}

spec fn are_all_parents(watched: [ProcessId], given: [ProcessId]) -> Bool {
  any Family.of(asked) returned family {
    asked == given and every id in given { watched.has(id) == family.has_child_of(id) }
  }
}

// This process and the watchdog both do all of it, side by side, since either may be killed.
fn release(app: Application, parents: [ProcessId], take guard: Watchdog) {
  guard.dismiss()
  stopping.end_pause(app.given, parents)
  guard.wait_for_end()
}

// A thread that's in a system call, such as a sync, only stops when that's over. It also shows as
// stopped just before its last switch is counted, so this waits for two readings that agree.
fn wait_for_stop(app: Application, limit: MonotonicTime) {
  var earlier = app.states()
  while Clock.monotonic() < limit and tasks.sleep(1ms) is :woke {
    states = app.states()
    if states == earlier and states.all(state => state.is_stopped()) { return }
    earlier = states
  }
}

// Returns the evidence on which the copy was begun.
fn copy_verified(
  app: Application,
  lull: Lull,
  draft: io.Folder,
  edit left: Remainder,
  deadline: MonotonicTime,
  edit sightings: Sightings,
) -> Evidence {
  // Nothing is copied until a new look has found every known writer stopped, and all still quiet.
  claim before copying.copy_contents(entries: entries) {
    any Application.look returned seen {
      remainder.is_readable_part(entries, old left.entries)
        and is_still_quiet(app.conditions, lull, seen)
        and all_stand_still(lull.writers, seen)
        and any Application.find_writers(evidence: searched) returned writers {
          searched == seen and all_stand_still(writers, seen)
        }
    }
  }

  // It only succeeds if the copy was finished, a later look found that nothing had run and all was
  // still quiet, and there was still time.
  claim if succeeds { copying.copy_contents returned _ }
  claim if succeeds {
    all_stand_still(lull.writers, result) and is_still_quiet(app.conditions, lull, result)
  }

  claim if succeeds {
    after copying.copy_contents returned _ {
      any Application.look returned seen {
        seen.processes == result.processes and is_still_quiet(app.conditions, lull, seen)
      }
    }
  }

  claim if succeeds {
    after Application.look returned _ {
      any Clock.monotonic() returned now { now < deadline }
    }
  }

  claim if succeeds { sightings.mapped == old sightings.mapped }
  claim if succeeds and (old left.skipped).is_empty() { left.skips_only_denied() }

  known_mappings = sightings.mapped
  stopped = app.look(edit sightings)
  found = app.find_writers(stopped, edit sightings)
  if quiet.objection_to_pause(app.conditions, lull, stopped, found) is some(objection) {
    fail objection
  }

  left.copy_into(draft, io.Folder.open_to_read(app.folder), deadline) catch e {
    match e {
      copying.OutOfTime(_) => fail Objection.out_of_time
      io.Error(error) => {
        // If a writer that nobody knew got in the way, another attempt may do better.
        if app.look(edit sightings).entries != stopped.entries { fail Objection.files_changed }
        fail error
      }
    }
  }

  if quiet.objection_to_copy(app.conditions, stopped, app.look(edit sightings)) is some(objection) {
    fail objection
  }

  // A file that was mapped may have a spoiled early copy, even if it's no longer held.
  if sightings.mapped != known_mappings { fail Objection.holds_changed }
  if Clock.monotonic() >= deadline { fail Objection.out_of_time }
  stopped
}
