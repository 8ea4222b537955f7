// Looks at the running application again and again, and keeps what it learns.
import clock
import tasks
import ./application { Application }
import ./processes { ProcessId }
import ./quiet { Evidence, Lull, Objection }
import ./rhythm { Rhythm }
import ./sightings { Sightings }

// Looks and searches that take long are spaced further apart than this, to leave the machine free.
const look_interval = 20ms
const search_interval = 500ms

pub data Interrupted {}

pub Interrupted is Shown {
  fn text(self) -> LogLine { "interrupted" }
}

pub type Observer {
  pub readonly application: Application,
  pub readonly rhythm: Rhythm,
  // Writers that weren't given. Each stays known until it exits, since it may write again.
  pub readonly outsiders: List<ProcessId> = [],
  // The last thing that was seen to break the quiet.
  pub readonly disturbance: Objection? = none,
  pub sightings: Sightings,
  latest: Evidence,
  // This is none after a stop, a failed look or other work, so that no time counts until a new
  // look.
  looked_at: MonotonicTime?,
  next_look: MonotonicTime,
  next_search: MonotonicTime,
}
  // A step that forgets a writer starts the quiet again. `watch_for` only repeats such steps.
  claim every method except [watch_for] {
    @rhythm.age == 0s or every outsider in old @outsiders { @outsiders.has(outsider) }
  }

pub spec fn was_found(writer: ProcessId) -> Bool {
  any Application.find_writers returned found { found.has(writer) }
}

pub spec fn has_exited(process: ProcessId) -> Bool {
  any ProcessId.threads(asked) returned threads { asked == process and threads.is_empty() }
}

pub spec fn Observer.accounts_for(self, writer: ProcessId) -> Bool {
  @application.given.has(writer) or @outsiders.has(writer) or has_exited(writer)
}

pub spec fn Observer.accounts_for_all_found(self) -> Bool {
  every writer: ProcessId { not was_found(writer) or @accounts_for(writer) }
}

// No writer that was known then, or has been found since, is forgotten until it's seen to exit.
pub spec fn Observer.remembers_since(self, earlier: Observer) -> Bool {
  @application.given == earlier.application.given
    and every outsider in earlier.outsiders { @accounts_for(outsider) }
    and @accounts_for_all_found()
}

pub fn Observer.new(app: Application, take sightings: Sightings = Sightings.new()) -> Observer {
  claim if succeeds { result.application.given == app.given }

  latest = app.look(edit sightings)
  now = Clock.monotonic()
  Observer {
    application: app,
    rhythm: Rhythm.new(app.conditions.quiet_for),
    sightings,
    latest,
    looked_at: now,
    next_look: now + look_interval,
    next_search: now,
  }
}

pub fn Observer.watch_for(edit self, time: Duration) {
  claim if succeeds { @remembers_since(old self) }

  start = Clock.monotonic()
  while clock.since(start) < time { @look_again() }
}

// Waits until the next look is due, and takes it.
pub fn Observer.look_again(edit self) {
  claim if succeeds { @remembers_since(old self) }

  // The quiet starts again from nothing unless all is unchanged, and every thread free to run.
  claim if succeeds and @rhythm.age != 0s {
    quiet.is_unchanged(@application.conditions, old @latest, @latest)
      and every process in @latest.processes {
        every thread in process.threads { thread.state is :running }
      }
  }

  if Clock.monotonic() >= @next_search { @search() }
  if tasks.sleep(@next_look - Clock.monotonic()) is not :woke { fail Interrupted {} }

  start = Clock.monotonic()
  seen = @take_look() catch Objection(objection) { objection }

  // A writer's save may go on in another process, such as the script that ran it.
  alive = still_alive(@outsiders)
  departed = @outsiders.first_where(outsider => not alive.has(outsider))
  broken_by = seen else departed.map(writer => Objection.writer_exited(writer.pid))
  @outsiders = alive

  now = Clock.monotonic()
  elapsed = now - (@looked_at else now)
  @looked_at = now
  if broken_by is some(disturbance) {
    @rhythm.saw_save(elapsed)
    @disturbance = disturbance
    if disturbance is :already_stopped(_) | :unreadable(_) { @looked_at = none }
  } else {
    @rhythm.saw_quiet(elapsed)
  }

  @next_look = now + max(look_interval, (now - start) * 2)
}

// Returns what has broken the quiet since the look before, if anything has.
fn Observer.take_look(edit self) -> Objection? {
  evidence = @application.look(edit @sightings)
  disturbance = @disturbance_in(evidence)
  @latest = evidence
  disturbance
}

fn Observer.disturbance_in(self, evidence: Evidence) -> Objection? {
  // A process that something else has stopped may be in the middle of a save, and isn't ours to
  // resume.
  halted =
    evidence.processes.first_where(seen => seen.threads.any(thread => thread.state is not :running))
  if halted is some(process) { return :already_stopped(process.id.pid) }

  conditions = @application.conditions
  conditions.sign_of_save(evidence) else conditions.change_between(@latest, evidence)
}

fn Observer.search(edit self) {
  claim if succeeds { @remembers_since(old self) }

  start = Clock.monotonic()

  // If a save is in the way, the search stays due.
  found = @application.find_writers(@latest, edit @sightings) catch Objection(_) { return }
  @note_writers(found)
  @next_search = Clock.monotonic() + max(search_interval, clock.since(start) * 10)
}

// Searches at once, for the files in `evidence`, whether or not a search is due.
pub fn Observer.check_for_writers(edit self, evidence: Evidence) {
  claim @remembers_since(old self)

  @note_writers(@application.find_writers(evidence, edit @sightings))
}

// The time since the latest look went on other work, and doesn't count.
pub fn Observer.skip_time(edit self) { @looked_at = none }

// Starts again after work that may have hidden whole saves.
pub fn Observer.restart(edit self) {
  claim if succeeds { @remembers_since(old self) and @rhythm.age == 0s }

  @rhythm.abandon_gap()
  @look_again()

  // A change that this look found could have come at any time, so it doesn't begin a gap either.
  @rhythm.abandon_gap()
}

fn still_alive(known: [ProcessId]) -> List<ProcessId> {
  claim if succeeds {
    every process in known { result.has(process) or has_exited(process) }
  }

  var alive = List<ProcessId>()
  for process in known {
    if not process.threads().is_empty() { alive.push(process) }
  }

  alive
}

fn Observer.note_writers(edit self, writers: [ProcessId]) {
  claim every outsider in old @outsiders { @outsiders.has(outsider) }
  claim every writer in writers { @application.given.has(writer) or @outsiders.has(writer) }

  for writer in writers {
    if not @application.given.has(writer) { @outsiders.push_unique(writer) }
  }
}

// Returns the present lull, if it's worth a pause of this length.
pub fn Observer.promising_lull(self, pause: Duration) -> Lull? {
  // No known writer is left out of it.
  claim if result is some(lull) { lull.writers == @application.given + @outsiders }
  claim if result is some(lull) { lull.evidence == @latest and lull.length == @rhythm.age }

  if not @outsiders.is_empty() or not @rhythm.is_promising(pause) { return none }
  Lull { evidence: @latest, length: @rhythm.age, writers: @application.given }
}

pub fn Observer.note_failed_attempt(edit self, objection: Objection) {
  claim every outsider in old @outsiders { @outsiders.has(outsider) }
  claim every writer: ProcessId {
    if objection.names(writer) { @application.given.has(writer) or @outsiders.has(writer) }
  }

  @rhythm.abandon_gap()
  @looked_at = none
  if objection is :still_running(writers) { @note_writers(writers) }
}

// Returns the likeliest reason that there has been no promising lull.
pub fn Observer.obstacle(self) -> Objection? {
  if @outsiders.first() is some(outsider) { :outside_writer(outsider.pid) } else { @disturbance }
}
