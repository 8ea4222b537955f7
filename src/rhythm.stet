// Learns how long the gaps between saves are, and judges whether the present one is worth a pause.
//
// A gap is judged by its age. Of the earlier gaps that got this old, how many went on for long
// enough to hold a pause? So an application that saves in bursts is left alone until the quiet has
// outlasted the gaps inside a burst, and one that saves on a timer isn't paused as a save falls
// due.

// Older gaps are forgotten, so that the night's rhythm doesn't decide for the day.
const remembered_gaps = 64

pub type Rhythm {
  // Quiet that's shorter than this is a hesitation inside a save, and not a gap.
  pub readonly min_quiet: Duration,
  pub readonly gaps: List<Duration> = [],
  // How long the application has been quiet, as of the latest look.
  pub readonly age: Duration = 0s,
  // Unless a save was seen to begin the present gap, it may be much older than `age`.
  began_with_save: Bool = false,
  look_interval: Duration = 0s,
}

// Of the gaps that lasted until `age`, `reached` counts all and `had_room` those that fit a pause.
pub data Odds { age: Duration, reached: Size, had_room: Size }

// Counts one failure more than was seen, so that a single lucky gap doesn't look like a certainty.
fn Odds.chance(self) -> F64 { F64(@had_room) / F64(@reached + 1) }

pub fn Rhythm.new(min_quiet: Duration) -> Rhythm { Rhythm { min_quiet } }

// Notes a look that found no sign of a save, `elapsed` after the look before it.
pub fn Rhythm.saw_quiet(edit self, elapsed: Duration) {
  @age += elapsed
  @look_interval = elapsed
}

pub fn Rhythm.saw_save(edit self, elapsed: Duration) {
  if @began_with_save and @age >= @min_quiet {
    @gaps.push(@age)
    if @gaps.size > remembered_gaps { _ = @gaps.remove(0) }
  }

  @age = 0s
  @began_with_save = true
  @look_interval = elapsed
}

// Gives up on the present gap. A pause stretched it, or it wasn't all watched, so it isn't learned.
pub fn Rhythm.abandon_gap(edit self) {
  @age = 0s
  @began_with_save = false
}

fn Rhythm.longest_gap(self) -> Duration { @gaps.max() else 0s }

// An application whose gaps are all shorter than the pause still gets the roomiest of them.
fn Rhythm.room_for(self, pause: Duration) -> Duration {
  min(pause, (@longest_gap() - @min_quiet) / 2)
}

// No gap repeats exactly, so one like this may still end at any time up to this age.
fn latest_end(gap: Duration) -> Duration { gap + gap / 4 }

fn Rhythm.odds(self, age: Duration, room: Duration) -> Odds {
  Odds {
    age,
    reached: @gaps.count(gap => latest_end(gap) > age),
    had_room: @gaps.count(gap => gap > age + room),
  }
}

// Returns the earliest age with the best odds, or none if no gap has been seen. The odds have to
// last for one more look, or the moment could fall between two.
pub fn Rhythm.best_moment(self, pause: Duration) -> Odds? {
  if @gaps.is_empty() { return none }
  room = @room_for(pause) + @look_interval
  var best = @odds(@min_quiet, room)

  // The odds only improve once some gap has been outlasted.
  for gap in @gaps.sorted() {
    odds = @odds(latest_end(gap), room)
    if odds.chance() > best.chance() { best = odds }
  }

  best
}

// Whether now is nearly as good a time for a pause as any that's likely to come.
pub fn Rhythm.is_promising(self, pause: Duration) -> Bool {
  claim if result { @age >= @min_quiet }

  // An application that has gone idle isn't waited on for a save that may never come.
  claim if @age >= @min_quiet and @gaps.all(gap => @age >= gap * 2) { result }

  if @age < @min_quiet { return false }
  best = @best_moment(pause) else return true
  if @age >= @longest_gap() * 2 { return true }
  @began_with_save and @odds(@age, @room_for(pause)).chance() >= 0.9 * best.chance()
}
