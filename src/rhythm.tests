// Returns a rhythm that has seen these gaps, and is `age` into the next.
fn after_gaps(gaps: [Duration], age: Duration = 0s) -> Rhythm {
  var rhythm = Rhythm.new(100ms)
  rhythm.saw_save(10ms)
  for gap in gaps {
    rhythm.saw_quiet(gap)
    rhythm.saw_save(10ms)
  }

  for _ in 0..age / 10ms { rhythm.saw_quiet(10ms) }
  rhythm
}

test "only whole gaps are learned, and not hesitations" {
  var rhythm = Rhythm.new(100ms)
  for length in [7s, 2s, 50ms, 3s] {
    rhythm.saw_quiet(length)
    rhythm.saw_save(10ms)
  }

  expect rhythm.gaps == [2s, 3s]
}

test "saves on a timer are met early in the gap, and not as the next falls due" {
  gaps = [5s, 5100ms, 4900ms, 5s]
  expect after_gaps(gaps, each(100ms, 3s)).is_promising(1s)
  expect not after_gaps(gaps, each(90ms, 4500ms, 5200ms)).is_promising(1s)
}

test "a burst of saves is waited out" {
  gaps = [300ms, 400ms, 6s, 350ms, 300ms, 5s]
  expect after_gaps(gaps).best_moment(1s) == Odds { age: 500ms, reached: 2, had_room: 2 }
  expect not after_gaps(gaps, each(250ms, 400ms, 410ms)).is_promising(1s)
  expect after_gaps(gaps, 500ms).is_promising(1s)
}

test "if no gap holds the whole pause, the longer ones are still preferred" {
  gaps = [200ms, 900ms, 200ms, 900ms]
  expect not after_gaps(gaps, 150ms).is_promising(1m)
  expect after_gaps(gaps, 250ms).is_promising(1m)
}

test "an idle application can be paused" {
  expect after_gaps([], 100ms).is_promising(1s)
  expect after_gaps([2s, 2s], 4s).is_promising(1s)
}

test "after a failed attempt, it waits for the next gap" {
  var rhythm = after_gaps([5s, 5s], 1s)
  rhythm.abandon_gap()
  rhythm.saw_quiet(1s)
  expect not rhythm.is_promising(1s)
  rhythm.saw_save(10ms)
  rhythm.saw_quiet(100ms)
  expect rhythm.is_promising(1s) and rhythm.gaps == [5s, 5s]
}

test "an old rhythm is forgotten" {
  gaps = List.filled_by(65, i => if i == 0 { 1h } else { 1s })
  expect after_gaps(gaps[..64]).longest_gap() == 1h
  expect after_gaps(gaps).longest_gap() == 1s
}

test "any rhythm that repeats has a promising moment" (first: u8, rest: List<u8>) {
  gaps = (rest.first_items(12) + [first]).map(n => 100ms + 10ms * Int(n))
  var rhythm = after_gaps(gaps)
  while not rhythm.is_promising(500ms) { rhythm.saw_quiet(10ms) }
  expect rhythm.age <= rhythm.longest_gap()
}
