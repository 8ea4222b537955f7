// The command `watch`, which shows what a backup would learn, so that the user can choose
// conditions.
import unix
import ./application { Application }
import ./observer { Observer }
import ./quiet { Conditions }

pub fn run(app: Application, conditions: Conditions, time: Duration, pause: Duration) {
  // Watching never stops a process or changes a file.
  claim never uses ProcessControl
  claim never uses files except [files.read]

  var watcher = Observer.new(app, conditions)
  watcher.watch_for(time)

  gaps = watcher.rhythm.gaps.sorted().map(gap => gap.ms())
  if watcher.rhythm.best_moment(pause) is some(best) {
    (shortest, median, longest) = (gaps[0], gaps[gaps.size / 2], gaps[gaps.size - 1])
    Console.line("gaps between saves: {gaps.size}, of {shortest} to {longest} ms (median {median})")
    Console.line(
      "best moment: {best.age.ms()} ms into a gap, when {best.had_room} of {best.reached} had room left"
    )
  } else {
    Console.line("gaps between saves: none seen from start to end")
  }

  Console.line("quiet now for: {watcher.rhythm.age.ms()} ms")
  if watcher.disturbance is some(disturbance) { Console.line("last disturbance: {disturbance}") }
  for outsider in watcher.outsiders {
    Console.line("writer that wasn't given: process {outsider.pid}")
  }
}
