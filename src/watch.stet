// The command `watch`, which shows what a backup would learn, so that the user can choose
// conditions.
import io
import unix
import ./application { Application }
import ./observer { Observer }
import ./removed

pub fn run(app: Application, time: Duration, pause: Duration) {
  // Watching never stops a process or changes a file.
  claim never uses ProcessControl
  claim never uses files except [files.read, removed.run_readlink]

  var watcher = Observer.new(app)
  watcher.watch_for(time)

  var lines = List<Text>()
  gaps = watcher.rhythm.gaps.sorted().map(gap => gap.ms())
  if watcher.rhythm.best_moment(pause) is some(best) {
    (shortest, median, longest) = (gaps[0], gaps[gaps.size / 2], gaps[gaps.size - 1])
    lines.push("gaps between saves: {gaps.size}, of {shortest} to {longest} ms (median {median})")
    lines.push(
      "best moment: {best.age.ms()} ms into a gap, when {best.had_room} of {best.reached} had room left"
    )
  } else {
    lines.push("gaps between saves: none seen from start to end")
  }

  lines.push("quiet now for: {watcher.rhythm.age.ms()} ms")
  if watcher.disturbance is some(disturbance) { lines.push("last disturbance: {disturbance}") }
  for outsider in watcher.outsiders {
    lines.push("writer that wasn't given: process {outsider.pid}")
  }

  io.write_stdout(lines.join("\n") + "\n")
}
