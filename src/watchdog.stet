// A second process that resumes the application when the allowance is over, or when the first
// process dismisses it or dies. The first can't promise that by itself, as it may be killed,
// suspended or stuck on a disk.
//
// The watchdog prints a line once its clock is running. It's sent a line once every stop has been
// sent, and its input ends when it's dismissed or its parent dies.
import exec
import io
import net
import sockets
import streams
import tasks
import ./processes { ProcessId }
import ./stopping

pub const command = "watchdog"

// On its command line, this follows the given processes, and precedes those that are parents.
const parents_label = "parents"

pub data NotStarted { reason: LogLine }

pub NotStarted is Shown {
  fn text(self) -> LogLine {
    "the watchdog didn't start, so nothing was paused: {@reason}"
  }
}

pub unique type Watchdog { child: exec.ChildId, input: net.ConnId }

pub fn Watchdog.start(given: [ProcessId], parents: [ProcessId], allowance: Duration) -> Watchdog {
  var ids = format_ids(given)
  if not parents.is_empty() { ids += [parents_label] + format_ids(parents) }

  // In a session of its own, it doesn't get the signals that are sent to this job.
  options = exec.Start {
    input: :pipe,
    output: :pipe,
    error: :inherit,
    group: :new_session,
    input_permit: exec.any_input(),
  }

  line: Command = "/proc/self/exe watchdog {allowance.micros()} {exec.any_argument(ids)}"
  child = match exec.start_detached(line, options) {
    :started(started) => started
    :not_runnable => fail NotStarted { reason: "this program can't be run" }
    :failed(cause) => fail NotStarted { reason: "{cause}" }
  }

  input = Exec.stream(child, :input) else panic("the input is a pipe")
  output = Exec.stream(child, :output) else panic("the output is a pipe")
  var lines = streams.LineReader.new(100)
  is_ready = output.next_line(edit lines) catch _ { false }
  Net.close(output)

  watchdog = Watchdog { child, input }
  if not is_ready {
    watchdog.dismiss()
    watchdog.wait_for_end()
    fail NotStarted { reason: "it didn't answer" }
  }

  watchdog
}

pub fn Watchdog.note_stops_sent(self) { @input.add("stopped\n") }

// Tells it to resume the application now, and then to leave.
pub fn Watchdog.dismiss(self) { Net.close(@input) }

// One that lingers is killed, so that it can't resume anything in the next pause.
pub fn Watchdog.wait_for_end(take self) {
  child = @child.into_owner()
  _ = tasks.uncanceled(1s, () => exec.wait_for_end(child))
}

// The watchdog's own main. It returns false if the arguments aren't those that `start` passes.
pub fn run(arguments: [Text]) -> Bool {
  [micros, _, ..] = arguments else return false
  allowance = Duration.checked_from_micros(micros.to_int() else return false) else return false
  label_at = arguments.find(parents_label) else arguments.size
  given = parse_ids(arguments[1..label_at]) else return false
  parents = parse_ids(arguments[min(label_at + 1, arguments.size)..]) else return false

  // A service manager signals both processes at once, and this one has to outlast the other.
  sockets.ignore_signals([:term, :int, :hup, :quit], () => guard(given, parents, allowance))
  true
}

fn format_ids(ids: [ProcessId]) -> List<Text> { ids.map(id => "{id.pid}:{id.start_time}") }

fn parse_ids(texts: [Text]) -> List<ProcessId>? {
  ids = texts.filter_map(text => parse_id(text))
  if ids.size == texts.size { ids } else { none }
}

fn parse_id(text: Str) -> ProcessId? {
  (pid, start_time) = text.cut(':')
  id = ProcessId { pid: try pid.to_int(), start_time: try (try start_time).to_int() }
  if id.pid > 1 { id } else { none }
}

fn guard(given: [ProcessId], parents: [ProcessId], allowance: Duration) {
  // Once it has said that it's ready, it never leaves without resuming them, whatever it reads.
  claim after io.write_stdout(_) returned _ { stopping.end_pause(given, parents) called }
  claim after Stdin.read(_) returned _ { stopping.end_pause(given, parents) called }

  var next_resume = Clock.monotonic() + allowance, were_stops_sent = false
  io.write_stdout("ready\n")
  loop {
    match tasks.limit_waits(next_resume - Clock.monotonic(), () => Stdin.read(100)) {
      :ok(_) => were_stops_sent = true
      :timed_out => {
        if were_stops_sent { break }

        // A parent that was held up may yet send its stops, and then be held up again.
        stopping.send_continue(given) catch _ { break }
        next_resume = Clock.monotonic() + min(allowance, 100ms)
      }
      :closed | :canceled | :failed(_) | :malformed => break
    }
  }

  stopping.end_pause(given, parents)
}
