// quiet-moment: backs up a running application's data folder, by pausing it between saves.
import cli
import io
import sockets
import tasks
import unix
import ./application { Application }
import ./backup { Outcome }
import ./destination { Destination }
import ./families { Family, is_foreground_job }
import ./finishing { Report }
import ./options { BackupOptions, Options }
import ./pause
import ./permissions { ForegroundJob, UnnamedLauncher, is_cleared }
import ./preparation { Schedule }
import ./processes
import ./removed
import ./sightings { Sightings }
import ./stopping
import ./watch
import ./watchdog

// No other code stops a process or replaces a backup, so the claims of `pause.attempt` and
// `backup.run` hold for the whole program.
claim never uses ProcessControl except [pause.attempt, stopping.send_continue]
claim never uses Destination.keep_draft except [backup.run]
claim never uses pause.attempt except [backup.run]

// Nothing is ever killed, and a process is only stopped if the user named it for a backup.
claim before ProcessControl.signal_exact(pid, _, signal) {
  signal is :cont
    or (signal is :stop and any cli.read<Options> returned chosen {
      chosen.command is :backup(_, _, _) and any named in chosen.pids { named == pid }
    })
}

claim never uses ProcessControl except [ProcessControl.signal_exact]

// No file is changed unless the command is `backup`.
claim never uses files except [files.read, removed.run_readlink, back_up]

claim before back_up(extra: extra) {
  any cli.read<Options> returned chosen {
    chosen.command is :backup(_, _, asked) and extra == asked
  }
}

// Each command only runs if the command line names it, and then with just what that says.
claim before backup.run(app: app, schedule: schedule, permissions: permissions) {
  any cli.read<Options> returned chosen {
    chosen.command is :backup(_, _, extra)
      and is_described_by(chosen, app)
      and schedule.learn == chosen.learn
      and schedule.allowance == chosen.max_pause
      and schedule.wait == extra.wait
      and schedule.attempts == extra.attempts
      and schedule.in_pause.wildcards == extra.copy_in_pause
      and permissions.allows_foreground == extra.allow_foreground
      and permissions.allows_launcher == extra.allow_launcher
      and permissions.allows_empty == extra.allow_empty
      and permissions.skips_unreadable == extra.skip_unreadable
  }
}

claim before watch.run(app, time, allowance) {
  any cli.read<Options> returned chosen {
    chosen.command is :watch(_)
      and is_described_by(chosen, app)
      and time == chosen.learn
      and allowance == chosen.max_pause
  }
}

spec fn is_described_by(chosen: Options, app: Application) -> Bool {
  app.exclusions.wildcards == chosen.exclude
    and options.asks_for(chosen, app.conditions)
    and every process in app.given {
      any pid in chosen.pids { process.pid == pid }
    }
    and every pid in chosen.pids {
      any process in app.given { process.pid == pid }
    }
}

const failed: u8 = 1
const not_quiet: u8 = 3

data FoldersOverlap {}

FoldersOverlap is Shown {
  fn text(self) -> LogLine { "neither DATA nor TO may be inside the other" }
}

fn back_up(app: Application, to: Path, chosen: Options, extra: BackupOptions) -> Outcome {
  // A shell's foreground job is only paused if the user allows it, and only refused if they don't.
  claim before backup.run {
    extra.allow_foreground
      or every process in app.given { is_foreground_job(process) returned false }
  }

  claim if fails ForegroundJob { .. } {
    not extra.allow_foreground and is_foreground_job returned true
  }

  // A launcher that wasn't given is refused before TO is touched, unless the user allows it.
  claim before Destination.open {
    extra.allow_launcher
      or every process in app.given { is_cleared(process, app.given, extra.allow_foreground) }
  }

  claim if fails UnnamedLauncher { .. } { not extra.allow_launcher }

  // Files are only changed by steps whose own claims protect the backup.
  claim never uses files except [
    files.read,
    removed.run_readlink,
    Destination.open,
    Destination.tidy,
    backup.run,
  ]

  // TO is only marked as this data's once the data and the processes have been read.
  claim before Destination.open { Application.look(app) returned _ }

  if io.is_within(to, app.folder) or io.is_within(app.folder, to) { fail FoldersOverlap {} }
  permissions = extra.permissions()
  permissions.refuse_risky_processes(app.given)

  schedule = Schedule {
    learn: chosen.learn,
    wait: extra.wait,
    allowance: chosen.max_pause,
    attempts: extra.attempts,
    in_pause: extra.in_pause(),
  }

  var sightings = Sightings.new()
  _ = app.look(edit sightings)
  backups = Destination.open(to, io.real_path(app.folder))
  outcome = backup.run(app, schedule, permissions, backups, sightings) catch e {
    clean_up(backups)
    fail e
  }

  clean_up(backups)
  outcome
}

// A failure here doesn't change whether a backup was made, and the next run tries again.
fn clean_up(backups: Destination) {
  as_cleanup(() => backups.tidy()) catch e { Log.line("quiet-moment: couldn't clean up: {e}") }
}

fn report_skipped(path: Str) {
  Log.line("quiet-moment: the file {path} isn't readable, and wasn't backed up")
}

fn print_report(report: Report) {
  Report { files, paused_for, in_pause, skipped, outward_links } = report
  summary = "backed up {files.with_noun("file", "files")} in a pause of {paused_for.ms()} ms\n"
    + "copied {in_pause.files.with_noun("file")} ({in_pause.bytes.with_noun("byte")})"
    + " in the pause\n"
  io.write_stdout(summary) catch e { Log.line("quiet-moment: the backup was kept, but {e}") }
  for path in skipped { report_skipped(path) }
  for link in outward_links {
    Log.line(
      "quiet-moment: the link {link} leads outside DATA, and what it leads to isn't backed up"
    )
  }
}

fn report(outcome: Outcome) -> u8 {
  // Each skipped file is reported, even if the summary can't be printed.
  claim if outcome is :kept(kept) {
    every path in kept.skipped { report_skipped(path) called }
  }

  match outcome {
    :kept(kept) => {
      print_report(kept)
      0
    }
    :no_quiet_moment(some(obstacle)) =>
      io.report(not_quiet, "quiet-moment: no quiet moment came; last seen: {obstacle}")
    :no_quiet_moment(none) => io.report(not_quiet, "quiet-moment: no quiet moment came")
    :out_of_attempts => io.report(not_quiet, "quiet-moment: every attempt was abandoned")
  }
}

fn find_application(data: cli.File, chosen: Options) -> Application {
  named = processes.identify(chosen.pids.map(pid => Int(pid)))
  Application {
    folder: data.path(),
    exclusions: chosen.exclusions(),
    conditions: chosen.conditions(),
    given: Family.of(named).eldest_first(),
  }
}

fn run(chosen: Options) -> u8 {
  // A backup that ends without an error gives 0 if its copy was kept, and 3 if not.
  claim if succeeds and chosen.command is :backup(_, _, _) {
    result == if Destination.keep_draft called { 0 } else { 3 }
  }

  // A print that fails would choose the exit code itself.
  claim never uses Console except [io.write_stdout]

  match chosen.command {
    :backup(data, to, extra) =>
      report(back_up(find_application(data, chosen), to.path(), chosen, extra))
    :watch(data) => {
      watch.run(find_application(data, chosen), chosen.learn, chosen.max_pause)
      0
    }
  }
}

fn main() -> u8 {
  // The watchdog isn't for users, so it's left out of Options and its help.
  arguments = Env.args().map(argument => "{argument}")
  if arguments.first() == watchdog.command {
    has_run = watchdog.run(arguments[1..]) catch e { return io.report(failed, "quiet-moment: {e}") }
    if has_run { return 0 }
  }

  chosen = cli.read<Options>("quiet-moment") catch e { return cli.report(e) }
  (exit_code, received) = sockets.until_signal([:int, :term, :hup], 10s, () => {
    run(chosen) catch e {
      if tasks.is_canceled() { failed } else { io.report(failed, "quiet-moment: {e}") }
    }
  })

  if received is some(signal) { Signals.exit_with_signal(signal) }
  exit_code
}
