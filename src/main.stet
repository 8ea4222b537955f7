// quiet-moment: backs up a running application's data folder, by pausing it between saves.
import cli
import io
import ./application { Application }
import ./options { Options }
import ./processes
import ./watch

fn run(chosen: Options) {
  given = processes.identify(chosen.pids.map(pid => Int(pid)))
  match chosen.command {
    :watch(data) => {
      app = Application { folder: data.path(), excluded: chosen.excluded(), given }
      watch.run(app, chosen.conditions(), chosen.learn, chosen.max_pause)
    }
  }
}

fn main() -> u8 {
  chosen = cli.read<Options>("quiet-moment") catch e { return cli.report(e) }
  run(chosen) catch e { return io.report(1, "quiet-moment: {e}") }
  0
}
