// The application that's being backed up, as the user describes it, and how evidence about it is
// gathered.
import io
import unix
import ./data_files { DataFiles }
import ./holds
import ./listing { Listing, Patterns }
import ./processes { ProcessId }
import ./quiet { Conditions, Evidence, ProcessState, blame_save }
import ./sightings { Sightings }

pub data Application {
  folder: Path,
  exclusions: Patterns = Patterns {},
  conditions: Conditions,
  given: List<ProcessId>,
}

// Fails if one has exited, since whatever replaces it is a writer that can't be stopped.
pub fn Application.states(self) -> List<ProcessState> {
  claim if succeeds { result.map(state => state.id) == @given }
  claim if succeeds {
    every state in result { ProcessId.threads(state.id) returned state.threads }
  }

  @given.map(id => {
    threads = id.threads()
    if threads.is_empty() { fail processes.Error.exited(id.pid) }
    ProcessState { id, threads }
  })
}

pub fn Application.look(self, edit sightings: Sightings) -> Evidence {
  // It has the whole listing, and the holds, counters and threads of every given process.
  claim if succeeds {
    any listing.list(_, patterns) returned listed {
      patterns == @exclusions
        and listed.entries == result.entries
        and listed.excluded == result.excluded
    }
  }

  claim if succeeds {
    every process in @given {
      any holds.of_process(pid: pid) returned held {
        pid == process.pid and every hold in held { result.holds.has(hold) }
      }
    }
  }

  claim if succeeds {
    result.counters.size == @given.size and every at, process in @given {
      any ProcessId.write_counters(id) returned counted {
        id == process and counted == result.counters[at]
      }
    }
  }

  claim if succeeds { Application.states(self) returned result.processes }

  // The folder is opened anew each time, since a save may replace all of it.
  folder = io.Folder.open_to_read(@folder) catch e { blame_save(e) }
  location = real_path(folder) catch e { blame_save(e) }
  Listing { entries, excluded } = listing.list(folder, @exclusions) catch e { blame_save(e) }
  files = DataFiles.new(folder, location, entries, excluded, @exclusions)
  held =
    @given.flat_map(process => holds.of_process(process.pid, files, @conditions, edit sightings))
  Evidence {
    location,
    entries,
    excluded,
    holds: held,
    counters: @given.map(process => process.write_counters()),
    processes: @states(),
  }
}

fn real_path(folder: io.Folder) -> Text {
  match FileInfo.real_path_of(folder.handle) {
    :ok(path) => path
    :failed(reason) => fail folder.error("", reason)
  }
}

// Searches the whole machine for processes that hold the files in `evidence`.
pub fn Application.find_writers(
  self,
  evidence: Evidence,
  edit sightings: Sightings,
) -> List<ProcessId> {
  folder = io.Folder.open_to_read(@folder) catch e { blame_save(e) }
  files = DataFiles.new(folder, evidence.location, evidence.entries, evidence.excluded, @exclusions)
  holds.search(files, @conditions, edit sightings)
}
