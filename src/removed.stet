// Finds the paths that open files had before they were replaced or removed. /proc keeps each as the
// target of a descriptor's link, but std can only follow a link there and can't read one. So for a
// file that has no name left, this asks the system's `readlink`.
import exec
import io
import system

// This many paths always fit on a command line.
const batch_size = 1000

pub data NotRead { reason: LogLine }

pub NotRead is Shown {
  fn text(self) -> LogLine {
    "readlink is needed to name a locked file that was removed, and failed: {@reason}"
  }
}

// `thread` is a folder in /proc, and `numbers` are among its descriptors. One is left out if it has
// kept its path, has been closed, isn't shown to this user, or has too long a path to show.
pub fn old_paths(thread: Path, numbers: [Int]) -> Map<Int, Text> {
  var targets = List<(Int, Text)>(), nameless = List<Int>()
  for number in numbers {
    target = io.real_path(link_of(thread, number)) catch _ {
      nameless.push(number)
      continue
    }

    targets.push((number, target))
  }

  for batch in nameless.chunks(batch_size) {
    for at, found in run_readlink(batch.map(number => link_of(thread, number))) {
      if found is some(target) { targets.push((batch[at], target)) }
    }
  }

  Map.of_pairs(
    targets.filter_map(((number, target)) => (number, "{try target.strip_suffix(" (deleted)")}"))
  )
}

pub fn is_folder(thread: Path, number: Int) -> Bool {
  io.stat(link_of(thread, number))?.kind == :folder
}

fn link_of(thread: Path, number: Int) -> Path {
  link: Path = "{thread}/fd/{number}"
  link.any_links()
}

// Returns the target of each link, or none for one that can't be read.
//
// Any other program might change files, so the claims that none is changed make an exception for
// this function. It does nothing but run this command, which package.stet also holds it to.
pub fn run_readlink(links: [Path]) -> List<Text?> {
  claim never uses files except [exec.run]
  claim exec.run.calls.size <= 1

  // It prints nothing for a link that it can't read. So each is followed by one that's always
  // there, and whose target is a number, as no descriptor's is.
  divider: Path = "/proc/self"
  asked = links.flat_map(link => [link, divider])
  answer = exec.run("readlink -q -z -- {exec.any_argument(asked)}") catch e {
    fail NotRead { reason: "{e}" }
  }

  var targets = List<Text?>(), target: Text? = none
  for line in answer.unchecked_output.split(0) {
    if line.to_u64() is none {
      target = system.decode_file_name(line)
    } else {
      targets.push(target.take())
    }
  }

  if targets.size != links.size {
    fail NotRead { reason: "it ended with {answer.code()}, and said {answer.error.utf8_lossy()}" }
  }

  targets
}
