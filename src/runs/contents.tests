// What a backup holds, and what the user is told of it.
import file_details
import io
import system
import ../fake_linux { put }
import ../main { tracker }
import ./fake_kernel { obey_pause, obey_pauses }
import ./helpers {
  Surprise, ahead_command, backed_up, backup_command, give_away, hasty_command, link_line,
  list_backup, long_ago, make_link, metadata, printed, run_beside, signals, start_tracker,
}

with main

test "an idle application is stopped, copied and resumed" {
  start_tracker()
  put("data/debug.log", "")
  expect run_beside("{backup_command} --exclude *.log", obey_pauses) == 0
  expect backed_up() == "0 0" and signals() == "stop 10, cont 10"
  expect printed().starts_with("backed up 2 files in a pause of ") and Log.lines == []
  expect io.list_names("backup") == ["backup-of", "current"]
  expect io.list_names("backup/current") == ["index", "jobs"]
}

test "a backup has the data's owners, modes and times, in a folder that's private" {
  start_tracker()
  give_away("data/jobs", 0o4750)
  give_away("data", 0o775)
  expect run_beside(backup_command, obey_pauses) == 0
  expect metadata("backup/current/jobs") == (7, 8, 0o4750, long_ago)
  expect metadata("backup/current") == (7, 8, 0o775, long_ago)
  expect metadata("backup/current/index") == metadata("data/index")
  expect metadata("backup").2 == 0o700
}

test "a user who can't give files away still gets a backup, with no set-id bits" {
  start_tracker()
  give_away("data/jobs", 0o6755)
  Fs.user = 1000
  Fs.group = 1000
  expect run_beside(backup_command, obey_pauses) == 0
  expect metadata("backup/current/jobs") == (1000, 1000, 0o755, long_ago)
}

test "the second line counts the regular files that the pause copied, each once" {
  _ = fake_linux.spawn(tracker)
  (size, expected) = each((0, "0 bytes"), (1, "1 byte"), (4106, "4,106 bytes"))
  Fs.write_file("data/hulls/7", "x".repeat(size))
  file_details.make_hard_link("data/hulls/7", "data/twin")
  make_link("data", "link", "twin")
  expect run_beside(backup_command, obey_pauses) == 0 and printed().starts_with("backed up 2 files")
  expect printed().lines()[1..] == ["copied 1 file ({expected}) in the pause"]
}

// What a link in data/hulls may be written to lead to.
table Lead     | target: Str             | is_reported: Bool {
  file         | "../jobs"               | false
  data_itself  | ".."                    | false
  excluded     | "../a.log"              | false
  out_and_back | "../../data-old/back"   | false
  nowhere      | "../../nowhere"         | false
  through_file | "../../data-old/jobs/x" | false
  itself       | "link"                  | false
  pipe         | "../../data-old/pipe"   | false
  above        | "../.."                 | true
  similar_name | "../../data-old"        | true
  outer_file   | "../../data-old/jobs"   | true
  absolute     | "/proc/10/stat"         | true
  by_link      | "../door.log"           | true
  through_link | "../door.log/jobs"      | true
  up_from_link | "../door.log/.."        | true
}

test "a link is reported just if it finally leads to a file or folder outside the data" {
  start_tracker()
  for path in ["data/hulls/7", "data/a.log", "data-old/jobs"] { Fs.write_file(path, "") }
  file_details.make_pipe("data-old/pipe", 0o600)
  make_link("data-old", "back", "../data/jobs")
  make_link("data", "door.log", "../data-old")
  make_link(".", "alias", "data")
  lead = each(Lead.all)
  make_link("data/hulls", "link", lead.target)

  command = hasty_command.replace("data", each("data", "alias"))
  expect run_beside("{command} --exclude *.log", obey_pauses) == 0
  expect Log.lines == if lead.is_reported { [link_line("hulls/link")] } else { [] }
  expect file_details.link_target("backup/current/hulls/link") == lead.target.bytes
}

test "the links that are reported are those that were kept, whatever the data has since" {
  start_tracker()
  make_link("data", "db", "/proc")
  is_kept = each(true, false)
  exit_code = run_beside(hasty_command, () => {
    obey_pause(() => {
      if not is_kept { Surprise.write.spring() }
    })

    io.remove("data/db")
  })

  expect exit_code == if is_kept { 0 } else { 3 }
  expect Log.lines.has(link_line("db")) == is_kept
}

test "a backslash in a pattern is an escape" {
  start_tracker()
  for name in ["ab", `a\b`, "*"] { Fs.write_file("data/{name}", "") }
  (pattern, left_out) = each((`a\b`, "ab"), (`a\\b`, `a\b`), (`\*`, "*"))
  expect run_beside("{ahead_command} --wait 1s --exclude {pattern}", obey_pauses) == 0
  expect list_backup() == io.list_names("data").filter(name => name != left_out)
}
