import system { FakeDisk }
import ./trees { describe }

with Fs, Disk, FileInfo, FileControl = FakeDisk.new()

fn back_up(version: Str) {
  destination = Destination.open("backup", "/data")
  folder = destination.new_draft()
  for name in ["jobs", "index"] { folder.save(name, version, durable: false) }
  destination.keep_draft()
  destination.tidy()
}

fn versions() -> Text {
  io.read_text("backup/current/jobs") + io.read_text("backup/current/index")
}

test "a kept draft replaces the backup, and one that isn't kept doesn't" {
  Fs.supports_swaps = each(true, false)
  back_up("1")
  back_up("2")
  Destination.open("backup", "/data").new_draft().save("jobs", "3")
  expect versions() == "22"
  _ = Destination.open("backup", "/data")
  expect io.list_names("backup") == ["backup-of", "current"]
}

test "someone else's files are never replaced" {
  Fs.files["backup/current/thesis"] = []
  expect back_up("1") fails Error.not_empty
  _ = Destination.open("other", "/data")
  expect Destination.open("other", each("/payroll", "/dat", "/data/old")) fails Error.other_data(
    "/data"
  )
}

test "a second run is refused while the first goes on" {
  _first = Destination.open("backup", "/data")
  expect back_up("1") fails Error.in_use
}

test "whenever the power fails, a whole backup is left, and the new one if that was reported" {
  Fs.supports_swaps = each(true, false)
  back_up("1")
  changes = each(0..=40)
  Disk.power_loss_after = changes
  was_kept = {
    back_up("2")
    true
  } catch _ {
    false
  }

  expect was_kept or changes < 40

  Disk.restart(each(0..4))
  _ = Destination.open("backup", "/data")
  expect versions() == "22" or (versions() == "11" and not was_kept)
}

test "whichever change the disk refuses, a whole backup is left" {
  Fs.supports_swaps = each(true, false)
  back_up("1")
  Fs.failing_changes = [each(0..40)]
  back_up("2") catch _ {}
  Fs.failing_changes = []
  _ = Destination.open("backup", "/data")
  Disk.restart(each(0..2))
  expect versions() is "11" | "22"
}

test "a swap that a killed run never synced is made durable before the old backup goes" {
  back_up("1")
  folder = io.Folder.open_to_edit("backup")
  folder.make_folders(draft)
  for name in ["jobs", "index"] { folder.save("{draft}/{name}", "2") }
  expect folder.swap(draft, current, durable: false)

  Disk.power_loss_after = each(0..10)
  _ = Destination.open("backup", "/data") catch _ {}
  Disk.restart(each(0..20))
  expect versions() is "11" | "22"
}

const users_names: List<Text> = [
  "previous", "monday", "old", "current.old", "current~", ".current", "unfinished.1", "tmp",
]

test "what the user keeps beside the backup is never touched, wherever a run is cut short" {
  Fs.supports_swaps = each(true, false)
  back_up("1")
  for name in users_names {
    io.make_folders("backup/{name}")
    io.save("backup/{name}/jobs", name)
  }

  is_moved = each(false, true)
  if is_moved { io.rename("backup/current", "backup/previous/current") }
  kept = users_names.map(name => describe("backup/{name}"))

  (changes, is_power_cut) = (each(0..=40), each(true, false))
  if is_power_cut { Disk.power_loss_after = changes } else { Fs.failing_changes = [changes] }
  back_up("2") catch _ { expect changes < 40 }
  Fs.failing_changes = []
  if is_power_cut { Disk.restart(each(0..3)) }

  _ = Destination.open("backup", "/data")
  expect users_names.all(name => io.exists("backup/{name}"))
  expect users_names.map(name => describe("backup/{name}")) == kept
  if io.exists("backup/current") or not is_moved {
    expect versions() == "22" or (versions() == "11" and not is_moved)
  }
}
