// Finds the symbolic links whose data a backup lacks. Only this module follows a link in the data,
// and only to learn where it ends.
import file_details
import io
import system
import ./listing { Entry }

// Returns the links in `copied` that, back in their places in the data folder, would finally lead
// to a file or folder outside it. One that can't be followed is passed over.
pub fn leading_out(copied: io.Folder, entries: [Entry], data_path: Str) -> List<Text> {
  claim never uses files except [file_details.link_target_in, io.stat, io.is_within]

  entries.filter_map(entry => {
    if entry.kind is not :link { return none }
    is_outside = leads_out(copied, entry.name, data_path) catch io.Error(_) { false }
    if is_outside { entry.name } else { none }
  })
}

fn leads_out(copied: io.Folder, link: Str, data_path: Str) -> Bool {
  // The application is running again, so the original may have changed.
  target = system.decode_file_name(file_details.link_target_in(copied, link))
  link_folder = "{data_path}/{link}".cut_last('/').0
  end = system.any_path(if target.starts_with("/") { target } else { "{link_folder}/{target}" })
  io.stat(end)?.kind is some(:file | :folder) and not io.is_within(end, system.any_path(data_path))
}
