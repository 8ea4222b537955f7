// Lets other modules' tests compare a copy with its original.
import codec
import file_details
import io
import ./listing { Patterns }

// Gives each entry's name, first name, metadata and contents.
pub fn describe(path: Path) -> List<Text> {
  folder = io.Folder.open_to_read(path)
  entries = listing.list(folder, Patterns {}).entries
  entries.map(entry => {
    first = entries.first_where(other => other.id == entry.id)?.name else panic("it's one of them")
    contents: List<u8> = match entry.kind {
      :file => folder.read(entry.name)
      :link => file_details.link_target_in(folder, entry.name)
      else => []
    }

    "{entry.name} {first} {entry.kind} {entry.mode} {entry.modified} {codec.hex(contents)}"
  })
}
