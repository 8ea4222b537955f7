// Finds where a path that another process uses is in our own view of the disk. The two differ if it
// runs in a container, or went through a bind mount. Only the text is used, so the file may be
// gone.

// The folder `root` of the disk `device` is seen at the path `point`.
pub data Mount { device: Int, root: Text, point: Text }

// Returns each path that `own` mounts give to what has `path` on the mount `theirs`.
pub fn own_paths(path: Str, theirs: Mount, own: [Mount]) -> List<Text> {
  on_disk = rebase(path, theirs.point, theirs.root) else return []
  own
    .filter(mount => mount.device == theirs.device)
    .filter_map(mount => rebase(on_disk, mount.root, mount.point))
}

fn rebase(path: Str, from: Str, to: Str) -> Text? {
  rest = try below(from, path)
  if rest.is_empty() { "{to}" } else { "{to.trim_suffix("/")}/{rest}" }
}

// Returns the rest of an absolute path that's in `folder`, which is "" for that folder itself.
pub fn below(folder: Str, path: Str) -> Str? {
  from path

  if path == folder { return path[..0] }
  path.strip_prefix("{folder.trim_suffix("/")}/")
}
