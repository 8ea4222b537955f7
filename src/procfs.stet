// Parses the files that Linux keeps about a process in /proc. They're bytes, since a process or a
// file may have any name. Each parser returns none for what isn't in the kernel's format.
import system
import ./listing { FileId }
import ./mounts { Mount }

// `traced` is a debugger's stop, which the debugger may end at any time.
pub type State = running | stopped | traced | exited

// From /proc/PID/stat.
pub data Stat {
  name: List<u8>,
  state: State,
  parent: Int,
  group: Int,
  session: Int,
  foreground_group: Int,  // of its terminal, or -1 if it has none
  start_time: Int,
}

// From the status of a process or a thread in /proc. `switches` counts the times that it has left a
// processor, so it can't run and stop again without that changing.
pub data Thread { id: Int, process: Int, state: State, switches: (Int, Int) }

// From /proc/PID/io. These count writes to anything, including pipes and terminals.
pub data WriteCounters { bytes: Int, calls: Int }

// From /proc/PID/fdinfo/N.
pub data Descriptor { mount: Int, inode: Int, is_writable: Bool, has_write_lock: Bool }

table state_of(letter: u8) -> State {
  'T'        => :stopped
  't'        => :traced
  'Z' or 'X' => :exited
  else       => :running
}

// Returns the value on a line such as "syscw: 12".
fn field(text: [u8], label: Str) -> [u8]? {
  for line in text.split('\n') {
    if line.strip_prefix(label) is some(value) { return value.trim() }
  }

  none
}

fn number_field(text: [u8], label: Str) -> Int? { (try field(text, label)).to_int() }

// An inode's number may use all 64 bits, which a listing gives as an Int of the same bits.
fn parse_inode(digits: [u8]) -> Int? { Int.wrap(try digits.to_u64()) }

// Reads MAJOR:MINOR as the one number that a listing gives, which is what makedev(3) returns.
fn parse_device(text: [u8], radix: Int) -> Int? {
  (major_digits, some(minor_digits)) = text.cut(':') else return none
  major = Int(try u16.of(try major_digits.parse_digits(radix)))
  minor = Int(try u32.of(try minor_digits.parse_digits(radix)))
  (minor & 0xff) | (major << 8) | ((minor >> 8) << 20)
}

pub fn parse_stat(text: [u8]) -> Stat? {
  // The process's name comes first, in parentheses, and may itself have spaces and parentheses.
  (name, some(rest)) = (try text.cut('(').1).cut_last(')') else return none
  fields = rest.words().list()
  [state, parent, group, session, _, foreground_group, ..] = fields else return none
  Stat {
    name,
    state: state_of(try state.first()),
    parent: try parent.to_int(),
    group: try group.to_int(),
    session: try session.to_int(),
    foreground_group: try foreground_group.to_int(),
    start_time: try (try fields.get(19)).to_int(),
  }
}

pub fn parse_status(text: [u8]) -> Thread? {
  Thread {
    id: try number_field(text, "Pid:"),
    process: try number_field(text, "Tgid:"),
    state: state_of(try (try field(text, "State:")).first()),
    switches: (
      try number_field(text, "voluntary_ctxt_switches:"),
      try number_field(text, "nonvoluntary_ctxt_switches:"),
    ),
  }
}

pub fn parse_io(text: [u8]) -> WriteCounters? {
  WriteCounters { bytes: try number_field(text, "wchar:"), calls: try number_field(text, "syscw:") }
}

pub fn parse_fdinfo(text: [u8]) -> Descriptor? {
  access_mode = (try (try field(text, "flags:")).parse_digits(8)) & 3
  Descriptor {
    mount: try number_field(text, "mnt_id:"),
    inode: try parse_inode(try field(text, "ino:")),
    is_writable: access_mode != 0,
    has_write_lock: text.split('\n')
      .any(line => line.starts_with("lock:") and line.contains(" WRITE ")),
  }
}

// Returns the files in /proc/PID/maps that the process can change just by writing to its memory.
pub fn parse_writable_maps(text: [u8]) -> List<FileId>? {
  var files = List<FileId>()
  for line in text.split('\n') {
    if line.is_empty() { continue }
    [_, permissions, _, device, inode, ..] = line.words().list() else return none
    if permissions.has('w') and permissions.has('s') {
      files.push(FileId { device: try parse_device(device, 16), inode: try parse_inode(inode) })
    }
  }

  files
}

// Returns each mount in /proc/PID/mountinfo, by its number.
pub fn parse_mountinfo(text: [u8]) -> Map<Int, Mount>? {
  var found = Map<Int, Mount>()
  for line in text.split('\n') {
    if line.is_empty() { continue }
    [number, _, device, root, point, ..] = line.split(' ').list() else return none
    found[try number.to_int()] = Mount {
      device: try parse_device(device, 10),
      root: parse_mount_path(root.strip_suffix("//deleted") else root),
      point: parse_mount_path(point),
    }
  }

  found
}

fn parse_mount_path(escaped: [u8]) -> Text {
  path = escaped.replace(`\040`, " ").replace(`\011`, "\t").replace(`\012`, "\n")
  system.decode_file_name(path.replace(`\134`, `\`))
}
