test "a process can't pass for stopped by its name" {
  line = "25 (a) T (b) S 7 25 3 0 -1 4194304 3475 6607 7 0 2 1 2 1 20 0 1 0 13589 25989120 4860\n"
  expect parse_stat(line) == Stat {
    name: copy "a) T (b".bytes,
    state: :running,
    parent: 7,
    group: 25,
    session: 3,
    foreground_group: -1,
    start_time: 13589,
  }

  status = "Name:\tState: T\nState:\tt (tracing stop)\nTgid:\t25\nPid:\t26\nPPid:\t7\n"
    + "voluntary_ctxt_switches:\t40\nnonvoluntary_ctxt_switches:\t2\n"
  expect parse_status(status) == Thread { id: 26, process: 25, state: :traced, switches: (40, 2) }
}

expect parse_io("rchar: 9\nwchar: 1691\nsyscr: 703\nsyscw: 29\nwrite_bytes: 0\n")
  == WriteCounters { bytes: 1691, calls: 29 }

test "only a lock that shuts out readers is a write lock" {
  reading = "pos:\t0\nflags:\t02100000\nmnt_id:\t32\nino:\t99\n"
  expect parse_fdinfo(reading + "lock:\t1: FLOCK  ADVISORY  WRITE 25 fe:00:99 0 EOF\n")
    == Descriptor { mount: 32, inode: 99, is_writable: false, has_write_lock: true }

  writing = "pos:\t0\nflags:\t{each("0102001", "02")}\nmnt_id:\t32\nino:\t18446744073709551615\n"
  expect parse_fdinfo(writing + "lock:\t1: POSIX  ADVISORY  READ 25 fe:00:99 128 128\n")
    == Descriptor { mount: 32, inode: -1, is_writable: true, has_write_lock: false }
}

test "a kernel that doesn't give a descriptor's inode isn't understood" {
  expect parse_fdinfo("pos:\t0\nflags:\t02\nmnt_id:\t32\n") is none
}

test "only a mapping that's shared and writable can change a file" {
  maps = """
    7f00-7f10 rw-p 00000000 fe:00 11     /data/private
    7f10-7f20 r--s 00000000 fe:00 12     /data/read only
    7f20-7f30 rw-s 00000000 103:02 13    /data/jobs.db-shm
    7f30-7f40 rw-p 00000000 00:00 0
    """
  expect parse_writable_maps(maps) == [FileId { device: 66306, inode: 13 }]
}

expect parse_mountinfo(
  "32 1 259:2 / / rw - ext4 /dev/root rw\n40 32 0:300 / /tmp rw - tmpfs x rw\n"
)
  == Map.of_pairs([
    (32, Mount { device: 66306, root: "/", point: "/" }),
    (40, Mount { device: 1048620, root: "/", point: "/tmp" }),
  ])

expect parse_mountinfo(`7 1 0:1 /a\040b\011\012//deleted /\134040 rw`)
  == Map.of_pairs([(7, Mount { device: 1, root: "/a b\t\n", point: `/\040` })])

test "no text makes a parser panic" (text: List<u8>) {
  _ = (parse_stat(text), parse_status(text), parse_io(text), parse_fdinfo(text))
  _ = (parse_writable_maps(text), parse_mountinfo(text))
}

test "a thread that's asleep, stuck on a disk or in a state unknown isn't stopped or gone" {
  for letter in 0..256 {
    expect (state_of(u8(letter)) is :running) == not "TtZX".bytes.has(u8(letter))
  }
}
