# Reviews

Each review describes the commit that it names. Of their bugs, 3 and 6 are still open. Bugs 1, 2 and 5 are fixed, and so is 4, but for a limit that the owner has accepted and README.md gives.

## 2027-01-08, at 14aa437

I ran the built tool beside real processes, on ext4. These gave the right answers:
- Odd names for files, DATA and TO (not UTF-8, newlines, 255 bytes), trees 1,100 deep, odd times, owners and modes, folders that overlap through links, a backup of a backup, and two runs on one TO.
- Extreme options, closed streams, `nohup`, few descriptors, and removing the tool while it runs.
- 300 runs that were sent SIGINT, SIGTERM, SIGHUP or SIGKILL at random times. Each left a whole backup and a running application. A pause also ended on time when the tool was suspended.
- 80 backups of a busy SQLite database, 30 with a named launcher, and about 1,000 among processes and threads that kept coming and going.
- `--skip-unreadable`, as root without the rights that override modes.

I didn't try another user, NFS, Btrfs, a full disk or a power cut.

### Bugs, worst first

**1. Half of a save is kept, just after a writer that wasn't given lets go of its lock.** `data/jobs` and `data/index` both hold `0`, and `$APP` is an idle process.

    (flock data/jobs.lock sh -c 'echo 1 > data/jobs; sleep 4'; sleep 1; echo 1 > data/index) &
    quiet-moment backup data to --pid $APP --learn 100ms --quiet-for 3s

- Right: a backup with `1` in both files. README.md says that it's only quiet when no descriptor, mapping or lock that could write a data file has changed for `--quiet-for`, and rule 4 of NOTES.md makes that a condition for keeping a copy. This save shows no sign for just 1 s of the 3 s asked for.
- Seen: the tool waits for the lock's holder to exit, and ends with 0 about 0.2 s later. The backup has `1` in `jobs` and `0` in `index`, with no warning, 6 times of 6.
- The same happens with `--exclude '*.lock'`, and with `jobs` held open for writing in place of the lock. With the default 250 ms, and 200 ms between the two steps, it happened 3 times of 10. `watch --learn 5s` says `quiet now for: 5010 ms` when such a process had `jobs` locked until 1 s before. If the lock's holder is given by `--pid`, the backup is right.

**2. A copy that the user keeps as TO/previous is deleted without a word.** Make a backup, run `cp -a to/current to/previous`, and run `backup` again.

- Right: the user's folder is left alone, as `to/monday` is, or the run refuses. NOTES.md leaves history to other tools, and only forbids changing TO during a run. It says that a crash may leave the backup under this name, but nothing says that a folder of that name gets removed.
- Seen: exit 0, and `to/previous` is gone. It also goes in a run that makes no backup and exits with 3, after `mv to/current to/previous`, and when it's the TO of another backup.

**3. With 100,000 files, an application that's quiet for a second at a time gets no backup.** DATA has 100 folders of 1,000 one-byte files. The application rewrites `jobs`, sleeps for 1 s, and repeats. Run `backup data to --pid $APP` with the defaults.

- Right: a backup. Every gap is four times `--quiet-for`, and README.md gives 3 for when no moment was quiet enough. Its only limit for so many files is that the pause has to fit, and that took 0.9 s when the saves were 2 s apart.
- Seen: exit 3 after 647 s and some 600 gaps, with no attempt made: `no quiet moment came; last seen: the data folder changed`. `watch --learn 15s` says `gaps between saves: none seen from start to end`. With 20,000 files the same application is backed up in 33 s.

### For the owner to decide

README.md or NOTES.md names each of these gaps. I saw each one, and each could hurt. Unless it says otherwise, the run exited with 0 and gave no warning.
- **A change that leaves no trace can happen on ext4 too.** An application maps `db` as shared and read-only, closes it, and makes the mapping writable by `mprotect` just for each save, once a second. With `--learn 4s`, 3 backups of 3 had a `db` that was one save behind the other file, against rule 10. README.md's only example is tmpfs, and this mapping shows in /proc all the time. Should such a file be copied in the pause?
- **One empty file is enough to replace a good backup.** With `jobs` gone and an empty `jobs.lock` left, the backup became just that. So it did when `jobs` was unreadable and skipped, though that does get its line.
- **A writer that the user may not inspect isn't seen.** One had `jobs` open, locked and half written, and that half was kept.
- **A save that stalls with no sign is taken for a gap.** With 1 s between its two files, half of it was kept.
- **A `--temp` pattern inside an excluded folder does nothing.** With `--exclude tmp --temp 'tmp/*'`, a copy was kept while `tmp/save.tmp` existed. Rule 9 reads as if it couldn't be.
- **A link that can't be followed gets no line,** as when it leads into a closed folder, or to a path that's missing just then. What it leads to isn't backed up.
- **Dropping an ACL can widen access.** A file whose ACL lets one other user write, and gives its group nothing, is copied with mode 660. Once it's restored, the group may write it and that user may not.
- **Holes are filled.** A sparse file of 2 GB that used no room took 2 GB in TO, so room for two copies can be far more than DATA uses.
- **A parent in the same process group isn't a launcher.** One that kills a stopped child did so, and the run ended with 1.

### What's called proved

README.md now says three more things are only tested, or left out:
- The proof of "no change" covers the descriptors, mappings and locks of the given processes alone. Bug 1 lies outside it.
- That everything unskipped is passed on to be copied wasn't proved, since the claim shares `Remainder.to_copy` with the code. In a scratch copy I made that drop empty files, and all 129 claims were still proved.
- No claim says what copying a file writes, so none says that the backup has DATA's contents.

## 2027-01-08, second review, at cc3f74e

The code is as it was for the review above, so I didn't repeat its cases. These gave the right answers, with the built tool beside real processes:
- 501 given processes, 3,000 threads, a write lease, a tmux server given with its pane's process, and the tool's own parent as the application.
- Saves every 0.3 s, in bursts and at random times: 18 backups, all whole.
- Paths of 6,000 bytes, names that look like the tool's own or like an escaped byte, 20,000 symbolic links, and a 4.5 GB file from ext4 to tmpfs.
- DATA and TO below folders that can't be listed, and a file that only its group may read, as root without the rights that override modes.
- 30,000 skipped files with a slow reader of standard error, and SIGTERM just before and just after the backup is replaced.
- Errors injected by strace into copying, syncing and swapping, including a full disk.

I didn't try another user, the real `su` or `sudo`, NFS, Btrfs or a power cut. `backup` below stands for `quiet-moment backup data to --learn 100ms --quiet-for 50ms`.

### Bugs, worst first

**4. A launcher that was given does see the pause, and the application can end or hang for good.** Run this launcher, which takes SIGCHLD for its child's end. `backup --pid $APP` refuses and says to add the launcher, so run `backup --pid $APP --pid $LAUNCHER`.

    import os, signal, subprocess, time
    app = subprocess.Popen(["sleep", "300"], process_group=0)
    signal.signal(signal.SIGCHLD, lambda *_: (app.terminate(), os._exit(1)))
    time.sleep(300)

- Right: both carry on. README.md says that a given launcher "never sees the pause", and rule 7 of NOTES.md that it outlives it.
- Seen: exit 0 with no warning, and both have ended, 10 times of 10.
- A real program is hit too. Start an application that prints 20 KB at each save as `script -qc 'exec app' /dev/null` (util-linux 2.38.1), give both by `--pid`, and send SIGKILL to the tool alone in the pause. Rule 1 says that nothing is left paused. But `script` stayed stopped, 25 times of 25, and the application soon blocked on its output and saved no more. With no kill, `script` was left stopped in 1 run of 100 while all cores were busy, which exited with 3, and in none of 60 while they were idle.

**5. Logging out during a pause kills an application that would have survived it.** In a shell with job control, start the application through a wrapper, as `sh -c 'sleep 200; true' & disown`. From another session, run `backup --pid $APP --copy-in-pause '*'` on the `sleep`, with 800 MB in DATA to make the pause long enough. Let the shell exit while the application is stopped.

- Right: the application is resumed, or the run refuses beforehand, as it does without the wrapper. With no backup running, the shell's exit harms neither process. Rule 7 only puts an unnamed launcher at risk if that was allowed, and the limits that README.md lists don't cover this wrapper, which does nothing about a stop.
- Seen: the application dies of SIGHUP, its wrapper ends, and the tool exits with 1 and `process N has exited`, 4 times of 4. No `--allow-…` option was given.

**6. Half of a save is kept while a given process has the file open and locked, in a thread with descriptors of its own.** This is rare. `jobs` and `index` both hold `0`. A second thread calls `unshare(CLONE_FILES)`, opens `jobs` for writing, takes `flock(LOCK_EX)`, writes `1`, and only writes `index` 5 s later. Meanwhile run `backup --pid $APP --wait 2s`.

- Right: exit 3, since a data file is open for writing and locked all the while (rule 4).
- Seen: exit 0 after 0.2 s with no warning, and a backup with `1` in `jobs` and `0` in `index`.

### For the owner to decide

README.md names the first three gaps, in general terms. It doesn't name the rest.
- **`script` isn't taken for a launcher.** With only its child given, the run exited with 0 and no warning, `script` stayed stopped, and the application hung on its output, 6 times of 6. README.md's advice is to give such a parent, which leads to bug 4. Under tmux, with only the pane's process given, every attempt was abandoned with `these writers weren't stopped`, and nothing pointed to tmux.
- **A lock stops counting once its file is replaced.** An application locked `jobs`, renamed `jobs.tmp` over it, and kept the lock and the descriptor until it wrote `index` 5 s later. Half of that save was kept, with exit 0. Should a hold on a file that has just left DATA count?
- **Folders cost the pause far more than files do.** With one folder for each of 50,000 small files, all copied ahead, and an idle application, all five attempts ran out of the default 2 s. That pause needs 2.2 s, against 0.5 s for as many files in 256 folders. README.md only gives 0.7 s for 100,000 files.
- **A pause makes some system calls fail with EINTR.** A program that doesn't retry `epoll_wait` ended with an error, and the run exited with 0. That comes with stopping any process, but nothing warns of it.
- **An I/O error in copying ahead doesn't name the data file.** With EIO injected into `copy_file_range`, the message was `"to/copied-ahead/65024-9986047": the system reported an error`. A bad sector in DATA would look like one in TO.
- **Two small things about names.** The line for a skipped file or a link cuts its path at 1,000 bytes, which loses the file's own name. A backslash in a pattern is an escape, so `--exclude 'a\b'` doesn't exclude `a\b`.
