# A Quiet Moment for Backup

`quiet-moment` backs up the data folder of an application that never stops and has no backup mode. A plain copy of such a folder can catch half of a save. So this tool watches the application's open files, locks, write counters and temporary files, and learns the gaps between its saves.

It copies what it can while the application runs. In a promising gap it then pauses the application, checks again, copies what's left, checks once more and resumes it. If anything has changed or the pause runs long, it resumes the application and waits for a better chance. An attempt that fails never replaces the backup that you have.

It needs Linux 5.14 or later, and `readlink` from coreutils. Run it as the application's user, or as root so that it sees other users' writers too.

## Make a backup

Run these lines in this project's folder. They build the tool, start a stand-in application that saves two files every second, and back it up.

    stet build -o tmp/quiet-moment
    export PATH="$PWD/tmp:$PATH"
    cd "$(mktemp -d)" && mkdir dock
    sh -c 'for n in $(seq 600); do echo $n > dock/jobs; echo $n > dock/index; sleep 1; done' &
    app=$!
    quiet-moment backup dock backups --pid $app --learn 5s --allow-launcher
    cat backups/current/jobs backups/current/index

After about five seconds, the tool says how many files the backup has, and how many of them it copied in the pause. The two files then show the same number, so no save was split. The example needs `--allow-launcher` because your shell started the application (see [Launchers](#launchers)).

The command is `quiet-moment backup DATA TO --pid PID`. DATA is the application's data folder, and PID is its process. Repeat `--pid` for each process that writes the data, including children. This page calls those the *given* processes.

The backup is the plain folder TO/current, and each run replaces the one before, so use other tools for scheduling and history. TO has to be new, empty, or made by this tool for the same DATA. It needs room for two copies, on a disk that keeps Unix modes, and neither folder may be inside the other.

| Exit code | Meaning |
|-|-|
| 0 | A backup was kept. |
| 3 | No moment was quiet enough, or every attempt was abandoned. |
| 2 | The command line was wrong. |
| 1 | Something else failed. |

## Restore it

Stop the application, copy TO/current back as its data folder, and start it again. These lines carry on from the example.

    kill $app; wait $app
    mv dock dock.damaged
    cp -a backups/current dock
    cat dock/jobs dock/index

A backup keeps modes, modification times, symbolic and hard links, and each owner and group that your user may set. [Limits](#limits) says what it leaves out.

## Back up your own application

Start with `quiet-moment watch DATA --pid PID`, which pauses nothing. It reports the gaps between saves, the best moment in one, and what last broke the quiet. The defaults are strict, so it may never be quiet until you allow something that's normal for your application.

- **If it uses SQLite,** add `--allow-open 'jobs.db*'`, with your database's name. SQLite keeps its files open but locks them to save, so that's all that it needs. In the journal modes `persist` and `truncate` its journal stays too, so also add `--temp '*.tmp'`.
- **If it writes logs all the time,** add `--ignore-counters`. If they're in DATA, also leave them out with `--exclude`.
- **If a process that you didn't give is a writer,** and is always running, add it with `--pid`.
- **If `backup` refuses because of a launcher,** its message names the `--pid` to add.

## Options

Both commands take the options down to `--ignore-counters`, and only `backup` takes the rest.

| Option | Default | What it does |
|-|-|-|
| `--pid PID` | | It names a process to stop. At least one is required. |
| `--learn TIME` | 30s | It sets how long to watch first. Let it cover several saves. |
| `--max-pause TIME` | 2s | It sets the *allowance*, which is how long one attempt may pause the application. |
| `--quiet-for TIME` | 250ms | It sets how long nothing must have changed before a pause. |
| `--exclude PATTERN` | | It leaves out files and folders, such as logs. Changes to their contents don't break the quiet. |
| `--temp PATTERN` | `*.tmp`, `*.temp`, `*.part`, `*-journal` | It names the files that only exist during a save, in place of the default list. |
| `--allow-open PATTERN` | | It lets files stay open or mapped for writing between saves. |
| `--allow-lock PATTERN` | | It lets files stay locked between saves. |
| `--ignore-counters` | | It stops writes to logs, pipes and sockets from being taken for saves. |
| `--wait TIME` | 10m | It sets how long to look for a moment, after learning and first copying ahead. |
| `--attempts N` | 5 | It sets how many pauses to try. |
| `--copy-in-pause PATTERN` | | It names files and folders never to copy ahead. With `'*'`, nothing is copied ahead. |
| `--skip-unreadable` | | It leaves out the files that you may not read, and names each one. Otherwise one such file ends the run with 1. |
| `--allow-foreground` | | It pauses even a shell's foreground job, though the shell then takes its terminal back. |
| `--allow-launcher` | | It pauses even a process whose launcher wasn't given, such as a job started with `&` at a prompt. |
| `--allow-empty` | | It lets a copy with no regular files replace a backup that has some. Otherwise the run ends with 1, since a disk may not be mounted, and pauses nothing if DATA has no such file. |

You can repeat each option that takes a pattern. Patterns have `*` and `?`, which never match a slash. One with a slash matches the path below DATA, and any other matches a name at any depth. The empty pattern stands for DATA itself, as in `--allow-lock ''`.

## What's proved, in short

The compiler proves what the tool decides, given what it has seen. Only the processes that you named are stopped, and each is sent the signal to resume however an attempt ends. A copy only becomes the backup if the tool found them stopped and all quiet, both before and after making it, within the allowance.

How the tool sees the processes and the files is only tested. So is the copying itself, and that the backup survives a kill or a power cut. [The last section](#whats-proved-and-whats-only-tested) has the whole list.

## How it works

### Quiet

It's quiet when all of these hold:
- No data file has changed for `--quiet-for`, and nor has any descriptor, mapping or lock that could write one.
- Every other process that was seen holding a data file for writing, or a lock that counts, exited at least that long ago.
- The given processes' write counters haven't moved for that long either, unless you pass `--ignore-counters`.
- No file exists that `--temp` matches.
- No data file is open or mapped for writing, unless `--allow-open` matches it.
- No data file has a write lock, unless `--allow-lock` matches it.

An excluded name is still a sign of a save if it's temporary, and so is a write lock on an excluded file, whoever holds it, unless `--allow-lock` matches that file. Writing to such a file or holding it open isn't one, though the write counters count every write. Nothing inside an excluded folder counts, even if `--temp` names it.

Making or removing an excluded file still changes the folder that it's in, and so breaks the quiet. If that happens all the time, exclude that folder.

A write lock counts until it's released, whoever holds it, even if its file was replaced or removed, during the run or before. It goes by the name that the file had, for messages, `--allow-lock` and excluded folders. Just holding such a file open counts for nothing.

### Copying ahead

After learning, `backup` copies DATA into TO while the application runs, which needs no quiet and sends no signal. A file's early copy is used if all of these hold. Otherwise the file is copied in the pause.
- It's still the same file, with the size, modification time and change time that it had before it was read.
- That change time was at least 2 s old when the reading began. The run doesn't wait for files to age.
- No process that the tool can inspect had it open or mapped for writing just before that round of copying.
- This run has never seen it mapped for writing.
- No `--copy-in-pause` pattern matches it, or a folder that it's in.

The backup is what copying everything in the pause would give. Early copies outlast an abandoned attempt, and whatever has come to qualify is copied ahead before the next, which counts against `--wait`. When an allowance runs out, the attempt's line names the largest file that was left for its pause, and that it hadn't skipped.

On one ext4 disk, with 20,000 photos (5 GB) beside a small SQLite database, the pause took 0.19 to 0.27 s in four runs. slow/full_size.py measures that.

### Launchers

Whatever started the application may act on a pause. A script with job control ends, and takes the application with it, and `su` stops itself for good. So a given process's parent counts as its *launcher* if it's in the same session but another process group, or is named `su`, `runuser` or `sudo`.

A shell that exits during a pause, as at a logout, also ends an application that it started through a wrapper script. So the tool goes up from a given process through the parents that are in its process group. If the next parent is in the same session, and isn't process 1, it's that process's launcher too. The wrappers between needn't be given, and get no signal unless they are.

Unless you give each launcher by `--pid` too, or pass `--allow-launcher`, `backup` exits with 1 and pauses nothing. A launcher or a parent that you give is stopped before the process below it, and resumed after it. It may have a launcher of its own. A foreground job needs only `--allow-foreground`. If that job is a wrapper, the same goes for what it runs, so long as you give the wrapper too.

A parent still gets a SIGCHLD for the pause once it runs again, and `script` then stops itself. So however an attempt ends, a given parent of a given process that stops again within a second of the resume is resumed again. That adds a second to each attempt, though not to its pause, and nothing to a run with no such parent.

### Symbolic links

A symbolic link is copied as a link. After a backup is kept, a line on standard error names each one that finally leads to a file or folder outside DATA, since that isn't backed up.

### Files that you may not read

With `--skip-unreadable`, a regular file that you're denied permission to read when the pause comes is left out, and the run still exits with 0. After the backup is kept, each of its names that isn't excluded gets a line on standard error. These are in byte order, before any lines about links:

    quiet-moment: the file notes.bak isn't readable, and wasn't backed up

- The summary doesn't count a skipped file. Its folder is still copied, and so is a symbolic link to it.
- No older copy takes its place, so if the last backup had the file, the new one doesn't.
- It still counts in the conditions for quiet.
- A folder that can't be read, a failing disk and a refusal in TO aren't excused.
- If every file is skipped, a backup that has files is only replaced with `--allow-empty`. Otherwise the run exits with 1, after that pause. It says that no file to copy is readable, and names the first in byte order.

### The names in TO

These names are the tool's own, and a run may replace or remove whatever has one of them. Once TO has been set up by a first run, any other name in it is yours, such as TO/previous or TO/monday, and no run changes, moves or removes it.

| Name | What it is |
|-|-|
| `current` | This is the backup. |
| `current.being-replaced` | The old backup has this name for a moment, on a disk that can't swap two names. After a crash, the next run puts it back if there's no `current`. |
| `unfinished` | This is the copy that's being made. |
| `copied-ahead` | This holds the early copies. |
| `backup-of` | This has the path of DATA. The first run writes it as `.backup-of.*.saving~`. |

## Limits

### Saves that it can miss

- A save that stalls for longer than `--quiet-for`, and shows none of the signs above, looks like a gap. So can one that only writes to a mapping that you've allowed.
- A change that leaves no trace doesn't stop an early copy from being used. A brief mapped write on tmpfs leaves none. A shared mapping that's only made writable for each save can leave none on ext4 too. Name such files by `--copy-in-pause`.
- A process that your user may not inspect isn't known as a writer, though its changes to the data still break the quiet.
- A process that you didn't give is only noticed by a search, so a hold of less than about half a second can go unnoticed, and then doesn't restart the quiet. Where one search takes over 50 ms, that grows to eleven times as long as it takes, and a slow look at DATA can add three times its own length. There's also a search in each pause, but none during a round of copying ahead.
- The lock of a replaced or removed file is recognized by the path that it was opened by, as /proc now shows that. So unless the run saw the lock while the file was in DATA, it's missed if the file or its folder was moved out of DATA, if it was opened by a hard link outside DATA, if the path is over 4,095 bytes, or if its holder is in a `chroot` inside a container. On NFS such a file is renamed to `.nfs…`, and goes by that name.
- The tool misses a lock that only a mapping keeps alive, and the descriptors and locks of a thread that doesn't share them with the rest of its process.
- It may miss the descriptors, mappings and locks of files in a Btrfs subvolume below DATA, or on an overlay of several disks.

### Large data

- All that isn't copied ahead has to fit in the pause, and that includes a database that's always open. On one ext4 disk, 2 GB took 3 s, and 100,000 small files took 8 to 13 s.
- The pause also has to check the rest. 100,000 files that were copied ahead took 0.7 s, and as many skipped ones 1.5 s. As many excluded ones took 0.4 s, which you save if it's their folder that's excluded.
- Folders cost the pause more than files do. 50,000 files that were copied ahead took 0.5 s in 256 folders, and 2.2 s with a folder each.
- The search for other writers has to fit in the pause too. It took 0.4 s among 40,000 descriptors, and 2,400 locks on removed files added 0.1 s.
- With very many files, short gaps go unseen. With 250,000 files and gaps of 1 s, a run found no quiet moment and exited with 3. In another trial, 100,000 files were enough for that.

### What a pause can do to the application

- A pause makes some system calls, such as `epoll_wait`, fail with EINTR. A program that doesn't try them again may end with an error.
- A watchdog process resumes the application if the tool is killed, suspended or stuck. If both get SIGKILL during a pause, run `kill -CONT PID` yourself.
- A launcher that takes any SIGCHLD for its child's end quits even if you gave it, and may take the application with it.
- The tool refuses some parents that would come to no harm, such as your shell at a prompt. Use `--allow-launcher` for those. A launcher that's process 1, as in a container, can't be stopped, so there it's the only choice.
- Apart from `su`, `runuser` and `sudo`, it misses a parent that acts on its child's stop from the same process group, or from another session. Give such a parent by `--pid`, as you should `script`, which would stay stopped, and the tmux server, which would resume the application in mid-pause.
- It can't see a parent that /proc hides, as it does one outside the tool's container.
- A launcher that you gave can still see its child stopped if something resumes it in mid-pause, so don't overlap two backups of one application. The watchdog could do that too, if the tool stalled for half of the allowance in the instant before it signals the child.

### What a backup can lose

- Sockets, pipes, devices, ACLs and extended attributes aren't copied. A dropped ACL can give a file's group more access than it had.
- A file loses its set-id bits unless both its owner and its group can be kept, and the backup's folders are always open to their owner.
- A sparse file's holes may be filled, so its copy can take far more room.
- One file of no bytes is enough for DATA not to count as empty, and so to replace a good backup.

### Patterns and messages

- A backslash in a pattern is an escape. So `'a\b'` matches `ab`, `'a\\b'` matches `a\b`, and `'\*'` matches only a file named `*`.
- A path in a line of output is cut at 1,000 bytes.
- An I/O error in copying ahead names the early copy, and not the data file, even if the fault is in DATA.
- A link that leads nowhere, loops or can't be followed gets no line, though nothing behind it is backed up.

## What's proved and what's only tested

The proofs are about what the tool decides, given what it has seen. Three jobs behind all of them are only tested. The first is seeing, which means reading /proc, listing DATA, naming removed files and matching patterns. The second is copying, and so that the backup has DATA's files, contents and metadata. The third is that a backup does get made when all is quiet.

Below, a *look* is one reading of DATA and of the processes that you named by `--pid`. A *search* goes through all the processes that the tool may inspect, to find other writers. Each item is proved, apart from what it calls only tested.

### Stopping and resuming

- Only processes that you named are stopped, only by `backup`, and only once a watchdog has started. The only signals that they get are to stop and to resume. Starting the watchdog is only tested.
- Whether an attempt succeeds or fails, each process is sent the signal to resume. A watchdog that has said it's ready also sends that before it ends. It's only tested that the watchdog is told which processes to resume, acts in time and outlives the tool.
- After that signal, the tool watches the given parents that it found, and the watchdog those that it was told of. Noticing that one has stopped again within the second, and resuming it, are only tested.
- Without `--allow-foreground`, each pause follows a new check that none of the processes is a foreground job. With it, none is refused for that. Recognizing a foreground job is only tested.
- Without `--allow-launcher`, each launcher of each process must be one that you named, or that of a foreground job that you named and allowed. That's checked before TO is touched, and again before each pause. With the option, none is refused for its launcher. Recognizing a launcher is only tested.
- If you named a process and its parent, or else the launcher of its wrappers, it's only stopped once that one is seen to have stopped. Finding those, and resuming them in the opposite order, are only tested.
- There are at most `--attempts` pauses, with at least `--max-pause` between them. It's only tested that a pause which runs long is cut short.

### Finding quiet

- Each look covers every process that you named: its threads, its write counters, and the data files that it has open, mapped or locked for writing.
- Once a search has found a writer that you didn't name, no attempt starts until it's seen to have exited, and the look that sees this starts the quiet again from nothing. The search itself, and how often it's made, are only tested.
- Nothing is copied in a pause until a new look finds every known writer stopped, your conditions met, and no change since the moment was picked. A look that finds all of that is accepted. Timing the quiet and choosing the gap are only tested.
- A temporary file that's seen just before or after the copy stops it from being kept, even if you excluded that file.
- An attempt only succeeds if a look after the copy finds the processes still stopped and all still quiet, within `--max-pause` of the attempt's start.

### What's copied

- Each round of copying ahead follows a search. It only reads a file whose change time is at least 2 s old, that wasn't found open or mapped for writing, and that no `--copy-in-pause` pattern covers. An unfinished early copy is never used. What the search finds is only tested, and so is that all that qualifies gets copied.
- Copying ahead signals no process. It only copies into, and removes from, the folder for early copies. It's only tested that this folder is TO/copied-ahead, and that room for two copies is enough.
- An early copy is only kept if the pause finds the same file with the same size and times as before it was read, the run hasn't found it mapped for writing, and no `--copy-in-pause` pattern covers it. No such copy is thrown away as stale. Noticing and remembering mappings are only tested.
- The files and links that are left for the pause are exactly those with no early copy. It's only tested that each is then copied, unless it's skipped.
- A path is only skipped with `--skip-unreadable`, and only if it's a regular file and the check of it was denied permission to read. It's only tested that the check opens that very path, and that every such file is skipped.
- A run that keeps its backup has a full list of what it skipped, and the report goes through all of the list that it's given. Handing that list to the report, the lines' words and order, and the summary's counts are only tested.

### The backup that you have

- A copy only becomes the backup if its attempt succeeded, and there was no error in moving the early copies in, setting the metadata or syncing it to the disk.
- No pause starts unless DATA led to the folder that TO is for, when the moment was picked. Finding where DATA leads, checking TO/backup-of and refusing folders that overlap are only tested.
- Without `--allow-empty`, a backup that has files is spared: no pause starts if DATA has no regular file to copy, and no copy is kept whose every file was skipped. With the option, no run is refused for that. A pause that skipped every file never leads to the message that DATA has none. Finding whether the backup has files, and which file the message names, are only tested.
- Opening TO, and starting or clearing away unfinished and early copies, never removes or moves TO/current. It's only tested that the backup survives a kill, a failing disk or a power cut.
- In TO itself, only the tool's own names are written, moved or removed. It's only tested that copying stays inside the folders that have those names.

### The commands

- A run starts with the processes, conditions, exclusions and times in your options, and the four usual temporary patterns if you name none. Parsing the command line, the other defaults and passing on DATA and TO are only tested, and so is that `--learn` and `--wait` last as long as they say.
- A backup that meets no error or signal ends with 0 if a copy was kept, and with 3 if not. Handing that code to the system, and the other codes, are only tested.
- Links are only followed once the copy is kept, and following them changes no file. Finding which links lead out of DATA, and printing them, are only tested.
- `watch` stops no process and changes no file. What it reports is only tested.

That no file outside TO is written is checked at run time. Both that and the proofs take on trust that `readlink`, which is run to name a removed file that's locked, changes nothing.

The tests in src/ use a simulated machine, where they also fail each file call of a whole run in turn, and cut the power at each change. Those in test/ use real processes.
