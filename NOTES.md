# Notes

## Rules that must always hold
1. A process that I named is never left stopped by a pause, even if the backup fails or the tool is killed.
2. A pause that uses up its allowance ends there, and its copy is thrown away.
3. A copy is kept only if every known writer was stopped from before it began until after it ended.
4. A copy is kept only if my conditions for quiet held after the stop, and nothing had changed since the moment was picked. None is kept under a known write lock that counts or beside a temporary file, even if I excluded that file, or within `--quiet-for` of a known writer's exit.
5. Neither a failed attempt nor copying ahead ever touches the backup that I have, and a copy with no files never replaces one that has some, unless I allowed it.
6. My data is never changed, and nor is what I keep in TO outside the names that README.md reserves. The one other program that the tool may run is `readlink`, just to name a locked file, and the claims' exception for it gets no wider.
7. No process is stopped unless I named it, and none is stopped for copying ahead.
8. A launcher that I named outlives the pause, unless it takes any SIGCHLD for its child's end, since it still gets one. One that I didn't name is only put at risk if I allowed it.
9. A kept backup is DATA as it stood in the pause, less what was excluded or skipped. No early copy is kept of a file that has changed since, or that README.md's rule doesn't let stay.
10. A file is only skipped if I asked for that and I may not read it, and I'm told of each one.

## Other rules
- A known writer is each process given by `--pid`, and any other that this run has seen holding a data file for writing, or a write lock that counts on an excluded, replaced or removed one, until it exits. Only the given ones are ever stopped, so any other holds the backup up.
- A gap is picked at the age where the last 64 gaps most often had room left for the allowance, or for half of what the longest offers if that's less. With no gaps seen, or after quiet of twice the longest, any quiet moment will do.
- After an abandoned attempt or a round of copying ahead, the quiet starts again from nothing, and the tool waits for a new gap or for the application to go idle. A round with nothing to do costs no gap.
- Catching up happens once, straight after the abandoned attempt. A file that only comes to qualify while the tool waits for the next moment is left for that pause.
- A round can't begin while a save keeps DATA from being read. That's waited out for up to `--wait`, which then starts afresh if it was the first round.
- A file that can't be opened ahead, or has changed since its round began, is left for the pause. So one that stays unreadable fails the run there, or is skipped there.
- Only a refusal to open a file can have it skipped. An error in reading a file that did open fails the run, whatever it is.
- A file whose early copy can stay isn't opened again. So it's still backed up if it was closed to this user in a way that doesn't move its change time, as by a new security policy.
- Early copies that can't stay are removed before a pause, and before a round. The time that this takes before a pause isn't counted as quiet, and the tool looks again after it.
- A file is known by its device and inode. So its early copy survives the renaming of its folder, and a new file that gets the inode of one that was seen mapped is copied in the pause.
- A file with several names is copied in the pause if `--copy-in-pause` covers any that isn't excluded.
- A pause that's the first to see a file mapped is abandoned, even if that process has exited.
- A lock on an excluded folder doesn't count, even once that folder is removed.
- A lock that the run has seen also goes on counting if its file is moved out of DATA, or into an excluded folder. One on a replaced file that still has another name in DATA goes by that name.
- A lock on a file that was made in DATA with no name (`O_TMPFILE`) counts, by a name such as `#1234`.
- The processes have half of the allowance to stop in. Putting early copies in place, metadata and syncs come after the resume, and don't count against it.
- The second in which a given parent is watched isn't lengthened when it's resumed again. It counts against `--wait`, and an interrupted run still waits for it. A stop in it is undone whoever sent it. A launcher behind a wrapper is no parent, and isn't watched.
- A process that something else has stopped, or that a debugger holds, is waited for and not resumed. A stop that comes during an attempt is undone with ours.
- A pattern with an empty, `.` or `..` part could never match, and is refused.
- `--allow-open` and `--allow-lock` know a file with several names by one of the deepest, which is the one that `watch` shows. A name that's excluded is only used if they all are.
- If a given process exits, the run fails. So does a backup if a pause is due, and a process has come to the foreground or gained a launcher that wasn't given, or DATA now leads to another path.
- `--allow-foreground` excuses the launcher of a foreground job that was given, whatever its name, and no other. What a wrapper runs isn't itself a foreground job, so if it's given alone, its shell needs `--pid` or `--allow-launcher`. `--allow-launcher` doesn't excuse a foreground job.
- A run fails if DATA is missing, or partly unreadable, as it starts. Later on that counts as a save, and is waited out.
- DATA is only judged to be empty when a pause is due. A file in the backup counts even if it's now excluded.
- A backup that was kept exits with 0 even if its summary, or a line about a link or a skipped file, can't be printed.
- TO is made private to its owner at first use, and nothing else may change it during a run. A second run on the same TO is refused.
- A run that's interrupted removes its early copies before it ends, which took 3 s for 5 GB. The next run removes any that a killed one left.
- If the disk fails just as a verified copy is put in place, the run fails, and either that copy or the old one is the backup.
- A link is followed after the resume, by what the copy says, through the disk as it is then. It gets no line if it leads to a device, a pipe, a socket or an excluded part of DATA.
