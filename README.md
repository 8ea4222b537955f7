# A Quiet Moment for Backup

`quiet-moment` backs up the data folder of an application that never stops and has no backup mode. It watches the application's descriptors, locks, write counters and temporary files to learn the gaps between saves. In a promising gap it stops the application, checks again, copies the folder, checks once more and resumes it. If the evidence has changed or the pause runs long, it resumes the application and waits for a better chance.

It needs Linux 5.14 or later. Run it as the application's user, or as root so that it sees other users' writers too.

## Try it

    stet build -o tmp/quiet-moment
    cd tmp && mkdir -p dock
    sh -c 'for n in $(seq 20); do echo $n > dock/jobs; echo $n > dock/index; sleep 1; done' &
    ./quiet-moment watch dock --pid $! --learn 5s
    ./quiet-moment backup dock backups --pid $! --learn 5s
    cat backups/current/jobs backups/current/index

`watch DATA` pauses nothing. It reports the gaps, the best moment in one, and what last broke the quiet, so use it to choose your conditions.

`backup DATA TO` makes one backup, as the plain folder TO/current. To restore it, stop the application and copy that folder back. It exits with 0 if a backup was kept, 3 if no moment was quiet enough or every attempt was abandoned, 2 for a wrong command line and 1 for any other failure.

| Option | Default | Meaning |
|-|-|-|
| `--pid PID` | | A process to stop. Repeat it for each writer, including children |
| `--learn TIME` | 30s | How long to watch first. Let it cover several saves |
| `--max-pause TIME` | 2s | The pause allowance of one attempt |
| `--wait TIME` | 10m | How long to look for a moment, after learning |
| `--attempts N` | 5 | How many pauses to try |
| `--exclude PATTERN` | | Files and folders to neither watch nor copy, such as logs |
| `--allow-foreground` | | Pause even a shell's foreground job, though the shell then takes its terminal back |

## Conditions for quiet

| It's quiet when | To change that |
|-|-|
| No data file, and no descriptor, mapping or lock that could write one, has changed for 250 ms | `--quiet-for TIME` |
| The processes' write counters haven't moved for that long either | `--ignore-counters`, if they write logs all the time |
| No `*.tmp`, `*.temp`, `*.part` or `*-journal` exists | `--temp PATTERN` replaces that list |
| No data file is open or mapped for writing | `--allow-open PATTERN` |
| No data file has a write lock | `--allow-lock PATTERN` |

Patterns have `*` and `?`, and each such option can be repeated. One with a slash matches the path below DATA, and any other matches a name at any depth. SQLite keeps its files open but locks them to save, so it needs just `--allow-open 'jobs.db*'`.

## What it can't do

- A save that stalls for longer than `--quiet-for`, and shows none of those signs, looks like a gap. So can one that only writes to a mapping that you've allowed.
- The whole copy has to fit in the pause. On one ext4 disk, 2 GB took 3 s, and 100,000 small files took 8 s.
- A watchdog process resumes the application if the tool is killed, suspended or stuck. If both get SIGKILL during a pause, run `kill -CONT PID` yourself.

## What's proved

- The backup is only replaced after an attempt that succeeded, under your own conditions.
- Nothing is copied until a look after the stop has found every thread of every known writer stopped, your conditions met, and no change since the moment was picked. The rule that judges that look accepts all such evidence.
- An attempt only succeeds if a look after the copy found the same threads and files, before its deadline.
- Only the processes that the attempt was given are stopped, and only once a watchdog has started. Whether the attempt then succeeds or fails, each is sent the signal to resume.
- `watch` signals no process and changes no file.

Those proofs are about the evidence as it was gathered. Gathering it is only tested: reading /proc and the folder, finding and remembering writers, matching patterns and timing the quiet. So are the choice of gap, the length of a pause, the watchdog, the copy itself, and the old backup's survival of a kill, a failing disk or a power cut. The tests in src/ use a simulated machine, and those in test/ use real processes. That no file outside TO is written is checked at run time.
