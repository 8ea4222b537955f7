# Notes

## Open questions
- **Who is a "known writer"?** Taken as each process given by `--pid`, and any other that this run has seen holding a data file for writing, until it exits. Only the given ones are ever stopped, so any other holds the backup up.
- **What are "the user's conditions for quiet"?** The brief lists none. They are options, and the defaults are strict: an application that always keeps a data file open isn't backed up until the user allows that file.
- **Is one backup enough?** Taken as yes. A run makes one backup, which replaces the one before. Scheduling and history are left to other tools.

## Rules that must always hold
1. My application is never left paused, even if the backup fails or is killed.
2. A pause that uses up its allowance ends there, and its copy is thrown away.
3. A copy is kept only if every known writer was stopped from before it began until after it ended.
4. A copy is kept only if my conditions for quiet held after the stop, and nothing had changed since the moment was picked.
5. A failed attempt never costs me the backup that I had.
6. My data is never changed, and no process is stopped unless I named it.
