# Notes

## Open questions about the spec
- **Should a name that `-y` has shown be trusted against a locked file whose own name it hasn't?**
  It is, as the ticket says. But if a locked file is renamed to /var/run/x through a link that
  nothing has opened, it really has the name /run/x. If `-y` has shown that name, a later unlink of
  it is neither followed nor listed, against rule 15. Listing it would also list harmless calls that
  the ticket says to leave out.

## Rules that must always hold
1. The overlap that I'm shown is exactly the bytes that are in both the refused range and the
   holder's range, and it's never empty.
2. Two processes never hold overlapping ranges at once when either holds a write lock.
3. Unlocking part of a held range leaves exactly the parts outside it.
4. A request that ended in an interruption never appears as held.
5. Every lock that stands in a request's way is named, and no lock that doesn't.
6. A call that isn't understood is listed with its line number, and never guessed at.
7. With a true list of threads, I get the report that I'd get if the trace had shown them starting.
8. A call that takes a locked file's name on a guess about links is listed.
9. A process that has exited and been reaped is never blamed for a later request.
10. The summary blames just what the full report blames, and each count agrees with its paragraphs.
11. A lock is never in the way for longer than it was held.
12. Without `--top`, the summary changes no report, and makes none slower.
13. With `--brief`, each paragraph names the same processes as without, and every line of the full
    report is counted exactly once.
14. `--brief` never folds across a gap.
15. With `-y`, a traced unlink or rename of a locked file is either followed or listed.
16. A wait that's surely still blocked casts no doubt on any lock.

## Other rules
- The trace is the text that Linux's `strace -f` writes.
- Calls that are known to leave locks alone, such as `read` or `mmap`, aren't listed. Any other call
  that isn't replayed is.
- `flock` and OFD locks, which belong to an open file, are listed and not replayed.
- A granted request is reported as a wait if a traced lock was in its way, or if `-T` shows that it
  took a second or more. A shorter wait for a holder that isn't in the trace goes unreported.
- A file can have any number of locks, though the time grows with their square (see README.md).
- A wait names the locks that were in its way when it began, and those granted while it went on.
- A request that doesn't wait is blamed for sure only on locks that were held from before it began
  until it returned. Those taken or released meanwhile are named too, with "perhaps".
- A request that isn't granted also names, with "perhaps", a lock whose grant hasn't returned yet.
- If only part of a lock is being released, only that part gets "perhaps".
- While a lock is surely in a wait's way, that wait has changed none of its process's locks, and
  holds nothing. A lock isn't surely in the way where it's being released, where a request for a
  read lock that isn't itself blocked may have replaced it, or if its holder may have been killed
  already.
- A process that's killed may have died at any time since its last call returned a result. If no
  lock was in a request's way throughout, a grant that was waiting behind such a process is named
  with "perhaps".
- A killed process is taken to hold its locks until the trace says that it was killed, or a grant in
  spite of one shows that they're gone. So in the instant before that line, it can be blamed for
  sure while the waiter that has just taken over goes unnamed.
- A later thread whose calls are all left out of the trace lives until its `+++ killed` line.
- With `-qq`, an exit's locks are named after its last line only with "perhaps", and only if a
  reported request has no sure blocker. That ends if a later process with its id asks for a lock and
  then exits.
- Once the trace has shown a process's exit, and a `wait4` or `waitid` has returned it as exited or
  killed, its locks aren't named for a request that begins on a later line. A returned pid with no
  status counts, unless the call also asked for stopped or continued children.
- Any other wait changes nothing, and isn't listed. That goes for `waitpid`, a `waitid` that shows
  no `si_pid`, and a wait that returns before the exit is shown.
- A wait that's restarted after a signal is a new request.
- `EAGAIN`, `EACCES` and `EDEADLK` are refusals. A lock call that fails with any other error, apart
  from an interruption, is listed by itself. It's explained as a wait too if it could wait, and
  either took a second or more, or met a lock and had its descriptor closed meanwhile.
- A lock that was waited for is taken on the line where its call returns.
- Locks that touch aren't merged, so each keeps its own line. Locking bytes again gives them the
  new line.
- If the kernel grants a lock that the table says it can't, the kernel is believed. The old holder
  loses those bytes, and unless it was already releasing them, the report lists a missing release.
- A thread's locks are reported under its process's pid.
- A thread that `--threads` lists belongs to its process as if the trace had begun by starting it. A
  process's id counts as one of its own threads, listed or not.
- A listed id that the trace never mentions changes nothing, and keeps no process alive. A mention
  is a line of that thread's, an exec that it takes over by, or `strace: Process N attached` for a
  process's own id.
- Once the trace starts or ends a thread or process with some id, it's believed about that id. A
  thread whose id is given out again has ended, and so has its process if it has no other.
- In the list, only line 1 can be a heading, and a number of 2^63 or more isn't an id.
- If two threads of a process change the same bytes in different ways at the same time, the call
  that returns first is listed, and replayed first.
- Closing any descriptor of a file releases the process's locks on it, also by `dup2`, `close_range`
  or an exec. An `O_PATH` descriptor doesn't.
- Without `-y`, closing a descriptor that the trace never opens as a file is taken to release
  nothing, and isn't listed, since every pipe and socket is one.
- A file is known by its path, followed through the trace's renames, links and unlinks. Without
  `-y`, symbolic links aren't followed, all the processes that the trace doesn't start are taken to
  share a working folder, and a relative name isn't matched with an absolute one.
- In an unlink, a link or a rename, a relative name starts from the folder that `-y` shows for that
  process, earlier or later, if it hasn't changed folder in between. Any call of any of its threads
  can show it, even one that fails. If two do and they differ, the earlier counts. A child starts
  in the folder that its parent is known to be in at the fork.
- With `-y`, a folder's path doesn't count across a traced rename of it or of a folder above it. No
  folder counts for a call that overlaps another thread's `chdir`.
- If an open of /app/db gives /data/db, the folder is supposed to be the symbolic link. An unlink or
  a rename is replayed on that guess, and also listed if by it alone it takes a name from a file
  that has a lock when the call begins. That may be a rename's source or target, or a file below it.
- A name is a guess if its own folder is, or if it starts from a working folder that was entered on
  one and that `-y` never shows. Only the call's own path counts, so a name that an earlier
  rename gave on a guess isn't one.
- With `-y`, a successful unlink or rename is listed if one of its names has the same last part as a
  name of a file that's locked when the call begins, yet it's replayed as leaving that file alone. A
  deleted file has no name. A rename of a file to its own name leaves it alone, and one of a folder
  above it doesn't.
- It isn't listed for a name that `-y` has already shown to be another file's: as a descriptor's, in
  any call, or as the path that an open was given. That lasts until the name is unlinked or renamed
  away, or a folder above it is. A name whose `..` may step back from a link is never shown.
- An open that overlaps an unlink or a rename of its name may have got either file. With `-y`, a
  later lock call or close usually shows which. Otherwise its lock calls are listed, and not
  replayed.
- A lock call on a descriptor that the trace doesn't open is listed, and not replayed, if its name
  is that of several deleted files.
- Of two calls that change one name at the same time, the later is listed, and replayed second.
- A lock that's held at the end is listed under the name that its file has by then. A file with none
  is "NAME (deleted)", and another like it is "NAME (deleted) #2".
- When a descriptor that the trace opened shows a new name that the trace doesn't account for, every
  process's locks on that file are dropped. If there were any, the line is listed. Any call can show
  it, and a duplicate or a child's copy counts as opened. "(deleted)" isn't a new name.
- From then on the old name is another file's, so the same rename drops no lock that's asked for
  later. A request that was under way, if it's granted, is dropped and listed when a descriptor from
  before is next used. Until then it's held under the new name, and is in no later request's way.
- If a lock call or a close shows such a name for a descriptor that the trace doesn't open, only
  that process's locks on the file are dropped. If there were any, the line is listed.
- A lock that counts from `SEEK_CUR`, as `lockf`'s do, is replayed if the trace has reads or writes
  and gives the position. Otherwise it's listed, and one that counts from `SEEK_END` always is.
- It's listed too, and not replayed, if a call that moves that position is under way when it begins.
  So is one that can't wait, such as any unlock, if such a call begins before it returns. One that
  can wait keeps the position that it began with.
- A call doesn't move a position if it fails, reads or writes no bytes, or seeks to where that is.
- After a seek that overlaps another move, the position is unknown until the next seek.
- Descriptors of one file that the trace doesn't open may share a position, so moving one makes the
  others' unknown. They're taken not to share it with any that the trace does open.

### The brief report
- `--brief` folds a paragraph's "blocked" lines that have the same pid and mode, and agree on
  "perhaps". It folds those of "Held when the trace ends" that have the same file, pid and mode.
- Such lines fold if their bytes touch or overlap, directly or through others of them, in whatever
  order they were taken.
- A folded line counts lines, even where two are parts of one grant, or a wait met the same bytes
  locked again. Each of its ranges runs from their lowest byte to their highest.
- It gives the earliest and the latest line on which they were taken, even if that's "lines 2 to 2",
  and leaves out "(asked for on line N)".
- It stands where the first of its lines stood. A line that folds with no other stays as it is.
- `--brief` changes nothing with `--top`.

### The summary
- `--top N` replaces the paragraphs and "Held when the trace ends". The other sections and the exit
  code stay. N is written in digits, is at least 1 and has no upper limit.
- A lock is one grant that a paragraph names, however it's split later. It's shown with its range as
  granted, and its file as the first paragraph that names it has it.
- A paragraph counts once for each lock that it names: under perhaps if it names it only so, else
  under refusals if it was refused, as a deadlock is, else under waits.
- The command is the argument list, as strace printed it, of the process's latest successful
  `execve` or `execveat` before the grant. Children inherit it. With none, the line is left out.
- The times of `-t`, `-tt` and `-ttt` are read, to the nanosecond. A number under 1,000,000,000 is
  `-r`'s, and is no time. Nor is one on a line that isn't strace's. A time of day over 12 hours
  before the last one is in the next day.
- A time of day never goes back a day, even if the clock was set back across midnight.
- A line begins at its time, or where the previous line ended if that's later or it has none. It
  ends then too, plus its `-T` duration if it holds a whole call. A call that only an announcement
  of strace's cuts in two is whole. Lines before the first time begin and end at that time.
- A lock is taken when its call ends. It loses bytes when a call that releases them begins, when a
  grant that takes them over ends, or at the line that shows its process dead, whichever is first.
  If a release was already under way when it was taken, that's an earlier line than its own.
- `exit_group` is a call that releases locks. `exit` only ends a thread, so the locks last until
  the line that shows the last thread gone, as they do in the full report.
- Where the full report drops locks, they're lost in the summary too: all that a dying process has
  on a file at a grant in spite of one, and those on a file whose name changed outside the trace.
- "Held" lasts until the lock loses its last byte, or else to the end of the last line.
- A lock blocks a request that names it for sure from when the request begins or the lock is taken,
  whichever is later, until the request ends or the lock loses its last byte in the request's range,
  whichever is earlier. An unfinished request ends with the line that its paragraph gives.
- "In the way" runs from the earliest of those starts to the latest of those ends, or is zero.
- Durations are rounded down to the millisecond, and are never negative. In a trace with no times,
  each is `unknown`, and ranks as zero.
- Locks that still block an unfinished wait when that wait's trace ends come first. Then the order
  is the longest "in the way" as printed, the most refusals plus waits, the most perhaps, and the
  earliest line taken.
