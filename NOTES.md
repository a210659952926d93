# Notes

## Rules that must always hold
1. The overlap that I'm shown is exactly the bytes that are in both the refused range and the
   holder's range, and it's never empty.
2. Two processes never hold overlapping ranges at once when either holds a write lock.
3. Unlocking part of a held range leaves exactly the parts outside it.
4. A request that ended in an interruption never appears as held.
5. Every lock that stands in a request's way is named, and no lock that doesn't.
6. A call that isn't understood is listed with its line number, and never guessed at.
7. With a true list of threads, I get the report that I'd get if the trace had begun by starting
   them.
8. A call that takes a locked file's name on a guess about links is listed.
9. A process that has exited and been reaped is never blamed for a request that begins later.
10. The summary blames just what the full report blames, and each count agrees with its paragraphs.
11. A lock is never in the way for longer than it was held.
12. A wait that's surely still blocked casts no doubt on any lock: it holds nothing, and has changed
    none of its process's locks. A lock doesn't surely block it where that lock is being released,
    where a request for a read lock that isn't itself blocked may have replaced it, or if its holder
    may have been killed already.
13. With `--brief`, each paragraph names the same processes as without, and every line of the full
    report is counted exactly once.
14. `--brief` never folds across a gap.
15. With `-y`, a traced unlink or rename of a locked file is either followed or listed, except that
    a name that `-y` has shown is trusted. So a call isn't listed for a name that was shown to be
    another file's, even if that name has since come to lead to the locked file unseen.

## Other rules
These are the rules that neither SPEC.md nor README.md gives.

### Lock calls
- `flock` and OFD locks, which belong to an open file, are listed and not replayed.
- `EAGAIN`, `EACCES` and `EDEADLK` are refusals. A lock call that fails with any other error, apart
  from an interruption, is listed by itself. It's explained as a wait too if it could wait, and
  either took a second or more, or met a lock and had its descriptor closed meanwhile.
- A granted request is reported as a wait if a traced lock was in its way, or if `-T` shows that it
  took a second or more. A shorter wait for a holder that isn't in the trace goes unreported.
- A wait that's restarted after a signal is a new request.
- A lock that was waited for is taken on the line where its call returns.
- Locks that touch aren't merged, so each keeps its own line. Locking bytes again gives them the
  new line.
- A request that isn't granted also names, with "perhaps", a lock whose grant hasn't returned yet.
- If only part of a lock is being released, only that part gets "perhaps".
- If the kernel grants a lock that the table says it can't, the kernel is believed. The old holder
  loses those bytes, and unless it was already releasing them, the report lists a missing release.
- Closing any descriptor of a file releases the process's locks on it, also by `dup2`, `close_range`
  or an exec. An `O_PATH` descriptor doesn't.
- Without `-y`, closing a descriptor that the trace never opens as a file is taken to release
  nothing, and isn't listed, since every pipe and socket is one.

### The ends of processes
- A killed holder may have died at any time since its last call returned a result, so a grant in
  spite of one of its locks shows that all its locks on that file are gone. If no lock was in a
  request's way throughout, a grant that was waiting behind such a holder is named with "perhaps".
- With `-qq`, an exit's locks are named after its last line only if a reported request has no sure
  blocker. That ends if a later process with its id asks for a lock and then exits.
- A process is reaped once the trace has shown its exit, and a `wait4` or `waitid` has returned it
  as exited or killed. A returned pid with no status counts, unless the call also asked for stopped
  or continued children.
- Any other wait changes nothing, and isn't listed. That goes for `waitpid`, a `waitid` that shows
  no `si_pid`, and a wait that returns before the exit is shown.

### Threads
- A thread's locks are reported under its process's pid.
- If two threads of a process change the same bytes in different ways at the same time, the call
  that returns first is listed, and replayed first.
- In the list for `--threads`, a process's id counts as one of its own threads, listed or not. A
  number of 2^63 or more isn't an id.
- A listed id that the trace never mentions changes nothing, and keeps no process alive. A mention
  is a line of that thread's, an exec that it takes over by, or `strace: Process N attached` for a
  process's own id.
- Once the trace starts or ends a thread or process with some id, it's believed about that id. A
  thread whose id is given out again has ended, and so has its process if it has no other.

### Names of files
- A file is known by its path, followed through the trace's renames, links and unlinks. Without
  `-y`, symbolic links aren't followed, all the processes that the trace doesn't start are taken to
  share a working folder, and a relative name isn't matched with an absolute one.
- A lock that's held at the end is listed under the name that its file has by then. A file with none
  is "NAME (deleted)", and another like it is "NAME (deleted) #2".
- An open that overlaps an unlink or a rename of its name may have got either file. With `-y`, a
  later lock call or close usually shows which. Otherwise its lock calls are listed, and not
  replayed.
- A lock call on a descriptor that the trace doesn't open is listed, and not replayed, if its name
  is that of several deleted files.
- Of two calls that change one name at the same time, the later is listed, and replayed second.

### Working folders and links
- Any call of any of a process's threads can show the folder for its unlinks, links and renames,
  even a call that fails. If two do and they differ, the earlier counts. A child starts in the
  folder that its parent is known to be in at the fork.
- With `-y`, a folder's path doesn't count across a traced rename of it or of a folder above it. No
  folder counts for a call that overlaps another thread's `chdir`.
- A name is a guess about links if its own folder is, or if it starts from a working folder that was
  entered on a guess and that `-y` never shows. The call is still replayed. Rule 8 covers a rename's
  source, its target and the files below them, if they have a lock when the call begins.
- Only a successful unlink or rename is listed for the last part of a name, and only for a file
  that's locked when it begins. A deleted file has no name. A rename of a file to its own name
  leaves it alone, and one of a folder above it doesn't.
- `-y` shows a name as a descriptor's, in any call, or as the path that an open was given. That
  lasts until the name is unlinked or renamed away, or a folder above it is. A name whose `..` may
  step back from a link is never shown.

### Changes from outside the trace
- Any call can show a new name for a descriptor that the trace opened, and a duplicate or a child's
  copy counts as opened. "(deleted)" isn't a new name.
- A line that shows a new name is listed just if it drops a lock, whether or not the trace opened
  the descriptor.
- Once an opened descriptor has shown a new name, the old one is another file's, so the same rename
  drops no lock that's asked for later. A request that was under way, if it's granted, is dropped
  and listed when a descriptor from before is next used. Until then it's held under the new name,
  and is in no later request's way.

### Positions
- A lock that counts from `SEEK_CUR`, as `lockf`'s do, is replayed if the trace has reads or writes
  and gives the position. Otherwise it's listed, and one that counts from `SEEK_END` always is.
- An unlock can't wait, whatever its command, so it's listed if a move begins before it returns.
- A call doesn't move a position if it fails, reads or writes no bytes, or seeks to where that is.
- After a seek that overlaps another move, the position is unknown until the next seek.
- Descriptors of one file that the trace doesn't open may share a position, so moving one makes the
  others' unknown. They're taken not to share it with any that the trace does open.

### The brief report
- Lines also fold through others that join them, in whatever order they were taken.
- A folded line counts lines, even where two are parts of one grant, or a wait met the same bytes
  locked again. Each of its ranges runs from their lowest byte to their highest.
- It stands where the first of its lines stood, says "lines 2 to 2" if they were taken on one line,
  and leaves out "(asked for on line N)". A line that folds with no other stays as it is.

### The summary
- The N of `--top N` is written in digits, and has no upper limit.
- A lock is shown with its range as granted, and its file as the first paragraph that names it has
  it.
- A paragraph counts under perhaps if it names the lock only so, else under refusals if it was
  refused, as a deadlock is, else under waits.
- The command is the argument list, as strace printed it, of the process's latest successful
  `execve` or `execveat` before the grant.
- Times are read to the nanosecond. A number under 1,000,000,000 is `-r`'s, and is no time. Nor is
  one on a line that isn't strace's. A time of day over 12 hours before the last is in the next day.
- A line begins at its time, or where the previous line ended if that's later or it has none. It
  ends then too, plus its `-T` duration if it holds a whole call. A call that only an announcement
  of strace's cuts in two is whole. Lines before the first time begin and end at that time.
- A lock is taken when its call ends. It loses bytes when a call that releases them begins, when a
  grant that takes them over ends, or at the line that shows its process dead, whichever is first.
  If a release was already under way when it was taken, that's an earlier line than its own.
- `exit_group` is a call that releases locks. `exit` only ends a thread, so the locks last until
  the line that shows the last thread gone, as they do in the full report.
- Where the full report drops locks, they're lost in the summary too: all that a dying process has
  on a file at a grant in spite of one, and those on a file whose name changed outside the trace.
- "Held" lasts until the lock loses its last byte, or else to the end of the last line.
- A lock blocks a request that names it for sure from when the request begins or the lock is taken,
  whichever is later, until the request ends or the lock loses its last byte in the request's range,
  whichever is earlier. If it blocks none, "in the way" is zero.
- An unfinished wait ends with the line that its paragraph gives, and that's the line on which a
  lock counts as "still blocking" it.
- Durations are rounded down to the millisecond, and rank as they're printed. `unknown` ranks as
  zero.
