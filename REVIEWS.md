# Reviews
Each describes the program at its commit. README.md has the limits that remain today.

## 2027-01-07, at 10afb70
I found four bugs, none of them in `--brief` or `--top`. The first three also showed in real traces
from strace 6.1.

### What I tried
- Real traces of SQLite in both journal modes, with threads and forks, under three sets of strace's
  options. Every reported request had a holder.
- Four processes racing to lock and unlink one file. All 920 locks named were on the right inode.
- Attaching, stopping strace in mid-stall, an exec from a later thread, killed holders, renamed
  folders, odd file names, and a trace that shares standard error with its program.
- 20,000 random traces with overlapping calls, threads, kills and clocks that go back, a fifth of
  them cut short. None panicked, with or without `--top`, and each brief report matched the full one
  folded by a separate script.
- Empty, binary and CRLF input, a folder, a full disk, the report piped back in, and large traces.

### Bugs, worst first
**1. After attaching with `-y`, an unlink or a rename by a relative name can be missed, and the wrong
process is blamed.**

    100 fcntl(3</srv/db>, F_SETLK, {l_type=F_WRLCK, l_whence=SEEK_SET, l_start=0, l_len=10}) = 0
    200 unlink("db") = 0
    200 openat(AT_FDCWD</srv>, "db", O_RDWR|O_CREAT, 0666) = 3</srv/db>
    200 fcntl(3</srv/db>, F_SETLK, {l_type=F_WRLCK, l_whence=SEEK_SET, l_start=20, l_len=10}) = 0
    300 openat(AT_FDCWD</srv>, "db", O_RDWR) = 3</srv/db>
    300 fcntl(3</srv/db>, F_SETLK, {l_type=F_WRLCK, l_whence=SEEK_SET, l_start=0, l_len=0}) = -1 EAGAIN (Resource temporarily unavailable)

- Right: only pid 200 is in the way. Line 3 shows that it works in /srv, so pid 100's file was
  deleted (rule 5 in NOTES.md). At the least, line 2 should be listed (rule 6). NOTES.md excuses
  relative names only without `-y`.
- Got: `blocked on bytes 0-9 by pid 100` as well, with nothing listed and exit code 0. It's the same
  with `rename("db", "db.old")`, and right with `unlink("/srv/db")`.
- If line 4 locks bytes 0-9, it reports a missing release, though none is missing. In a real trace
  of that, recorded with README.md's options, a request on the deleted file then named only the new
  file's holder.

**2. Without `-y`, a process in a folder that's renamed is taken to use another folder's files.**

    100 openat(AT_FDCWD, "/live/db", O_RDWR) = 3
    100 fcntl(3, F_SETLK, {l_type=F_WRLCK, l_whence=SEEK_SET, l_start=0, l_len=10}) = 0
    300 chdir("/live") = 0
    200 rename("/live", "/old") = 0
    200 rename("/new", "/live") = 0
    200 openat(AT_FDCWD, "/live/db", O_RDWR) = 3
    200 fcntl(3, F_SETLK, {l_type=F_WRLCK, l_whence=SEEK_SET, l_start=0, l_len=10}) = 0
    300 openat(AT_FDCWD, "db", O_RDWR) = 3
    300 fcntl(3, F_SETLK, {l_type=F_WRLCK, l_whence=SEEK_SET, l_start=0, l_len=10}) = -1 EAGAIN (Resource temporarily unavailable)

- Right: pid 100 is in the way, since pid 300 now works in /old and opens /old/db. NOTES.md says
  that paths are followed through the trace's renames. A real trace with `-y` names the right pid.
- Got: only `blocked on bytes 0-9 by pid 200`, with nothing listed and exit code 0. It's the same if
  pid 300 opens /live as descriptor 9 in place of the `chdir`, and then calls `openat(9, "db", …)`.

**3. A lock call that follows the traced program's own text can vanish.** This takes a trace on
standard error that leaves out `write`, and a message with no newline. Line 2 begins with a space.

    [pid 100] fcntl(3</db>, F_SETLK, {l_type=F_WRLCK, l_whence=SEEK_SET, l_start=0, l_len=10}) = 0
     * Taking the lock... [pid 200] fcntl(3</db>, F_SETLK, {l_type=F_WRLCK, l_whence=SEEK_SET, l_start=0, l_len=10}) = -1 EAGAIN (Resource temporarily unavailable)

- Right: line 2 is explained or listed (rule 6). It's listed if the message has no ` * `.
- Got: "Found no lock request that was refused or had to wait", with nothing listed and exit code 0.
  It's the same for a message that begins with ` > `, ` | ` or `--- `.

**4. The data that a process reads can hide a missing release.** This one is minor.

    100 fcntl(3</db>, F_SETLK, {l_type=F_WRLCK, l_whence=SEEK_SET, l_start=0, l_len=10}) = 0
    100 read(5<socket:[7]>,  <unfinished ...>
    200 fcntl(3</db>, F_SETLK, {l_type=F_WRLCK, l_whence=SEEK_SET, l_start=0, l_len=10}) = 0
    100 <... read resumed>"id = ?", 99) = 6
    100 +++ killed by SIGKILL +++

- Right: a missing release on line 3, and exit code 1, as it gives for `"id = 1"`. Pid 100's call
  returned a result on line 4, so by NOTES.md it was alive on line 3.
- Got: nothing listed, and exit code 0.

### Gaps for the owner to decide
Each follows README.md or NOTES.md, or is beyond what the trace shows. I saw each one. Where the
answer is wrong, the exit code is 0 unless I say otherwise.
- **`-e signal=none` hides `+++ killed`.** A killed holder is then blamed for sure, and listed as
  holding its lock at the end, even after `wait4` has returned it as killed. Rule 9 reads as if that
  can't happen, and README.md doesn't warn against the option.
- **`-e trace=` can give wrong answers.** With `-e trace=fcntl`, a process that had closed the file
  was blamed for sure. With `read` and `write` but no `lseek`, a `lockf` on bytes 100-109 was shown
  on bytes 0-9. README.md doesn't say which calls a trace needs.
- **A file that an untraced process replaces** is taken for the same file. Bug 1's trace without its
  line 2 blames pid 100 too.
- **Memory grows with refusals times the locks in their way,** even with `--brief` or `--top 1`. The
  ticket's 2,000 records with 20,000 refusals, a trace of 2.8 MB, took 4.3 GB and 10 to 13 s. At that
  rate 100,000 retries need 21 GB. README.md's figures don't suggest it.
- **Time grows with the square of a file's locks,** as README.md says. A job that locks 100,000
  adjacent records, and refuses one request, took 92 s with `--brief`.
- **`--brief` doesn't fold across a gap,** so locks on 0-9 and 20-29 keep two lines. That's the open
  question in NOTES.md. I'd keep it, since one range would break the spec's rule on overlaps.
- **A holder that was just killed is blamed for sure** until its `+++ killed` line, while the waiter
  that may have taken over goes unnamed.
- **With `-t` or `-tt`, a clock set back across midnight** gave "held: 86398.000s".
- **After a rename on a guess about links,** a later unlink of the new name isn't listed. The rename
  is, so the exit code is 1.

## 2027-01-07, second review, at 4b88734
I found seven more bugs, and saw each in a real trace from strace 6.1, against what `F_GETLK` said.
All but bug 10 happen with README.md's options. Each trace below exits with 0 and lists nothing. The
numbers go on from the first review's, since the code hasn't changed.

### What I tried
- Three real processes taking random turns to open, duplicate, seek, lock, unlink, link, rename and
  swap folders, with each refusal checked against the kernel. Without hard links, all 600 runs were
  right, with `-y`, without it, and with `-yy -xx -Y -i -n -r -tt`. With them, see bug 9.
- Symbolic links, a file renamed from outside the trace, shared positions, and descriptors sent over
  a socket.
- 8,000 real processes that exit, exec or are killed while they hold a lock, most with threads, and
  half with `-qq`. Every waiter had a holder, and no missing release was reported.
- 60,000 random traces that also have renames, links, reused ids and `--threads`. None panicked.
- Twelve large shapes, such as 1,000 waiters, 200,000 renamed files and 10,000 forks with 10,000
  descriptors. None took over 7 s.

### Bugs, worst first
**5. After an open of a symbolic link, an unlink of a plain file beside it is missed, and the wrong
process is blamed.** Here /app/conf is a link to /etc/app/conf.

    100 openat(AT_FDCWD</>, "/app/db", O_RDWR) = 3</app/db>
    100 fcntl(3</app/db>, F_SETLK, {l_type=F_WRLCK, l_whence=SEEK_SET, l_start=0, l_len=10}) = 0
    200 openat(AT_FDCWD</>, "/app/conf", O_RDONLY) = 3</etc/app/conf>
    200 unlink("/app/db") = 0
    200 openat(AT_FDCWD</>, "/app/db", O_RDWR|O_CREAT, 0666) = 4</app/db>
    200 fcntl(4</app/db>, F_SETLK, {l_type=F_WRLCK, l_whence=SEEK_SET, l_start=20, l_len=10}) = 0
    300 fcntl(3</app/db>, F_SETLK, {l_type=F_WRLCK, l_whence=SEEK_SET, l_start=0, l_len=0}) = -1 EAGAIN (Resource temporarily unavailable)

- Right: only pid 200 is in the way (rule 5). Lines 1 and 5 show that /app is no link, so line 4
  deleted pid 100's file. At the least, line 4 should be listed (rule 6). README.md warns only about
  removing the link itself, and about a guess that takes a locked file's name.
- Got: `blocked on bytes 0-9 by pid 100` as well. It's right without line 3.

**6. An unlink through a linked folder is missed if the open that shows the link comes after it.**
This is a script that removes a stale lock file in /var/run and starts the service again.

    100 fcntl(3</run/x>, F_SETLK, {l_type=F_WRLCK, l_whence=SEEK_SET, l_start=0, l_len=10}) = 0
    200 unlink("/var/run/x") = 0
    200 openat(AT_FDCWD</>, "/var/run/x", O_RDWR|O_CREAT, 0666) = 4</run/x>
    200 fcntl(4</run/x>, F_SETLK, {l_type=F_WRLCK, l_whence=SEEK_SET, l_start=20, l_len=10}) = 0
    300 fcntl(3</run/x>, F_SETLK, {l_type=F_WRLCK, l_whence=SEEK_SET, l_start=0, l_len=0}) = -1 EAGAIN (Resource temporarily unavailable)

- Right: only pid 200 is in the way, or line 2 is listed (rules 5 and 8). Line 3 shows that
  /var/run/x is /run/x. NOTES.md excuses symbolic links only without `-y`.
- Got: `blocked on bytes 0-9 by pid 100` as well.
- It's the same when a folder is renamed through a link, even after such an open: /link/sub/db opens
  as /app/sub/db and is locked, `rename("/link/sub", "/link/old")` follows, and then a new
  /link/sub/db is made and locked.

**7. A locked file that's renamed from outside the trace loses its holder, unless the holder is the
first to show the new name.** logrotate could do this between lines 3 and 4.

    100 openat(AT_FDCWD</>, "/log", O_RDWR) = 3</log>
    100 fcntl(3</log>, F_SETLK, {l_type=F_WRLCK, l_whence=SEEK_SET, l_start=0, l_len=10}) = 0
    200 openat(AT_FDCWD</>, "/log", O_RDWR) = 3</log>
    200 fcntl(3</log.1>, F_SETLK, {l_type=F_WRLCK, l_whence=SEEK_SET, l_start=0, l_len=10}) = -1 EAGAIN (Resource temporarily unavailable)

- Right: pid 100 is named, since both opened the same file, or line 4 is listed. NOTES.md says that
  a line is listed if `-y` gives a locked file a name that the trace doesn't account for.
- Got: "the trace doesn't show who stood in the way". Pid 100's lock stays under /log, and is blamed
  for a later refusal on a new /log.

**8. A `lockf` that overlaps a seek on a shared descriptor is put on guessed bytes.**

    100 openat(AT_FDCWD</>, "/db", O_RDWR) = 3</db>
    100 read(3</db>, "", 1) = 0
    100 fork() = 200
    200 lseek(3</db>, 100, SEEK_SET <unfinished ...>
    100 fcntl(3</db>, F_SETLK, {l_type=F_WRLCK, l_whence=SEEK_CUR, l_start=0, l_len=10}) = 0
    200 <... lseek resumed>) = 100
    300 fcntl(3</db>, F_SETLK, {l_type=F_WRLCK, l_whence=SEEK_SET, l_start=0, l_len=0}) = -1 EAGAIN (Resource temporarily unavailable)

- Right: line 5 is listed (rule 6). It locked bytes 0-9 or 100-109, and the trace doesn't say which.
- Got: `blocked on bytes 0-9 by pid 100`, for sure. In a real trace where one child seeks without a
  pause while another calls `lockf`, 394 of 1,000 refusals had the wrong bytes, and none had
  "perhaps".

**9. With `-y`, a file that gets its name back from a hard link loses its holder.** This is a
rollback to a backup. The kernel still marks the old descriptor as deleted.

    100 open("/db", O_RDWR) = 3</db>
    100 link("/db", "/bak") = 0
    100 unlink("/db") = 0
    100 rename("/bak", "/db") = 0
    100 fcntl(3</db>(deleted), F_SETLK, {l_type=F_WRLCK, l_whence=SEEK_SET, l_start=0, l_len=10}) = 0
    200 open("/db", O_RDWR) = 3</db>
    200 fcntl(3</db>, F_SETLK, {l_type=F_WRLCK, l_whence=SEEK_SET, l_start=0, l_len=10}) = -1 EAGAIN (Resource temporarily unavailable)

- Right: pid 100 is in the way, as it says for the same trace without `-y`. NOTES.md says that a
  file is followed through the trace's renames, links and unlinks.
- Got: "the trace doesn't show who stood in the way". With hard links, 35 of the 400 random runs
  with `-y` or `-yy` went wrong, some with a false missing release, and none of the 200 without.
- The holder of /a is also lost for a request on /b after `link("/a", "/b")` and
  `rename("/b", "/a")`. The kernel leaves both names, since they're one file.

**10. On standard error, a number that the program prints is taken for a pid.** As in bug 3, the
trace leaves out `write`. The program printed "3 ", as a countdown does.

    3 [pid 100] fcntl(3</db>, F_SETLK, {l_type=F_WRLCK, l_whence=SEEK_SET, l_start=0, l_len=10}) = 0
    [pid 200] fcntl(3</db>, F_SETLK, {l_type=F_WRLCK, l_whence=SEEK_SET, l_start=0, l_len=10}) = -1 EAGAIN (Resource temporarily unavailable)

- Right: pid 100 is named, or line 1 is listed (rule 6).
- Got: `blocked on bytes 0-9 by pid 3`, which isn't in the trace.

**11. With `-y`, closing a socket can release a file's locks.** This one is minor. It takes a thread
that closes a descriptor while another is reading it.

    100 openat(AT_FDCWD</>, "/db", O_RDWR) = 3</db>
    100 openat(AT_FDCWD</>, "/db", O_RDWR) = 4</db>
    100 clone(child_stack=0x1, flags=CLONE_VM|CLONE_FILES|CLONE_THREAD) = 101
    101 read(3</db>,  <unfinished ...>
    100 close(3</db>) = 0
    101 <... read resumed>"x", 1) = 1
    100 socket(AF_UNIX, SOCK_STREAM, 0) = 3<socket:[7]>
    100 fcntl(4</db>, F_SETLK, {l_type=F_WRLCK, l_whence=SEEK_SET, l_start=0, l_len=10}) = 0
    100 close(3<socket:[7]>) = 0
    200 fcntl(3</db>, F_SETLK, {l_type=F_WRLCK, l_whence=SEEK_SET, l_start=0, l_len=10}) = -1 EAGAIN (Resource temporarily unavailable)

- Right: pid 100 is in the way, since line 9 closes only a socket (rule 5).
- Got: "the trace doesn't show who stood in the way".

### More gaps for the owner to decide
I saw each one. The exit code is 0 unless I say otherwise.
- **`-ff` gives wrong answers, and README.md doesn't warn against it.** With `cat trace.*`, a wait
  of half a second gave "Found no lock request that was refused or had to wait". After
  `strace-log-merge`, it gave a false missing release, and exit code 1.
- **A quiet stall is "in the way: 0.000s".** If the holder sleeps and the waiter waits, no line has
  a later time. That's what `--top` said of a stall that was traced for nearly 3 s. It does add
  "still blocking", but README.md doesn't say that the time is then only a lower bound.
- **A descriptor that's sent over a socket is taken not to share its position,** as NOTES.md says.
  After the receiver's seek, the sender's `lockf` on bytes 100-109 was blamed for sure on bytes 0-9.
- **Files that were deleted under one name before the trace began are taken for one.** Holders of
  two such files are both blamed for sure. The trace can't tell them apart, but nothing says so.
- **Hard links from before the trace are taken for separate files,** so the holder isn't named.
