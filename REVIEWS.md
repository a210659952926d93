# Reviews

## 2027-01-07, at 10afb70
I found four bugs, none of them in `--brief` or `--top`. The first three also showed in real traces
from strace 6.1.

### What I tried
- Real traces of SQLite in both journal modes, with threads and forks, under three sets of strace's
  options. Every reported request had a holder.
- Four processes racing to lock and unlink one file. All 920 locks named were on the right inode.
- Attaching, stopping strace in mid-stall, an exec from a later thread, killed holders, renamed
  folders, odd file names, and a trace that shares standard error with its program.
- 20,000 random traces with overlapping calls, threads, kills and clocks that go back, a fifth of
  them cut short. None panicked, with or without `--top`, and each brief report matched the full one
  folded by a separate script.
- Empty, binary and CRLF input, a folder, a full disk, the report piped back in, and large traces.

### Bugs, worst first
**1. After attaching with `-y`, an unlink or a rename by a relative name can be missed, and the wrong
process is blamed.**

    100 fcntl(3</srv/db>, F_SETLK, {l_type=F_WRLCK, l_whence=SEEK_SET, l_start=0, l_len=10}) = 0
    200 unlink("db") = 0
    200 openat(AT_FDCWD</srv>, "db", O_RDWR|O_CREAT, 0666) = 3</srv/db>
    200 fcntl(3</srv/db>, F_SETLK, {l_type=F_WRLCK, l_whence=SEEK_SET, l_start=20, l_len=10}) = 0
    300 openat(AT_FDCWD</srv>, "db", O_RDWR) = 3</srv/db>
    300 fcntl(3</srv/db>, F_SETLK, {l_type=F_WRLCK, l_whence=SEEK_SET, l_start=0, l_len=0}) = -1 EAGAIN (Resource temporarily unavailable)

- Right: only pid 200 is in the way. Line 3 shows that it works in /srv, so pid 100's file was
  deleted (rule 5 in NOTES.md). At the least, line 2 should be listed (rule 6). NOTES.md excuses
  relative names only without `-y`.
- Got: `blocked on bytes 0-9 by pid 100` as well, with nothing listed and exit code 0. It's the same
  with `rename("db", "db.old")`, and right with `unlink("/srv/db")`.
- If line 4 locks bytes 0-9, it reports a missing release, though none is missing. In a real trace
  of that, recorded with README.md's options, a request on the deleted file then named only the new
  file's holder.

**2. Without `-y`, a process in a folder that's renamed is taken to use another folder's files.**

    100 openat(AT_FDCWD, "/live/db", O_RDWR) = 3
    100 fcntl(3, F_SETLK, {l_type=F_WRLCK, l_whence=SEEK_SET, l_start=0, l_len=10}) = 0
    300 chdir("/live") = 0
    200 rename("/live", "/old") = 0
    200 rename("/new", "/live") = 0
    200 openat(AT_FDCWD, "/live/db", O_RDWR) = 3
    200 fcntl(3, F_SETLK, {l_type=F_WRLCK, l_whence=SEEK_SET, l_start=0, l_len=10}) = 0
    300 openat(AT_FDCWD, "db", O_RDWR) = 3
    300 fcntl(3, F_SETLK, {l_type=F_WRLCK, l_whence=SEEK_SET, l_start=0, l_len=10}) = -1 EAGAIN (Resource temporarily unavailable)

- Right: pid 100 is in the way, since pid 300 now works in /old and opens /old/db. NOTES.md says
  that paths are followed through the trace's renames. A real trace with `-y` names the right pid.
- Got: only `blocked on bytes 0-9 by pid 200`, with nothing listed and exit code 0. It's the same if
  pid 300 opens /live as descriptor 9 in place of the `chdir`, and then calls `openat(9, "db", …)`.

**3. A lock call that follows the traced program's own text can vanish.** This takes a trace on
standard error that leaves out `write`, and a message with no newline. Line 2 begins with a space.

    [pid 100] fcntl(3</db>, F_SETLK, {l_type=F_WRLCK, l_whence=SEEK_SET, l_start=0, l_len=10}) = 0
     * Taking the lock... [pid 200] fcntl(3</db>, F_SETLK, {l_type=F_WRLCK, l_whence=SEEK_SET, l_start=0, l_len=10}) = -1 EAGAIN (Resource temporarily unavailable)

- Right: line 2 is explained or listed (rule 6). It's listed if the message has no ` * `.
- Got: "Found no lock request that was refused or had to wait", with nothing listed and exit code 0.
  It's the same for a message that begins with ` > `, ` | ` or `--- `.

**4. The data that a process reads can hide a missing release.** This one is minor.

    100 fcntl(3</db>, F_SETLK, {l_type=F_WRLCK, l_whence=SEEK_SET, l_start=0, l_len=10}) = 0
    100 read(5<socket:[7]>,  <unfinished ...>
    200 fcntl(3</db>, F_SETLK, {l_type=F_WRLCK, l_whence=SEEK_SET, l_start=0, l_len=10}) = 0
    100 <... read resumed>"id = ?", 99) = 6
    100 +++ killed by SIGKILL +++

- Right: a missing release on line 3, and exit code 1, as it gives for `"id = 1"`. Pid 100's call
  returned a result on line 4, so by NOTES.md it was alive on line 3.
- Got: nothing listed, and exit code 0.

### Gaps for the owner to decide
Each follows README.md or NOTES.md, or is beyond what the trace shows. I saw each one. Where the
answer is wrong, the exit code is 0 unless I say otherwise.
- **`-e signal=none` hides `+++ killed`.** A killed holder is then blamed for sure, and listed as
  holding its lock at the end, even after `wait4` has returned it as killed. Rule 9 reads as if that
  can't happen, and README.md doesn't warn against the option.
- **`-e trace=` can give wrong answers.** With `-e trace=fcntl`, a process that had closed the file
  was blamed for sure. With `read` and `write` but no `lseek`, a `lockf` on bytes 100-109 was shown
  on bytes 0-9. README.md doesn't say which calls a trace needs.
- **A file that an untraced process replaces** is taken for the same file. Bug 1's trace without its
  line 2 blames pid 100 too.
- **Memory grows with refusals times the locks in their way,** even with `--brief` or `--top 1`. The
  ticket's 2,000 records with 20,000 refusals, a trace of 2.8 MB, took 4.3 GB and 10 to 13 s. At that
  rate 100,000 retries need 21 GB. README.md's figures don't suggest it.
- **Time grows with the square of a file's locks,** as README.md says. A job that locks 100,000
  adjacent records, and refuses one request, took 92 s with `--brief`.
- **`--brief` doesn't fold across a gap,** so locks on 0-9 and 20-29 keep two lines. That's the open
  question in NOTES.md. I'd keep it, since one range would break the spec's rule on overlaps.
- **A holder that was just killed is blamed for sure** until its `+++ killed` line, while the waiter
  that may have taken over goes unnamed.
- **With `-t` or `-tt`, a clock set back across midnight** gave "held: 86398.000s".
- **After a rename on a guess about links,** a later unlink of the new name isn't listed. The rename
  is, so the exit code is 1.
