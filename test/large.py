#!/usr/bin/env python3
"""Runs the built program on large traces, each of which is large in a different way."""
import os
import re
import subprocess
import time
from concurrent.futures import ThreadPoolExecutor

REFUSED = "-1 EAGAIN (Resource temporarily unavailable)"


def call(pid, kind, start, command="F_SETLK", name="/db"):
    return f"{pid} fcntl(3<{name}>, {command}, {{l_type={kind}, l_whence=SEEK_SET, l_start={start}, l_len=1}}"


def busy_service(rounds):
    for _ in range(rounds):
        yield call(1, "F_WRLCK", 0) + ") = 0"
        yield '1 write(3</db>, "0123456789abcdef0123456789abcdef"..., 4096) = 4096'
        yield call(2, "F_RDLCK", 0) + f") = {REFUSED}"
        yield '2 futex(0x7fdb6e34e6f4, FUTEX_WAKE_PRIVATE, 1) = 0'
        yield call(1, "F_UNLCK", 0) + ") = 0"


def many_locks(count):
    for at in range(count):
        yield call(1, "F_WRLCK", 2 * at) + ") = 0"
    for at in range(count):
        yield call(2, "F_WRLCK", 2 * at) + f") = {REFUSED}"
        yield call(1, "F_UNLCK", 2 * at) + ") = 0"


def many_processes_and_files(count):
    for pid in range(10, 10 + count):
        yield f"1 fork() = {pid}"
        yield call(pid, "F_WRLCK", 0, name=f"/new/{pid}") + ") = 0"
        yield f'{pid} rename("/new/{pid}", "/cur/{pid}") = 0'
        yield call(2, "F_WRLCK", 0, name=f"/cur/{pid}") + f") = {REFUSED}"
        yield f"2 close(3</cur/{pid}>) = 0"
        yield f"{pid} +++ exited with 0 +++"


def many_waiters(count):
    """Each waiter is blocked by the first holder, and then by each waiter that's ahead of it."""
    yield call(1, "F_WRLCK", 0) + ") = 0"
    for pid in range(2, 2 + count):
        yield call(pid, "F_WRLCK", 0, "F_SETLKW") + " <unfinished ...>"
    for pid in range(2, 2 + count):
        yield f"{pid - 1} close(3</db>) = 0"
        yield f"{pid} <... fcntl resumed>) = 0"


def refusals_in_a_stall(count):
    """None of the waiters is to blame, though each is granted the lock in the end."""
    waiters = list(many_waiters(1000))
    yield from waiters[:1001]
    for _ in range(count):
        yield call(5000, "F_WRLCK", 0) + f") = {REFUSED}"
    yield from waiters[1001:]


def wide_refusals(count, rounds):
    """Each refusal meets all of the locks, and one of them is released while it runs."""
    for at in range(count):
        yield call(1, "F_WRLCK", 2 * at) + ") = 0"
    for at in range(rounds):
        yield call(2, "F_WRLCK", 0).replace("l_len=1", "l_len=0") + " <unfinished ...>"
        yield call(1, "F_UNLCK", 2 * at) + ") = 0"
        yield f"2 <... fcntl resumed>) = {REFUSED}"
        yield call(1, "F_WRLCK", 2 * at) + ") = 0"


def batch_job(count, rounds):
    """It locks the even records, and then the odd ones between them. Each refusal meets them all."""
    for at in [*range(0, count, 2), *range(1, count, 2)]:
        yield call(1, "F_WRLCK", at) + ") = 0"
    for _ in range(rounds):
        yield call(2, "F_WRLCK", 0).replace("l_len=1", "l_len=0") + f") = {REFUSED}"


def reaped_readers(count):
    """With -qq, each reader exits with its lock. None of them is named."""
    for pid in range(10, 10 + count):
        yield f"1 fork() = {pid}"
        yield call(pid, "F_RDLCK", 0) + ") = 0"
        yield f"{pid} exit_group(0) = ?"
        yield f"1 wait4(-1, NULL, 0, NULL) = {pid}"
        yield call(1, "F_WRLCK", 0) + f") = {REFUSED}"


def attached_threads(count):
    """Each listed thread locks one byte again, so only the last one's lock is named."""
    with open("threads", "w") as threads:
        threads.writelines(f"1 {thread}\n" for thread in range(10, 10 + count))
    for thread in range(10, 10 + count):
        yield call(thread, "F_WRLCK", 0) + ") = 0"
    yield call(2, "F_WRLCK", 0) + f") = {REFUSED}"
    for thread in range(10, 10 + count):
        yield f"{thread} +++ killed by SIGKILL +++"


def shrinking_lock(count):
    """One lock gives up a byte at a time, and each of its bytes is asked for."""
    yield call(1, "F_WRLCK", 0).replace("l_len=1", "l_len=0") + ") = 0"
    for at in range(count):
        yield call(2, "F_WRLCK", at, "F_SETLKW") + " <unfinished ...>"
        yield call(1, "F_UNLCK", at) + ") = 0"
        yield "2 <... fcntl resumed>) = 0"
        yield "2 close(3</db>) = 0"


def folders_shown_late(count):
    """Each process locks its own db, and removes it long before -y shows where it works."""
    pids = range(10, 10 + count)
    for pid in pids:
        yield call(pid, "F_WRLCK", 0, name=f"/{pid}/db") + ") = 0"
    for pid in pids:
        yield f'{pid} unlink("db") = 0'
    for pid in pids:
        yield f'{pid} unlink("/elsewhere/{pid}/db") = 0'
        yield f'{pid} faccessat(AT_FDCWD</{pid}>, "db", F_OK) = -1 ENOENT (No such file or directory)'
        yield call(2, "F_WRLCK", 0, name=f"/{pid}/db") + f") = {REFUSED}"
        yield f"2 close(3</{pid}/db>) = 0"


def rotations(count):
    """Each log is renamed from outside the trace, after one refusal."""
    for at in range(count):
        for pid in [1, 2]:
            yield f'{pid} open("/log", O_RDWR) = 3</log>'
        yield call(1, "F_WRLCK", 0, name="/log") + ") = 0"
        yield call(2, "F_WRLCK", 0, name="/log") + f") = {REFUSED}"
        for pid in [2, 1]:
            yield f"{pid} close(3</log.{at}>) = 0"


def seeks_during_lockf(count):
    yield from ['1 open("/db", O_RDWR) = 3</db>', '1 read(3</db>, "", 1) = 0', "1 fork() = 2"]
    for at in range(1, count + 1):
        yield call(1, "F_WRLCK", 0).replace("SEEK_SET", "SEEK_CUR") + " <unfinished ...>"
        yield f"2 lseek(3</db>, {at % 2}, SEEK_SET) = {at % 2}"
        yield "1 <... fcntl resumed>) = 0"


def chain_of_downgrades(count, rounds):
    """Each holder waits to read its byte and the next. Each refusal meets the first of them."""
    for pid in range(10, 11 + count):
        yield call(pid, "F_WRLCK", pid) + ") = 0"
    for pid in range(10, 10 + count):
        yield call(pid, "F_RDLCK", pid, "F_SETLKW").replace("l_len=1", "l_len=2") + " <unfinished ...>"
    for _ in range(rounds):
        yield call(2, "F_WRLCK", 10) + f") = {REFUSED}"
    yield f"{10 + count} close(3</db>) = 0"
    for pid in reversed(range(10, 10 + count)):
        yield f"{pid} <... fcntl resumed>) = 0"


def run(output, options, exit_code):
    started = time.monotonic()
    with open(output, "w") as file:
        ended = subprocess.run([os.environ["PROGRAM"], *options, "trace"], stdout=file)
    assert ended.returncode == exit_code, (output, ended.returncode)
    return time.monotonic() - started


def check(name, lines, expected_blockers, options=(), listed=0):
    """No paragraph here names two pieces of a lock, so the summary counts each blocker."""
    with open("trace", "w") as trace:
        for number, line in enumerate(lines):
            trace.write(line.replace(" ", f" {1_800_000_000 + number}.000000 ", 1) + "\n")
    runs = {"report": options, "summary": ["--top", "1000000", *options], "brief": ["--brief", *options]}
    with ThreadPoolExecutor() as pool:
        times = list(pool.map(run, runs.keys(), runs.values(), [1 if listed else 0] * len(runs)))
    print(f"{name}: {times[0]:.1f} s, {times[1]:.1f} s with --top, and {times[2]:.1f} s with --brief")
    with open("report") as report:
        blockers = sum(line.startswith("  blocked on byte ") for line in report)
    with open("report") as report:
        not_understood = report.read().partition("Not understood:")[2]
    assert len(re.findall(r"\d+", not_understood)) == listed, name
    with open("summary") as summary:
        counts = re.findall(r"refusals: (\d+); waits: (\d+)", summary.read())
    counted = sum(int(refusals) + int(waits) for refusals, waits in counts)
    with open("brief") as brief:
        folds = re.findall(r"^  blocked on .*, with (a|\d+) ", brief.read(), re.MULTILINE)
    folded = sum(1 if count == "a" else int(count) for count in folds)
    assert blockers == counted == folded == expected_blockers, (name, blockers, counted, folded)


check("a million lines", busy_service(200_000), 200_000)
check("10,000 locks on one file", many_locks(10_000), 10_000)
check("100,000 processes and files", many_processes_and_files(100_000), 100_000)
check("1,000 waiters", many_waiters(1000), 1000 * 1001 // 2)
check("50,000 refusals among 1,000 waiters", refusals_in_a_stall(50_000), 50_000 + 1000 * 1001 // 2)
check("refusals by 10,000 locks at once", wide_refusals(10_000, 50), 50 * 9_999)
check("a batch job's 10,000 records", batch_job(10_000, 50), 50 * 10_000)
with open("brief") as brief:
    locks = "10000 write locks on bytes 0-9999 taken on lines 1 to 10000"
    assert [line for line in brief if "pid 1" in line] == (
        [f"  blocked on bytes 0-9999 by pid 1, with {locks}\n"] * 50 + [f"  /db: pid 1 has {locks}\n"]
    )
check("a lock that goes in 200,000 steps", shrinking_lock(200_000), 200_000)
check("100,000 listed threads", attached_threads(100_000), 1, ["--threads", "threads"])
check("100,000 folders that are shown late", folders_shown_late(100_000), 0)
check("100,000 rotations", rotations(100_000), 100_000, listed=100_000)
check("100,000 seeks during lockf", seeks_during_lockf(100_000), 0, listed=100_000)
check("a chain of 500 downgrades", chain_of_downgrades(500, 1000), 500 + 1000)
check("100,000 reaped readers", reaped_readers(100_000), 0)
with open("report") as report:
    assert "perhaps" not in report.read()
