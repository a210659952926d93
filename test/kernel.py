#!/usr/bin/env python3
"""Traces real processes with strace, and compares the report with what the kernel did."""
import errno
import fcntl
import os
import random
import re
import signal
import struct
import subprocess
import sys
import threading
import time

FLOCK = "hhqqi4x"
SIZE = 16


def lock_call(fd, command, kind, start, length):
    reply = fcntl.fcntl(fd, command, struct.pack(FLOCK, kind, os.SEEK_SET, start, length, 0))
    return struct.unpack(FLOCK, reply)


def random_range(rng):
    start = rng.randrange(SIZE)
    return start, rng.randint(1, SIZE - start)


def take_turn(rng, fd):
    """Takes one step. After a refusal, asks the kernel who is in the way at each byte."""
    start, length = random_range(rng)
    kind = rng.choice([fcntl.F_RDLCK, fcntl.F_WRLCK, fcntl.F_UNLCK, None])
    if kind is None:
        os.close(os.dup(fd))
        return
    try:
        lock_call(fd, fcntl.F_SETLK, kind, start, length)
    except BlockingIOError:
        replies = [(at, lock_call(fd, fcntl.F_GETLK, kind, at, 1)) for at in range(start, start + length)]
        with open("answers", "a") as answers:
            print(*(f"{at}:{r[4]}" for at, r in replies if r[0] != fcntl.F_UNLCK), file=answers)


def turns():
    """Two processes take turns, so the kernel's answers are exact, and name the only holder."""
    fd = os.open("data", os.O_RDWR | os.O_CREAT)
    pipes = [os.pipe(), os.pipe()]
    os.write(pipes[0][1], b".")
    me = int(os.fork() == 0)
    rng = random.Random(me)
    for _ in range(400):
        os.read(pipes[me][0], 1)
        take_turn(rng, fd)
        os.write(pipes[1 - me][1], b".")
    if me:
        os._exit(0)
    os.wait()


def contend(rng, fd):
    for _ in range(60):
        kind = rng.choice([fcntl.F_RDLCK, fcntl.F_WRLCK, fcntl.F_UNLCK])
        try:
            lock_call(fd, rng.choice([fcntl.F_SETLK, fcntl.F_SETLKW]), kind, *random_range(rng))
        except OSError as error:
            assert error.errno in (errno.EAGAIN, errno.EDEADLK), error
        if rng.random() < 0.2:
            os.close(os.dup(fd))


def race():
    """Processes contend freely, are interrupted by signals, and end with their locks held."""
    fd = os.open("data", os.O_RDWR | os.O_CREAT)
    for seed in range(8):
        if os.fork() == 0:
            signal.signal(signal.SIGALRM, lambda *_: None)
            signal.setitimer(signal.ITIMER_REAL, 0.01, 0.01)
            rng = random.Random(seed)
            thread = threading.Thread(target=contend, args=(rng, fd))
            thread.start()
            thread.join()
            contend(rng, fd)
            signal.setitimer(signal.ITIMER_REAL, 0)
            if seed % 3 == 0:
                os.kill(os.getpid(), signal.SIGKILL)
            if seed % 3 == 1:
                os.execv("/bin/true", ["true"])
            os._exit(0)
    for _ in range(8):
        os.wait()


def stall():
    """Thirty workers wait while their parent keeps the lock for half a second."""
    fd = os.open("data", os.O_RDWR | os.O_CREAT)
    lock_call(fd, fcntl.F_SETLK, fcntl.F_WRLCK, 0, SIZE)
    for _ in range(30):
        if os.fork() == 0:
            lock_call(fd, fcntl.F_SETLKW, fcntl.F_WRLCK, 0, 1)
            os._exit(0)
    while waits_begun() < 30:
        time.sleep(0.05)
    time.sleep(0.5)
    os.close(fd)
    for _ in range(30):
        os.wait()


def waits_begun():
    """Reads just once, since each read adds to the trace."""
    with open("trace", "rb", buffering=0) as trace:
        return len(re.findall(rb"fcntl\(\d+[^,]*, F_SETLKW", trace.read(1 << 24)))


def record(scene, options):
    """Returns the trace of a scene, and the report's paragraphs about requests."""
    for name in ["data", "answers", "trace"]:
        if os.path.exists(name):
            os.remove(name)
    command = ["strace", "-f", *options, sys.executable, "-B", __file__, scene]
    with open("stderr" if "-o" in options else "trace", "w") as errors:
        subprocess.run(command, stdin=subprocess.DEVNULL, stderr=errors, check=True, timeout=100)
    run = subprocess.run([os.environ["PROGRAM"], "trace"], capture_output=True, text=True)
    assert run.returncode == 0, (scene, options, run.stdout[-2000:], run.stderr)
    assert "Held when the trace ends" not in run.stdout, run.stdout[-2000:]
    with open("trace") as trace:
        return trace.read(), [part for part in run.stdout.split("\n\n") if part.startswith("line ")]


def check_turns(options):
    _, paragraphs = record("turns", options)
    reported = []
    for paragraph in paragraphs:
        found = re.findall(r"^  blocked on bytes? (\d+)(?:-(\d+))? by pid (\d+)", paragraph, re.M)
        held = [(at, pid) for first, last, pid in found for at in range(int(first), int(last or first) + 1)]
        reported.append(" ".join(f"{at}:{pid}" for at, pid in sorted(held)))
    with open("answers") as answers:
        expected = answers.read().splitlines()
    assert len(expected) > 20 and reported == expected, (options, reported, expected)


def check_race(options):
    trace, paragraphs = record("race", options)
    whole_lines = re.sub(r"strace: Process \d+ attached\n", "", trace)
    refusals = re.findall(r"fcntl.* = -1 (?:EAGAIN|EDEADLK)", whole_lines)
    refused = [paragraph for paragraph in paragraphs if "\n  refused" in paragraph]
    assert len(refused) == len(refusals), (options, len(refused), len(refusals))

    # Every process is traced, so each refusal has a holder to name.
    for paragraph in refused:
        assert "blocked on" in paragraph, (options, paragraph)


def check_stall(options):
    record("stall", options)
    run = subprocess.run([os.environ["PROGRAM"], "--top", "1", "trace"], capture_output=True, text=True)
    found = re.fullmatch(
        r"requests refused or delayed: 30; with no sure holder: 0; locks named: 30\n\n"
        r"pid \d+: write lock on bytes 0-15 of \S*data taken on line \d+\n"
        r'  command: \[.*, "-B", .*, "stall"\]\n'
        r"  in the way: ([\d.]+)s; refusals: 0; waits: 30; perhaps: 0\n"
        r"  held: ([\d.]+)s, until line \d+\n",
        run.stdout,
    )
    assert found and 0.5 <= float(found[1]) <= float(found[2]) < 100, (options, run.stdout)


def can_trace():
    try:
        return subprocess.run(["strace", "-o", "trace", "true"], capture_output=True).returncode == 0
    except FileNotFoundError:
        return False


if len(sys.argv) > 1:
    {"turns": turns, "race": race, "stall": stall}[sys.argv[1]]()
elif not can_trace():
    with open(os.environ["SKIP_FILE"], "w") as reason:
        print("strace is missing, or isn't allowed to trace", file=reason)
else:
    for options in [["-y", "-T", "-o", "trace"], ["-tt", "-o", "trace"], ["-yy", "-r"], ["-qq"]]:
        check_turns(options)
        check_race(options)
    for options in [["-y", "-ttt", "-T", "-o", "trace"], ["-tt", "-r"]]:
        check_stall(options)
