import ./traces { read_trace }

fn timeline_of(texts: [Text]) -> Timeline {
  read_trace(texts, keeps_times: true).timeline else panic("it was asked for")
}

// Returns when each line begins and ends, in milliseconds from the start of the first.
fn times_of(texts: [Text]) -> List<(Int, Int)> {
  timeline = timeline_of(texts)
  List.filled_by(texts.size, at => {
    (timeline.ms_until(start_of(at + 1)), timeline.ms_until(end_of(at + 1)))
  })
}

fn Timeline.ms_until(self, instant: Instant) -> Int {
  Int((@between(start_of(1), instant) else panic("the trace has times")) / 1_000_000)
}

test "each way of giving the time" {
  (earlier, later, gap) = each(
    ("7 10:59:59", "7 11:00:01", 2_000_000_000),
    ("7  10:00:00.250000", "8  10:00:01.000001", 750_001_000),
    ("10:00:00.999", "10:00:01.000", 1_000_000),
    ("[pid  7] 10:00:00.000000900", "[pid 8<a>] 10:00:01.000000100", 999_999_200),
    ("1000000000", "1000000003", 3_000_000_000),
    ("7 1799340000.5 (+     9.000000) [  39]", "7 1799340001.0 (+     9.000000)", 500_000_000),
    ("7 99999999999.000000", "7 99999999999.000001", 1000),
  )
  timeline = timeline_of(["{earlier} getpid() = 7", "{later} getpid() = 7"])
  expect timeline.between(start_of(1), none) == i128(gap)
}

test "a column that isn't from -t, -tt or -ttt is no time" {
  column = each("", "     0.000194", "999999999.999999", "[00007feb2bbe5f60]", "10:00", "1:2:x")
  expect timeline_of(["7 {column} getpid() = 7 <1.000000>"]).between(start_of(1), none) is none
}

test "-T counts only on a line that holds a whole call" {
  times = times_of([
    "1 10:00:00 frob() = 0 <1.500000>",
    "1 10:00:02 read(3,  <unfinished ...>",
    "1 10:00:04 <... read resumed>\"\", 1) = 0 <2.000000>",
    "1 10:00:05 fork() = 2<99>",
    "1 10:00:06 forkstrace: Process 3 attached",
    "1 10:00:07 fork(strace: Process 4 attached",
    ") = 4 <0.250000>",
  ])
  expect times == [
    (0, 1500),
    (2000, 2000),
    (4000, 4000),
    (5000, 5000),
    (5000, 5000),
    (7000, 7000),
    (7000, 7250),
  ]
}

test "a line never begins before the previous one has ended" {
  times = times_of([
    "1 10:00:00 getpid() = 1 <3.000000>",
    "2 10:00:01 getpid() = 2 <1.000000>",
    "2 getpid() = 2 <1.000000>",
    "10:00:30 a line from a log",
    `2 10:00:09 --- SIGALRM {si_signo=SIGALRM} ---`,
    "",
    "not strace's",
  ])
  expect times == [
    (0, 3000),
    (3000, 4000),
    (4000, 5000),
    (5000, 5000),
    (9000, 9000),
    (9000, 9000),
    (9000, 9000),
  ]
}

test "lines before the first time are at that time" {
  expect times_of(["hello", "1 getpid() = 1 <5.0>", "1 1799340000.0 getpid() = 1 <1.0>"])
    == [(0, 0), (0, 0), (0, 1000)]
}

test "a time of day is in the next day only if it's over 12 hours before the last" {
  hours = ["13:00:00", "01:00:00", "13:00:01", "01:00:00", "23:00:00", "00:00:00"]
  texts = hours.map(time => "1 {time} getpid() = 1")
  expect times_of(texts).map(((begins, _)) => begins / 1000)
    == [0, 0, 1, 12 * 3600, 34 * 3600, 35 * 3600]
}

test "a clock that's set back across midnight adds nearly a day, unless it has the date" {
  (clock, expected) = each(
    (["00:00:01", "23:59:59", "00:00:02"], [0, 86_398, 86_401]),
    (["1799280001", "1799279999", "1799280002"], [0, 0, 1]),
  )

  texts = clock.map(time => "1 {time} getpid() = 1")
  expect times_of(texts).map(((begins, _)) => begins / 1000) == expected
}

test "no time or duration makes the timeline panic" (time: Text, number: u64, duration: Text) {
  column = each(time, "{number}", "{number}:{number}:{number}.{time}")
  _ = timeline_of(["1 {column} f() = 0 <{number}.{duration}>"]).between(start_of(1), end_of(1))
}
