import report/printed { report_on }
import ./traces { is_refused, locks, waits }

// Threads 11 and 12 are listed as process 10's, and 11 takes a lock. Returns who has it after this.
fn holders_after(lines: [Text]) -> List<Int> {
  printed = report_on(["11 {locks("3</a>")}"] + lines, threads: ["10 11", "10 12"])
  expect printed.not_understood == [] and printed.missing_releases == []
  printed.held.map(((_, lock)) => lock.pid)
}

test "an id that the trace never mentions keeps no process alive" {
  ending = each("11 exit(0) = ?", "11 +++ exited with 0 +++", "11 +++ killed by SIGKILL +++")
  expect holders_after([ending]) == []
  expect holders_after([ending, "{each(10, 12)} getpid() = 10"]) == [10]
  expect holders_after([ending, "strace: Process 10 attached{each("", " with 3 threads")}"]) == [10]
}

test "an id that the trace only mentions as a child's keeps no process alive" {
  expect holders_after([
    "11 +++ killed by SIGKILL +++",
    "20 vfork( <unfinished ...>",
    "12 {locks("3</a>")}",
    "20 <... vfork resumed>) = 12",
  ]) == [12]
}

test "a thread whose id is given out again has ended" {
  starts = "20 {each("fork()", "clone(flags=CLONE_FILES|CLONE_THREAD)")} = 11"
  expect holders_after([starts]) == []
  expect holders_after([starts, "10 getpid() = 10", "11 close(3</a>) = 0"]) == [10]
  expect holders_after([starts, "10 +++ killed by SIGKILL +++"]) == []
}

test "a process whose id is given out again has ended, and its listed threads with it" {
  expect holders_after(["20 fork() = 10", "12 {locks("3</a>")}"]) == [12]
  expect holders_after(["11 +++ exited with 0 +++", "11 {locks("3</a>")}"]) == [11]
}

test "listed threads share descriptors" { expect holders_after(["12 close(3) = 0"]) == [] }

test "a thread that has no line of its own can take over by an exec" {
  expect holders_after(["10 +++ superseded by execve in pid 12 +++", "10 close(3) = 0"]) == []
}

test "a first thread that makes no call may have been killed at any time" {
  expect holders_after([
    "20 {locks("3</a>")}",
    "11 +++ killed by SIGKILL +++",
    "10 +++ killed by SIGKILL +++",
  ]) == [20]
}

test "a line with no id can be a listed thread's, if its process's first thread isn't traced" {
  expect holders_after([
    "20 {locks("3</b>")}",
    "11 {waits("4</b>")}",
    "20 +++ exited with 0 +++",
    "<... fcntl resumed>) = 0",
  ]) == [10, 10]
}

test "a wait clears the locks that a listed thread took" {
  exits: List<Text> = ["11 {locks("3</a>")}", "11 exit_group(0) = ?"]
  trace = exits + ["9 wait4(-1, NULL, 0, NULL) = 10", "20 {is_refused("3</a>")}"]
  expect report_on(trace, threads: ["10 11"]).paragraphs[0].blames == []
}

test "a trace's first lines can be a listed thread's, though they have no id" {
  trace: List<Text> = [locks("3</a>"), "fork() = 20", "11 gettid() = 11", "20 {is_refused("3")}"]
  expect report_on(trace, threads: ["10 11"]).paragraphs[0].blames[0].lock.pid == 10
}
