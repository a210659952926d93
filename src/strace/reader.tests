import locks/requests { Outcome }
import ./traces { fcntl, read_trace }

const wait: Text = fcntl("3", "F_SETLKW", "F_WRLCK", 0, 1)

// Returns the lines and the outcome of each lock request.
fn requests_in(texts: [Text]) -> List<(Int, Int, Outcome)> {
  read_trace(texts).events.filter_map(event => {
    :lock(call) = event.action else return none
    (event.start_line, event.end_line, call.outcome)
  })
}

test "each thread's halves are joined" {
  requests = requests_in([
    "1 {wait} <unfinished ...>",
    "2 {wait} <unfinished ...>",
    "1 <... fcntl resumed>) = ? ERESTARTSYS (To be restarted if SA_RESTART is set)",
    "2 <... fcntl resumed>) = 0",
  ])
  expect requests == [(1, 3, :interrupted), (2, 4, :granted)]
}

test "a wait that never returns ends with its thread, or with the trace" {
  expect requests_in(["1 {wait} <unfinished ...>", "1 +++ killed by SIGKILL +++", ""])
    == [(1, 2, :killed)]
  expect requests_in(["1 {wait} <unfinished ...>", "", ""]) == [(1, 3, :unfinished)]
  expect requests_in(["1 {wait} <detached ...>", ""]) == [(1, 1, :unfinished)]
  expect requests_in(["1 {wait}"]) == [(1, 1, :unfinished)]
}

test "a half without its other half is listed" {
  lost_end = each("1 getpid() = 1", "1 getpid( <unfinished ...>")
  expect read_trace(["1 {wait} <unfinished ...>", lost_end]).unread
    == [Unread { line: 1, problem: :missing_half }]

  trace = read_trace(["1 {wait} <unfinished ...>", "1 <... close resumed>) = 0"])
  expect trace.events.is_empty()
  expect trace.unread.map(unread => unread.line) == [1, 2]
}

test "a call that isn't understood is listed where it starts" {
  trace =
    read_trace(["hello", "1 frob(3 <unfinished ...>", "1 <... frob resumed>) = 0", "1 close(1"])
  expect trace.unread == [
    Unread { line: 1, problem: :not_a_trace_line },
    Unread { line: 2, problem: :unknown_call("frob") },
    Unread { line: 4, problem: :no_result("close") },
  ]
}

// Returns the thread of each close.
fn closers(texts: [Text]) -> List<Int> {
  trace = read_trace(texts)
  expect trace.unread.is_empty()
  trace.events.filter(event => event.action is :close(_)).map(event => event.thread)
}

test "on standard error, the first process and the last one have no id" {
  threads = closers([
    "close(3) = 0",
    "clone(child_stack=NULL, flags=SIGCHLDstrace: Process 8 attached",
    ", child_tidptr=0x7f) = 8",
    "[pid 8] close(3) = 0",
    "[pid 7] close(4) = 0",
    "[pid 7] exit_group(0) = ?",
    "[pid 7] +++ exited with 0 +++",
    "close(4) = 0",
  ])
  expect threads == [7, 8, 7, 8]
}

test "a line with no id is placed even with -qq, which announces no child and no exit" {
  threads = closers([
    "close(3) = 0",
    "vfork( <unfinished ...>",
    "[pid 8] close(3) = 0",
    "[pid 7] <... vfork resumed>) = 8",
    "[pid 7] exit_group(0) = ?",
    "close(4) = 0",
  ])
  expect threads == [7, 8, 8]
}

test "a wait that strace is stopped in the middle of" {
  texts: List<Text> = [
    "strace: Process 7 attached",
    "{wait}strace: Process 7 detached",
    " <detached ...>",
  ]
  expect requests_in(texts) == [(2, 3, :unfinished)]
  expect closers(["strace: Process 7 attached", "close(3) = 0"]) == [7]
}

test "a line with no id is listed if it could be anyone's" {
  expect read_trace(["1 getpid() = 1", "2 getpid() = 2", "close(3) = 0"]).unread
    == [Unread { line: 3, problem: :unknown_thread }]
}

test "with -qq, a thread can vanish with its process and leave no line" {
  threads = closers([
    "fork() = 8",
    "[pid 8] clone(flags=CLONE_FILES|CLONE_THREAD) = 9",
    "[pid 9] close(3) = 0",
    "[pid 7] getpid() = 7",
    "[pid 8] exit_group(0) = ?",
    "close(4) = 0",
  ])
  expect threads == [9, 7]
}

test "a call's result can be cut off from it by an announcement" {
  texts = [wait + "strace: Process 8 attached", ") = -1 EDEADLK (Resource deadlock avoided)"]
  expect requests_in(texts) == [(1, 2, :deadlock)]
}

test "an announcement can cut a call that strace joined in the middle" {
  start = "restart_syscall(<... resuming interrupted read ...>"
  expect read_trace([start + "strace: Process 7 detached", " <detached ...>"]).unread.is_empty()
}

test "a refusal whose error is cut short isn't taken for another error" {
  expect read_trace(["1 {wait}) = -1 EDEA"]).unread.map(unread => unread.line) == [1]
}

test "a wait whose line is broken by other text isn't said to last until the trace ends" {
  texts: List<Text> = ["1 {wait}ready", ") = 0", "1 close(3) = 0"]
  expect requests_in(texts) == []
  expect read_trace(texts).unread.map(unread => unread.line) == [1, 2]
}

test "a time in whole seconds isn't a pid" {
  expect closers(["1799334177 close(3) = 0", "1799334178 close(4) = 0"]) == [0, 0]
}

test "the path that strace was run by isn't part of the call that it announces in" {
  trace = read_trace([`open("/a", O_RDWR|O_CLOEXEC/usr/bin/strace: Process 8 attached`, ") = 3"])
  expect trace.events[0].action is :open(call) and call.closes_on_exec
}
