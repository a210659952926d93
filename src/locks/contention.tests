import ./requests { Outcome }
import ./samples { asks, blamed, bytes, locked_file, run, waits }

test "a refusal names each holder in its way" {
  var file = locked_file()
  _ = run(edit file, asks(2, :read, bytes(10, 19), 2))
  expect blamed(run(edit file, asks(3, :write, whole_file, 3, :refused))) == "1 2"
  expect blamed(run(edit file, asks(3, :read, whole_file, 4, :refused))) == "1"
  expect blamed(run(edit file, asks(3, :read, bytes(50, 59), 5, :refused))) == ""
}

test "a wait also names those who got in ahead of it" {
  var file = locked_file()
  waiter = waits(2, :write, 2, 6, :granted)
  file.begin_request(waiter)
  file.forget(1)
  _ = run(edit file, asks(3, :read, bytes(5, 5), 4))
  file.forget(3)
  expect blamed(file.finish_request(waiter)) == "1 3"
}

test "a waiter can return before the unlock that freed it" {
  var file = locked_file()
  waiter = waits(2, :write, 2, 4, :granted)
  unlock = Release { pid: 1, range: whole_file, line: 3 }
  file.begin_request(waiter)
  expect file.contradictions(waiter).size == 1

  file.begin_release(unlock)
  expect file.contradictions(waiter).is_empty()
  expect blamed(file.finish_request(waiter)) == "1"

  file.finish_release(unlock)
  expect file.table.locks.map(lock => lock.request) == [waiter]
}

test "a refusal during a handover may be the fault of either side" {
  var file = locked_file()
  file.begin_request(waits(2, :write, 2, 9, :granted))
  file.begin_request(waits(3, :write, 3, 9, :interrupted))
  expect blamed(run(edit file, asks(4, :write, whole_file, 4, :refused))) == "1"

  file.begin_release(Release { pid: 1, range: whole_file, line: 5 })
  expect blamed(run(edit file, asks(4, :write, whole_file, 6, :refused))) == "1? 2?"
}

test "a lock that's taken while a refusal runs may have come too late to cause it" {
  var file = Contention()
  refusal = Request { ..asks(2, :write, whole_file, 1, :refused), end_line: 3 }
  file.begin_request(refusal)
  _ = run(edit file, asks(1, :write, bytes(0, 9), 2))
  expect blamed(file.finish_request(refusal)) == "1?"
}

test "an interrupted wait is explained, and blocks nobody afterward" {
  var file = locked_file()
  expect blamed(run(edit file, waits(2, :write, 2, 2, :interrupted))) == "1"
  file.forget(1)
  expect blamed(run(edit file, waits(3, :write, 4, 4, :granted))) == "no wait"
}

test "a slow call has waited, even with no holder in sight" {
  var file = Contention()
  request = waits(1, :write, 1, 1, :granted)
  expect run(edit file, Request { ..request, duration: 999ms }) is none
  expect blamed(run(edit file, Request { ..request, duration: 1s })) == ""
}

test "an interrupted wait may have been held up last by a grant that hasn't returned" {
  var file = locked_file()
  waiter = waits(2, :write, 2, 5, :interrupted)
  file.begin_request(waiter)
  file.forget(1)
  file.begin_request(waits(3, :read, 4, 6, :granted))
  expect blamed(file.finish_request(waiter)) == "1 3?"
}

test "one sure holder doesn't hide a lock that's being released" {
  var file = locked_file()
  _ = run(edit file, asks(2, :write, bytes(10, 19), 2))
  file.begin_release(Release { pid: 2, range: whole_file, line: 3 })
  expect blamed(run(edit file, asks(3, :write, whole_file, 4, :refused))) == "1 2?"
}

test "one sure holder doesn't hide a lock whose grant hasn't returned" {
  var file = locked_file()
  file.begin_request(Request { ..asks(2, :write, bytes(10, 19), 2), end_line: 4 })
  failure = Request { ..asks(3, :write, whole_file, 3, :refused), can_wait: each(false, true) }
  expect blamed(run(edit file, failure)) == "1 2?"
}

test "the part of a lock that's unlocked while a refusal runs is named apart from the rest" {
  var file = locked_file()
  refusal = Request { ..asks(2, :write, whole_file, 2, :refused), end_line: 4 }
  file.begin_request(refusal)
  file.finish_release(Release { pid: 1, range: bytes(0, 3), line: 3 })
  explanation = file.finish_request(refusal) else panic("a refusal is explained")
  expect explanation.blockers.map(blocker => (blocker.conflict.overlap, blocker.is_sure))
    == [(bytes(4, 9), true), (bytes(0, 3), false)]
}

test "a holder that exits while a refusal runs is named once" {
  var file = locked_file()
  refusal = Request { ..asks(2, :write, whole_file, 2, :refused), end_line: 4 }
  file.begin_request(refusal)
  file.let_linger(1)
  expect blamed(file.finish_request(refusal)) == "1?"
}

test "killing a holder later doesn't put its waiters under suspicion" {
  var file = locked_file()
  file.note_dying(1)
  file.begin_request(waits(2, :write, 2, 9, :granted))
  expect blamed(run(edit file, asks(3, :write, whole_file, 3, :refused))) == "1"
}

test "a grant past one of a dying process's locks shows that the rest are gone" {
  var file = locked_file()
  file.note_dying(1)
  if each(false, true) {
    file.begin_release(Release { pid: 1, range: whole_file, line: 2 })
  }

  _ = run(edit file, asks(2, :write, bytes(0, 3), 3))
  expect blamed(run(edit file, asks(3, :write, whole_file, 4, :refused))) == "2"
}

test "a grant of bytes that a dying process was unlocking doesn't show that it's dead" {
  var file = locked_file()
  file.note_dying(1)
  file.begin_release(Release { pid: 1, range: bytes(0, 3), line: 2 })
  _ = run(edit file, asks(2, :write, bytes(0, 3), 3))
  expect blamed(run(edit file, asks(3, :write, whole_file, 4, :refused))) == "1 2"
}

test "a slow exit can explain a slow grant" {
  var file = locked_file()
  file.let_linger(1)
  expect blamed(run(edit file, Request { ..waits(2, :write, 3, 3, :granted), duration: 3s }))
    == "1?"
}

test "a slow exit can explain a refusal, even if a grant meanwhile shows that the exit is over" {
  var file = locked_file()
  file.let_linger(1)
  refusal = Request { ..asks(2, :write, bytes(0, 3), 3, :refused), end_line: 5 }
  file.begin_request(refusal)
  _ = run(edit file, asks(3, :write, bytes(4, 9), 4))
  expect blamed(file.finish_request(refusal)) == "1?"
}

test "a process is alive during its own call, so a waiter that it blocks can't be in its way" {
  var file = locked_file()
  file.begin_request(waits(2, :write, 2, 9, :granted))
  file.note_dying(1)
  expect blamed(
    run(edit file, asks(1, :write, whole_file, 3, each(Outcome.refused, Outcome.killed)))
  ) == ""
}
