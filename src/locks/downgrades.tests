import ./contention { Contention, Release }
import ./ranges { whole_file }
import ./requests { Request }
import ./samples { asks, blamed, bytes, locked_file, run, waits }

test "a reader can return before the downgrade that freed it" {
  var file = locked_file()
  file.begin_request(asks(1, :read, bytes(0, 9), 2))
  expect file.contradictions(waits(2, :read, 3, 3, :granted)).is_empty()
}

// Each of these processes has a write lock on its own byte, and waits to read it and the next.
fn chain_of_downgrades(count: Size) -> Contention {
  var file = Contention()
  for pid in 1..=count + 1 { _ = run(edit file, asks(pid, :write, bytes(pid, pid), pid)) }
  for pid in 1..=count {
    file.begin_request(Request {
      ..waits(pid, :read, 100 + pid, 900, :granted),
      range: bytes(pid, pid + 1),
    })
  }

  file
}

test "a chain of downgrades is blocked until the lock at its end may have gone" {
  count = each(1, 2, 60)
  var file = chain_of_downgrades(count)
  refusal = asks(99, :read, bytes(1, 1), 500, :refused)
  grant = asks(99, :read, bytes(1, 1), 500)
  expect blamed(run(edit file, refusal)) == "1" and file.contradictions(grant).size == 1

  if each(false, true) {
    file.note_dying(count + 1)
  } else {
    file.begin_release(Release { pid: count + 1, range: whole_file, line: 400 })
  }

  expect blamed(run(edit file, refusal)) == "1?" and file.contradictions(grant).is_empty()
}

test "downgrades that block each other all stay blocked" {
  var file = chain_of_downgrades(1)
  file.begin_request(waits(2, :read, 200, 900, :granted))
  expect blamed(run(edit file, asks(3, :write, whole_file, 500, :refused))) == "1 2"
}

test "a downgrade is blocked by the caller's own lock, even if the caller is about to be killed" {
  var file = chain_of_downgrades(1)
  file.note_dying(2)
  expect blamed(run(edit file, asks(2, :write, bytes(1, 1), 500, :refused))) == "1"
}

test "a wait's doubt ends if another lock gets in ahead of the downgrade that caused it" {
  var file = chain_of_downgrades(1)
  file.forget(2)
  waiter = Request { ..waits(3, :read, 200, 800, :interrupted), range: bytes(1, 1) }
  file.begin_request(waiter)
  is_blocked_again = each(false, true)
  _ = run(edit file, asks(4, :write, if is_blocked_again { bytes(2, 2) } else { bytes(3, 3) }, 300))
  expect blamed(file.finish_request(waiter)) == if is_blocked_again { "1" } else { "1?" }
}
