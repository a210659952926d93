import locks/requests { Outcome }
import ./traces { fcntl }
import ./events { LockCall, Span }
import ./names { Descriptor }

fn decode_lock(command: Str, kind: Str, returned: Str, origin: Str = "SEEK_SET") -> Action? {
  decode("{fcntl("3", command, kind, 10, -5, origin)}) = {returned}")
}

fn outcome_for(returned: Str) -> Outcome? {
  some(:lock(call)) = decode_lock("F_SETLKW", "F_WRLCK", returned) else return none
  call.outcome
}

const span: Span = Span { descriptor: Descriptor { number: 3 }, start: 10, length: -5 }

test "a lock and an unlock" {
  expect decode_lock("F_SETLK", "F_RDLCK", "0")
    == :lock(LockCall { span, mode: :read, can_wait: false, outcome: :granted, duration: none })
  expect decode_lock("F_SETLKW", "F_UNLCK", "0") == :unlock(span)
  expect decode(`fcntl64(3, F_SETLK64, {type=F_UNLCK, whence=SEEK_SET, start=10, len=-5}) = 0`)
    == :unlock(span)
}

test "each way that a request can end" {
  expect outcome_for("0") == :granted
  expect outcome_for(each("-1 EAGAIN (Try again)", "-1 EACCES (Permission denied)")) == :refused
  expect outcome_for("-1 EDEADLK (Resource deadlock avoided)") == :deadlock
  expect outcome_for(each("-1 EINTR (Interrupted)", "? ERESTARTSYS (x)", "? ERESTARTNOINTR (x)"))
    == :interrupted
  expect outcome_for("?") == :killed
  expect decode("fcntl(3, F_SETLK, NULL) = -1 EFAULT (Bad address)") == :failed_lock("EFAULT")
}

test "opens and closes" {
  expect decode(`openat(AT_FDCWD, "a", O_RDWR) = 3</d/a>`) is some(:open(call))
    and call.opened.name == "/d/a"
  expect decode(each("close(3) = 0", "close(3) = -1 EINTR (x)")) == :close(Descriptor { number: 3 })
}

test "a call that changes nothing has no action" {
  text = each(
    `pwrite64(1, "fcntl(", 6, 0) = 6`,
    `open("a", O_RDWR) = -1 ENOENT (x)`,
    "???()         = ?",
    "close(-1) = -1 EBADF (x)",
    "fcntl(3, F_GETFL) = 0x2 (flags O_RDWR)",
  )
  expect decode(text) is none
}

test "what isn't understood isn't guessed at" {
  expect decode("io_uring_enter(3) = 0") fails :unknown_call("io_uring_enter")
  expect decode("flock(3, LOCK_EX) = 0") fails :other_kind_of_lock("flock")
  expect decode_lock("F_OFD_SETLK", "F_WRLCK", "0") fails :other_kind_of_lock("F_OFD_SETLK")
  expect decode_lock("0x6", "F_WRLCK", "0") fails :unknown_command("0x6")
  expect decode_lock("F_SETLK", "F_WRLCK", "0", "SEEK_END") fails :counts_from_end
  expect decode_lock("F_SETLK", "F_WRLCK", "?") fails :no_result("fcntl")
  expect decode_lock("F_SETLK", "0x9", "0") fails :unreadable_arguments("fcntl")
  expect decode_lock("F_SETLK", "F_WRLCK", "7") fails :unreadable_arguments("fcntl")
  expect decode("fcntl(3, F_SETLK, 0x7ffd) = 0") fails :unreadable_arguments("fcntl")
}
