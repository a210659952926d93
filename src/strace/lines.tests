test "each way of naming the thread and the time" {
  prefix = each(
    "12 ",
    "12    10:35:37.981506 ",
    "12<my app> 1799318138.426140 (+     0.000250) ",
    "[pid    12] ",
    "[pid 12<a>]      0.000194 [  72] [00007feb2bbe5f60] ",
  )
  text = "{prefix}close(3) = 0"
  expect parse(text) == Line { thread: 12, body: :call("close(3) = 0") }
}

test "a time isn't a thread" {
  text = "{each("", "10:35:37 ", "     0.000194 ", "1799318138.426140 ")}close(3) = 0"
  expect parse(text) == Line { thread: none, body: :call("close(3) = 0") }
}

test "each kind of line" {
  expect parse("1 close(3</a> <unfinished ...>")?.body == :unfinished("close(3</a>")
  expect parse("1 execve(\"a\" <pid changed to 2 ...>")?.body == :unfinished("execve(\"a\"")
  expect parse("1 close(3 <detached ...>")?.body == :detached("close(3")
  expect parse("1 <... close resumed>) = 0")?.body == :resumed("close", ") = 0")
  expect parse("1 +++ exited with 0 +++")?.body == :ended
  expect parse("1 +++ killed by SIGSEGV (core dumped) +++")?.body == :ended
  expect parse("1 +++ superseded by execve in pid 2 +++")?.body == :superseded(2)
  expect parse("1 --- SIGALRM \{si_signo=SIGALRM} ---")?.body == :remark
  expect parse(each("", "strace: Process 2 attached", " > /lib/libc.so.6(close+0x10)"))?.body
    == :remark
}

test "other text isn't a line of a trace" {
  expect parse(each("hello, world", "12", "[info]", "[pid x] close(3) = 0", "1 +++ what +++"))
    is none
}

test "no text makes the parser of lines panic" (text: Text) { _ = parse(text) }
