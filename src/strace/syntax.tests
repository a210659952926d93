fn arguments_of(text: Str) -> List<Str>? { (try parse_call(text)).arguments }

test "commas and brackets inside an argument don't split it" {
  expect arguments_of(`f(3</a,b) \"c->, "x\", y)"..., {a=1, b=[2, 3]}) = 0`)
    == [`3</a,b) \"c->`, `"x\", y)"...`, `{a=1, b=[2, 3]}`]
  expect arguments_of("f(0</dev/null<char 1:3>>, 4<TCP:[1.1.1.1:1->2.2.2.2:2]>) = 0")
    == ["0</dev/null<char 1:3>>", "4<TCP:[1.1.1.1:1->2.2.2.2:2]>"]
  expect arguments_of("fork() = 2") == []
  expect arguments_of("fcntl(3, F_GETLK <unfinished ...>) = ?") == ["3", "F_GETLK"]
}

test "each kind of result" {
  expect parse_call("dup(3)     = 4</a>")?.result == :value(4, "4</a>")
  expect parse_call("f() = -1 EAGAIN (Resource temporarily unavailable)")?.result
    == :error("EAGAIN")
  expect parse_call("f() = ? ERESTARTSYS (To be restarted)")?.result == :error("ERESTARTSYS")
  expect parse_call(each("f() = ?", "f() = ? <unavailable>"))?.result == :killed
  expect parse_call("f(3, \{a=1}")?.result == :missing
}

test "a call's duration is read to the millisecond" {
  expect parse_call("f() = 0 <12.345678>")?.duration == 12345ms
  expect parse_call("f() = 0 <2>")?.duration == 2s
  expect parse_call("f() = 3</tmp/1.5>")?.duration is none
}

test "a damaged call isn't read" {
  expect parse_call(each(`f("a) = 0`, "f(3</a) = 0", "f(3)", "f(3) = ", "f(]) = 0")) is none
}

test "a structure's fields are found by name" {
  expect field(`{l_start=1, l_len=2} => {x=3}`, "l_len") == "2"
  expect field(`{l_start=1}`, "l_len") is none
  expect field(`{l_start=1, l_len=2`, "l_len") is none
}

test "no text makes the parser of calls panic" (text: Text) { _ = parse_call("f({text}") }
