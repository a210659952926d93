test "a descriptor, with and without its name" {
  expect parse_descriptor("3") == Descriptor { number: 3 }
  expect parse_descriptor("3<socket:[99]>") == Descriptor { number: 3 }
  expect parse_descriptor("3</a/b> <0.000012>") == Descriptor { number: 3, name: "/a/b" }
  expect parse_descriptor("0</dev/null<char 1:3>>") == Descriptor { number: 0, name: "/dev/null" }
  expect parse_descriptor("AT_FDCWD</a>") == Descriptor { number: working_folder, name: "/a" }
  expect parse_descriptor(each("3</a>(deleted)", "3</a (deleted)>"))
    == Descriptor { number: 3, name: "/a", is_deleted: true }
}

test "a name has one spelling, however it was escaped" {
  expect parse_quoted(`"/a>\"\303\251"`) == `/a>"é`
  expect parse_quoted(`"\x2f\x61\x3e\x22\xc3\xa9"`) == `/a>"é`
  expect parse_descriptor(`3</a\76\"\303\251>`)?.name == `/a>"é`
  expect parse_descriptor(`3<\x2f\x61>`)?.name == "/a"
}

test "a name can't control the terminal or pass for another" {
  expect parse_quoted(`"a\n\t\33[0m\377\\377"`) == `a\012\011\033[0m\377\134377`
}

test "a damaged name isn't read" {
  expect parse_quoted(each(`"abc"...`, "0x7ffd", `"\777"`, `"\q"`, `"\x1"`, `"`)) is none
}
