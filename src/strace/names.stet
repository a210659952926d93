// Descriptors, and the names of files.
//
// strace escapes a name in several ways. Here each name has one spelling, which is safe to print.
pub module

import ./lines
import ./syntax

// The name is there if strace ran with -y, and the descriptor is for something that has a path.
pub data Descriptor { number: Int, name: Text? = none, is_deleted: Bool = false }

// The number that AT_FDCWD stands for.
pub const working_folder = -100

// Reads `3`, `3</a/b>` or `AT_FDCWD</a>` from the start of the text.
internal fn parse_descriptor(text: Str) -> Descriptor? {
  (number, rest) = try split_descriptor(text)
  if not starts_with_name(rest) { return Descriptor { number } }

  end = try syntax.closing_angle(rest, 0)
  escaped = rest[1..end].cut('<').0

  // Older versions of strace put the mark inside the brackets.
  is_deleted = rest[end + 1..].starts_with("(deleted)") or escaped.ends_with(" (deleted)")
  Descriptor { number, name: spell(try unescape(escaped.trim_suffix(" (deleted)"))), is_deleted }
}

// Returns the number of the descriptor that the text starts with, and the rest of the text.
internal fn split_descriptor(text: Str) -> (Int, Str)? {
  rest = text.strip_prefix("AT_FDCWD") else return lines.split_number(text)
  (working_folder, rest)
}

fn starts_with_name(text: Str) -> Bool { text.starts_with("</") or text.starts_with(`<\x2f`) }

internal fn may_have_name(text: Str) -> Bool { text.contains("</") or text.contains(`<\x2f`) }

// Returns enough of what follows a descriptor's number to tell one name from another, quickly.
internal fn spelling_of_name(text: Str) -> Str? {
  if not starts_with_name(text) { return none }
  end = try text.find('>')
  text[..end + if text[end..].starts_with(">(deleted)") { ">(deleted)".size } else { 0 }]
}

// Reads a name in quotes. Returns none if it's cut short, or is only an address.
internal fn parse_quoted(text: Str) -> Text? {
  spell(try unescape(try (try text.strip_prefix("\"")).strip_suffix("\"")))
}

fn unescape(text: [u8]) -> List<u8>? {
  var bytes = List<u8>(), rest = text
  loop {
    (plain, after) = rest.cut('\\')
    bytes.extend(plain)
    escape = after else return bytes
    (byte, size) = try read_escape(escape)
    bytes.push(byte)
    rest = escape[size..]
  }
}

const octal_digits = ascii_set("01234567")

// Returns the byte that the text after a backslash stands for, and how much of the text does so.
fn read_escape(text: [u8]) -> (u8, Int)? {
  match try text.first() {
    '0'..='7' => {
      size = text.first_items(3).skip(0, octal_digits)
      (try u8.of(try text[..size].parse_digits(8)), size)
    }
    'x' => (try u8.of(try (try text.slice(1, 3)).parse_digits(16)), 3)
    't' => (9, 1)
    'n' => (10, 1)
    'v' => (11, 1)
    'f' => (12, 1)
    'r' => (13, 1)
    '\\' | '"' => (text[0], 1)
    else => none
  }
}

// Writes backslashes, and bytes that aren't safe to print, in octal, so that names stay distinct.
fn spell(bytes: [u8]) -> Text {
  var name = "", at = 0
  while at < bytes.size {
    if bytes.decode_char(at) is some((char, size)) and is_plain(char) {
      name.push_char(char)
      at += size
    } else {
      name.add("\\{Int(bytes[at]).to_radix(8, 3)}")
      at += 1
    }
  }

  name
}

fn is_plain(char: Char) -> Bool {
  char >= ' ' and char != '\\' and not char.is_unsafe_to_print()
}
