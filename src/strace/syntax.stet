// The parts of a call, as strace spells them.
import ./lines

internal data Call { name: Str, arguments: List<Str>, result: Result, duration: Duration? }

internal type Result =
  | value(Int, Str)  // The number, and all of the result's text, which starts with it.
  | error(Str)       // A name such as EAGAIN or ERESTARTSYS.
  | killed           // The call never returned, since its thread ended.
  | missing          // The trace stops before the call returns.

const error_bytes = ascii_set("ABCDEFGHIJKLMNOPQRSTUVWXYZ0123456789_")

// Reads a call such as `close(3) = 0`. If the text stops among the arguments, so did the trace.
internal fn parse_call(text: Str) -> Call? {
  name = try lines.call_name(text)
  (arguments, after) = try split_list(text[name.size + 1..], ')')
  rest = after else return Call { name, arguments, result: :missing, duration: none }
  result_text = try rest.trim_start().strip_prefix("= ")
  Call { name, arguments, result: try parse_result(result_text), duration: parse_duration(rest) }
}

// Returns a field of a structure such as `{l_start=0, l_len=10}`.
internal fn field(structure: Str, name: Str) -> Str? {
  (fields, some(_)) = try split_list(try structure.strip_prefix("\{"), '}') else return none
  named(fields, name)
}

// Returns the value of the item that's written `name=value`.
internal fn named(items: [Str], name: Str) -> Str? {
  for item in items {
    if item.cut('=') is (key, some(value)) and key == name { return value }
  }

  none
}

internal fn has_flag(flags: Str, flag: Str) -> Bool { flags.split('|').any(each => each == flag) }

// In a container, a call has one id for a process and the trace's lines have another, which
// --pidns-translation adds in a comment.
internal fn parse_pid(text: Str) -> Int? {
  (try lines.split_number(text.cut_text("/* ").1 else text)).0
}

// Splits at the commas that aren't nested. Also returns what follows `closer`, if the list has one.
fn split_list(text: Str, closer: u8) -> (List<Str>, Str?)? {
  var items = List<Str>(), start = 0, at = 0, depth = 0
  while at < text.size and not (depth == 0 and text[at] == closer) {
    match text[at] {
      '"' => at = try closing_quote(text, at)
      '<' => at = try closing_angle(text, at)
      '(' | '[' | '{' => depth += 1
      ')' | ']' | '}' => depth = try Size.of(depth - 1)
      ',' if depth == 0 => {
        items.push(text[start..at].trim())
        start = at + 1
      }
      else => {}
    }

    at += 1
  }

  // A call that was killed before strace could print its last arguments has this in their place.
  last = text[start..at].trim_suffix("<unfinished ...>").trim()
  if not last.is_empty() { items.push(last) }
  (items, if at < text.size { text[at + 1..] } else { none })
}

fn closing_quote(text: Str, opening: Int) -> Int? {
  var at = opening + 1
  while try text.get(at) != '"' {
    at += if text[at] == '\\' { 2 } else { 1 }
  }

  at
}

// Finds the end of what -y prints after a descriptor. With -yy, a device's has another pair of
// brackets inside it, and a socket's has an arrow. A path's own brackets are always escaped.
internal fn closing_angle(text: Str, opening: Int) -> Int? {
  is_path = text.get(opening + 1) == '/'
  var depth = 0
  for at in opening..text.size {
    if text[at] == '<' { depth += 1 }
    if text[at] == '>' and (is_path or text[at - 1] != '-') { depth -= 1 }
    if depth == 0 { return at }
  }

  none
}

fn parse_result(text: Str) -> Result? {
  if (text.strip_prefix("-1 ") else text.strip_prefix("? ")) is some(rest)
      and rest.starts_with("E") {
    // A description follows, unless the line is cut short, and then the name may be too.
    end = rest.skip(0, error_bytes)
    return if rest.get(end) == ' ' { :error(rest[..end]) } else { none }
  }

  if text.starts_with("?") { return :killed }
  :value((try lines.split_number(text)).0, text)
}

// Reads the `<1.250000>` that -T puts at the end of a line.
fn parse_duration(text: Str) -> Duration? {
  (_, some(timing)) = (try text.strip_suffix(">")).cut_last('<') else return none
  (seconds, fraction) = timing.cut('.')
  milliseconds = "{seconds}{(fraction else "").pad_end(3, '0').first_bytes(3)}"
  Duration.from_ms(try Size.of(try milliseconds.to_int()))
}
