// What kind of line a line of strace's output is, and which thread it's about.

// The thread is none if the line doesn't say, as when strace follows only one.
internal data Line { thread: Int?, body: Body }

internal type Body =
  | call(Str)          // A whole call, with its result.
  | unfinished(Str)    // The first half of a call.
  | resumed(Str, Str)  // The call's name, and the second half, to be joined to the first.
  | detached(Str)      // The first half of a call whose end strace didn't wait for.
  | ended              // The thread exited or was killed.
  | superseded(Int)    // That thread ran an exec, and goes on under this one's id.
  | remark             // A signal, a blank line, a stack trace or a message from strace.

const digits = ascii_set("0123456789")
const name_bytes = ascii_set("abcdefghijklmnopqrstuvwxyz0123456789_?")
const remark_starts: List<Text> = ["[ Process PID=", " > ", " | ", " * "]

const path_bytes =
  ascii_set_where(c => c is 'a'..='z' | 'A'..='Z' | '0'..='9' | '/' | '.' | '_' | '-' | '+')

// Linux gives out no larger id, so a larger number is a time in seconds.
const max_thread_id = 4_194_304

// Returns none if strace wouldn't write such a line.
internal fn parse(text: Str) -> Line? {
  if text.is_blank() or is_message(text) or remark_starts.any(start => text.starts_with(start)) {
    return Line { thread: none, body: :remark }
  }

  (thread, rest) = try split_thread(text.trim())
  Line { thread, body: try parse_body(try skip_columns(rest)) }
}

// Returns the word after the thread's id, which is where strace puts a time.
internal fn time_column(text: Str) -> Str? {
  (try split_thread(text.trim())).1.trim_start().cut(' ').0
}

// strace begins its messages with the name or the path that it was run by.
fn is_message(text: Str) -> Bool {
  end = text.skip(0, path_bytes)
  text[end..].starts_with(": ")
    and text[..end].strip_suffix("strace") is some(folder)
    and without_folder(folder).is_empty()
}

// Removes the folder, such as `/usr/bin/` or `../`, that the text ends with.
fn without_folder(text: Str) -> Str {
  if not text.ends_with("/") { return text }
  var start = text.size
  while start > 0 and path_bytes.has(text[start - 1]) { start -= 1 }
  text[..start + text[start..].find_or_end('/')].trim_suffix(".").trim_suffix(".")
}

// On standard error, strace says when it starts or stops following a thread, even in mid-line.
internal data Announcement { before: Str, thread: Int, is_attached: Bool }

internal fn find_announcement(text: Str) -> Announcement? {
  if not (text.ends_with(" attached") or text.ends_with(" detached")) { return none }
  (before, message) = text.cut_text("strace: Process ")
  (thread, rest) = try split_number(try message)
  Announcement { before: without_folder(before), thread, is_attached: rest == " attached" }
}

// Returns the process in `strace: Process 7 attached`, which may go on `with 3 threads`.
internal fn attached_process(text: Str) -> Int? {
  (pid, rest) = try split_number(try text.cut_text("strace: Process ").1)
  if rest.starts_with(" attached") { pid } else { none }
}

// Returns the name of the call that the text starts with.
internal fn call_name(text: Str) -> Str? {
  end = text.skip(0, name_bytes)
  if end > 0 and text.get(end) == '(' { text[..end] } else { none }
}

// Returns the number that the text starts with, and the rest of the text.
internal fn split_number(text: Str) -> (Int, Str)? {
  end = text.skip(0, digits)
  (try text[..end].to_int(), text[end..])
}

// Reads `12 ` or `[pid 12] `. With -Y, a `<name>` follows the number.
fn split_thread(text: Str) -> (Int?, Str)? {
  if text.strip_prefix("[pid ") is some(inside) {
    (thread, rest) = try split_id(inside.trim_start())
    return (thread, try rest.strip_prefix("]"))
  }

  if split_id(text) is some((thread, rest)) and rest.starts_with(" ") and thread <= max_thread_id {
    return (thread, rest)
  }

  (none, text)
}

fn split_id(text: Str) -> (Int, Str)? {
  (id, rest) = try split_number(text)
  (id, if rest.starts_with("<") { try rest.cut('>').1 } else { rest })
}

// Skips times, and the columns that -i and -n add.
fn skip_columns(text: Str) -> Str? {
  var rest = text.trim_start()
  loop {
    after = match try rest.get(0) {
      '0'..='9' => rest.cut(' ').1
      '(' => rest.cut(')').1
      '[' => rest.cut(']').1
      else => return rest
    }

    rest = (try after).trim_start()
  }
}

fn parse_body(text: Str) -> Body? {
  if text.starts_with("--- ") { return :remark }
  if text.starts_with("+++ exited with ") or text.starts_with("+++ killed by ") { return :ended }
  if text.strip_prefix("+++ superseded by execve in pid ") is some(rest) {
    return :superseded((try split_number(rest)).0)
  }

  if text.strip_prefix("<... ") is some(marked) {
    (name, rest) = marked.cut_text(" resumed>")
    return :resumed(name, try rest)
  }

  _ = try call_name(text)
  if text.strip_suffix(" ...>") is not some(marked) { return :call(text) }
  (start, marker) = marked.cut_last('<')
  if marker == "detached" { :detached(start.trim_end()) } else { :unfinished(start.trim_end()) }
}
