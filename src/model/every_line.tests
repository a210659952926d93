// Every line of a trace is replayed, known to be harmless, or listed with its number.
import report/printed { Printed, report_on }
import strace/traces { fcntl }

// Where a call shows in the report.
type Fate = nowhere | paragraph | held | failure | listed

fn lock_all(descriptor: Str, command: Str) -> Text { fcntl(descriptor, command, "F_WRLCK", 0, 0) }

fn unlock_from(start: Int, origin: Str) -> Text {
  fcntl("@", "F_SETLK", "F_UNLCK", start, 0, origin)
}

// In a call's text, @ stands for a file that no other call has.
table Sample               | start: Text                  | result: Str     | fate: Fate {
  granted                  | lock_all("@", "F_SETLK")     | "0"             | :held
  refused                  | lock_all("@", "F_SETLK")     | "-1 EAGAIN (x)" | :paragraph
  interrupted              | lock_all("@", "F_SETLKW")    | "-1 EINTR (x)"  | :paragraph
  failed                   | lock_all("@", "F_SETLK")     | "-1 ENOLCK (x)" | :failure
  closed                   | "close(@"                    | "0"             | :nowhere
  harmless                 | "fsync(@"                    | "0"             | :nowhere
  question                 | lock_all("@", "F_GETLK")     | "0"             | :nowhere
  failed_open              | `open("/a", O_RDWR`          | "-1 ENOENT (x)" | :nowhere
  unknown_call             | "frob(@"                     | "0"             | :listed
  unknown_command          | lock_all("@", "F_FROB")      | "0"             | :listed
  flock                    | "flock(@, LOCK_EX"           | "0"             | :listed
  open_file_lock           | lock_all("@", "F_OFD_SETLK") | "0"             | :listed
  unreadable               | "fcntl(@, F_SETLK, 0x7ffd"   | "0"             | :listed
  odd_result               | lock_all("@", "F_SETLK")     | "7"             | :listed
  no_result                | "close(@"                    | "?"             | :listed
  odd_clone                | "clone(flags=CLONE_FILES"    | "99"            | :listed
  never_opened             | lock_all("1", "F_SETLK")     | "0"             | :listed
  unlink_in_unknown_folder | `unlinkat(1, "a", 0`         | "0"             | :listed
  open_in_unknown_folder   | `openat(1, "a", O_RDWR`      | "2"             | :listed
  from_end                 | unlock_from(0, "SEEK_END")   | "0"             | :listed
  from_position            | unlock_from(0, "SEEK_CUR")   | "0"             | :listed
  no_such_bytes            | unlock_from(-1, "SEEK_SET")  | "0"             | :listed
}

// Lines that are no part of a call.
table Aside                    | text: Str                            | fate: Fate {
  blank                        | ""                                   | :nowhere
  signal                       | "[pid 1] --- SIGALRM \{si_signo=SIGALRM} ---" | :nowhere
  stack                        | " > /lib/libc.so.6(fcntl+0x1) [0x1]" | :nowhere
  announcement                 | "strace: Process 9 attached"         | :nowhere
  output                       | "ready"                              | :listed
  output_before_announcement   | "readystrace: Process 9 attached"    | :listed
  brackets_before_announcement | "Ready (at last)strace: Process 9 attached" | :listed
}

type Thread = Int where 1 <= it <= 3

type Piece =
  | whole(Thread, Sample)
  | around_announcement(Thread, Sample)
  | first_half(Thread, Sample)
  | second_half(Thread)
  | aside(Aside)

data Writer {
  trace: List<Text> = [],
  fates: List<(Int, Fate)> = [],
  unfinished: Map<Int, (Int, Sample)> = Map(),  // By thread, with the line.
}

fn Writer.add(edit self, piece: Piece) {
  line = @trace.size + 1
  match piece {
    :whole(thread, sample) => {
      @trace.push("{@start_call(thread, sample)}) = {sample.result}")
      @fates.push((line, sample.fate))
    }
    :around_announcement(thread, sample) => {
      @trace.push("{@start_call(thread, sample)}strace: Process 9 attached")
      @trace.push(") = {sample.result}")
      @fates.push((line, sample.fate))
    }
    :first_half(thread, sample) => {
      @trace.push("{@start_call(thread, sample)} <unfinished ...>")
      @unfinished[thread] = (line, sample)
    }
    :second_half(thread) => {
      (start_line, sample) = @unfinished.swap_remove(thread) else (line, Sample.granted)
      @trace.push("[pid {thread}] <... {sample.start.cut('(').0} resumed>) = {sample.result}")
      @fates.push((start_line, if start_line == line { :listed } else { sample.fate }))
    }
    :aside(aside) => {
      @trace.push(aside.text)
      @fates.push((line, aside.fate))
    }
  }
}

// Returns the call's first half. If the thread was in another call, that one's end is missing.
fn Writer.start_call(edit self, thread: Int, sample: Sample) -> Text {
  if @unfinished.swap_remove(thread) is some((line, _)) { @fates.push((line, :listed)) }
  number = 10 + @trace.size
  "[pid {thread}] {sample.start.replace("@", "{number}</{number}>")}"
}

fn fates_in(printed: Printed) -> List<(Int, Fate)> {
  fates = printed.paragraphs.map(paragraph => (paragraph.line, Fate.paragraph))
    + printed.held.map(((_, lock)) => (lock.asked_line, Fate.held))
    + printed.failures.map(((line, _)) => (line, Fate.failure))
    + printed.not_understood.map(line => (line, Fate.listed))
  fates.sorted_by(((line, _)) => line)
}

fn expect_each_line_in_its_place(pieces: [Piece]) {
  var writer = Writer {}
  for piece in pieces { writer.add(piece) }
  for thread in 1..=3 {
    if writer.unfinished.has(thread) { writer.add(:second_half(thread)) }
  }

  expect fates_in(report_on(writer.trace))
    == writer.fates.filter(((_, fate)) => fate is not :nowhere).sorted_by(((line, _)) => line)
}

test "each line shows where it should, whatever is around it" (pieces: List<Piece>) {
  expect_each_line_in_its_place(pieces)
}

test "each call shows where it should, in each form and after each other kind of line" {
  sample = each(Sample.all)
  for aside in Aside.all {
    expect_each_line_in_its_place([
      :aside(aside),
      :whole(1, sample),
      :first_half(1, sample),
      :around_announcement(2, sample),
    ])
  }
}

test "a lock call with any one byte damaged is never passed over" {
  line = "7 10:00:00.1 {lock_all("3</a>", "F_SETLKW")}) = -1 EDEADLK (x) <0.000100>"
  stray = each("", " ", "(", ")", "<", ">", "\"", ",", "=", "?", "0", "x", "\{", "}")
  for at in 1..line.size {
    for damaged in [line[..at] + stray, line[..at] + stray + line[at + 1..]] {
      expect fates_in(report_on([damaged])) is [(1, _)]
    }
  }
}

test "no call that can change locks, descriptors, names or positions is taken to be harmless" {
  names = """
    chdir chroot clone clone3 close close_range copy_file_range creat dup dup2 dup3 execve execveat
    fchdir fcntl fcntl64 flock fork io_uring_enter link linkat lseek _llseek memfd_create mount
    move_mount open openat openat2 open_by_handle_at open_tree pidfd_getfd pivot_root preadv2
    pwritev2 read readv rename renameat renameat2 sendfile setns splice umount2 unlink unlinkat
    unshare vfork write writev
    """
  for name in names.words() {
    expect (name, report_on(["1 {name}(?) = -"]).not_understood) == (name, [1])
  }
}

test "a call that's cut short anywhere is listed, unless it still reads as the whole one does" {
  sample = each(Sample.all.filter(each => each.fate is :held | :paragraph | :failure))
  var writer = Writer {}
  writer.add(:whole(1, sample))
  line = writer.trace[0]
  next = "[pid 2] getpid() = 2"
  whole = report_on([line, next])
  for at in 1..line.size {
    printed = report_on([line[..at], next])
    expect (at, printed == whole or fates_in(printed) == [(1, :listed)]) == (at, true)
  }
}

test "a report is the same whatever the times look like, and however strace was run" (now: u32) {
  program = each("strace", "/usr/bin/strace", "/opt/strace-6.1/bin/strace", "./strace", "../strace")
  form = each("1#", "1#.250", "1#.250000000", "10:35:37", "10:35:37.250", "     0.000194")
  lines: List<Text> = [
    "%: Process 7 attached",
    `@open("/a", O_RDWR|O_CLOEXEC%: Process 8 attached`,
    ") = 3",
    "%: Process 8 detached",
    "%: Exit of unknown pid 9 ignored",
    "@{lock_all("3", "F_SETLK")}) = 0",
    `@execve("/bin/app", [], NULL) = 0`,
    "@{lock_all("4</b>", "F_SETLK")}) = 0",
  ]

  var dressed = List<Text>()
  for at, line in lines {
    time = form.replace("#", (Int(now) % 999_999_000 + at).zero_pad(9))
    dressed.push(line.replace("%", program).replace("@", "{time} "))
  }

  plain = report_on(lines.map(line => line.replace("%", "strace").replace("@", "")))
  expect fates_in(plain) == [(8, :held)]
  expect report_on(dressed) == plain
}
