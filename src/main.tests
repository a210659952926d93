// The command line, and input that's wrong or damaged. The reports themselves are in src/command.
import report/printed
import server/scenarios { CommandResult, run_command }
import strace/traces { fcntl, read_raw_trace }

test "the command reads a file or standard input, names a missing file, and has --help"
    with scenarios {
  scenarios.run(main, autostart: false, files: [("empty", "")], () => {
    nothing = CommandResult { stdout: "Found no lock request that was refused or had to wait.\n" }
    expect run_command("empty") == nothing
    expect run_command("-", input: "") == nothing
    expect run_command("x")
      == CommandResult { exit_code: 2, stderr: "whylock: \"x\": no such file or folder\n" }
    expect run_command("--help").stdout.contains("usage")
  })
}

test "--top takes any positive whole number, and nothing else" with scenarios {
  input = "100 {fcntl("3</db>", "F_SETLK", "F_WRLCK", 0, 0)}) = 0"
  scenarios.run(main, autostart: false, () => {
    for top in ["1", "007", "99999999999999999999999"] {
      expect run_command("--top {top}", input: input).stdout.ends_with("locks named: 0\n")
    }

    for top in ["0", "00", "-1", "1.5", "1e3", "0x10", "two", ""] {
      result = run_command("--top {top}", input: input)
      expect result.exit_code == 2 and result.stdout.is_empty() and result.stderr.contains("--top")
    }
  })
}

test "a list of threads that's wrong or missing gives no report" with scenarios {
  files: List<(Str, [u8])> = [("twice", "PID TID\n100 101\n200 101\nx\n"), ("odd", "100 101 102")]
  (name, message) = each(
    ("twice", "--threads: line 3: a thread can't be in two processes"),
    ("odd", "--threads: line 1: expected a process's id and then a thread's id"),
    ("x", `"x": no such file or folder`),
  )
  scenarios.run(main, autostart: false, files: files, () => {
    expect run_command(
      "--threads {name}",
      input: "101 {fcntl("3</db>", "F_SETLK", "F_WRLCK", 0, 10)}) = 0",
    ) == CommandResult { exit_code: 2, stderr: "whylock: {message}\n" }
  })
}

const example: [u8] = embed "../example.trace"

type Damage = change(u8) | remove_byte | cut_off | remove_line | repeat_line

fn damaged(damages: [(u16, Damage)]) -> List<u8> {
  var trace = copy example
  for (position, damage) in damages {
    if trace.is_empty() { break }
    at = Int(position) % trace.size
    line_start = if trace[..at].find_last('\n') is some(newline) { newline + 1 } else { 0 }
    line_end = min(at + trace[at..].find_or_end('\n') + 1, trace.size)
    match damage {
      :change(byte) => trace[at] = byte
      :remove_byte => _ = trace.remove(at)
      :cut_off => trace.truncate(at)
      :remove_line => trace.remove_range(line_start, line_end)
      :repeat_line => trace = concat([trace, "\n", trace[line_start..line_end]])
    }
  }

  trace
}

test "a damaged trace gets a report that's safe to print" (damages: List<(u16, Damage)>) {
  trace = read_raw_trace(damaged(damages).split('\n').list())
  report.write(replay.run(trace), is_brief: each(false, true), line => {
    expect not line.chars.any(char => char.is_unsafe_to_print())
  })
}

test "a damaged trace gets a summary that's safe to print" (damages: List<(u16, Damage)>) {
  lines = printed.summary_of(damaged(damages).split('\n').map(line => line.utf8_lossy()))
  expect not lines.any(line => line.chars.any(char => char.is_unsafe_to_print()))
}
