// The tests in this folder run the real main on a simulated machine, and check all that it prints.
import server/scenarios { CommandResult, run_command }
import /src/main

pub fn expect_report(
  trace: [Text],
  report: Str,
  exit_code: u8 = 0,
  threads: Str = "",
  options: Str = "",
) {
  input = trace.join("\n")
  arguments = if threads.is_empty() { "{options}" } else { "--threads threads {options}" }
  scenarios.run(main.main, autostart: false, files: [("threads", threads)], () => {
    expect run_command(arguments, input: input) == CommandResult { exit_code, stdout: "{report}\n" }
  })
}
