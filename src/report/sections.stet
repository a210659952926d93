// The titled sections that come after the paragraphs, or after the summary.
import printf
import replay/findings { Contradiction, Findings, Listing, Reason }
import strace/events { Problem }
import ./phrases { bytes, describe_lock, process }

// Every line of the full or the brief report goes through here, so that claims can speak of it.
internal fn say<E>(line: Str, print: fn(Str) fails E) { print(line) }

internal fn write_section<E>(title: Str, lines: [Text], print: fn(Str) fails E) {
  if lines.is_empty() { return }
  say("", print)
  say("{title}:", print)
  for line in lines { say("  {line}", print) }
}

// These sections end every kind of report.
internal fn write_problems<E>(found: Findings, print: fn(Str) fails E) fails E {
  failures = found.failures.map(failure => "line {failure.line}: {failure.error}")
  write_section("Lock calls that failed, but not because of another lock", failures, print)
  write_section(
    "Releases missing from the trace",
    found.contradictions.map(describe_contradiction),
    print,
  )
  write_section("Not understood", describe_listings(found.listings), print)
}

fn describe_contradiction(found: Contradiction) -> Text {
  lock = found.conflict.lock
  "line {found.request.end_line}: {process(found.request.pid)} was granted "
    + "{bytes(found.conflict.overlap)} of {found.file}, "
    + "though {process(lock.request.pid)} had {describe_lock(lock)}"
}

// Returns one line for each reason, with the numbers of all the lines that it applies to.
fn describe_listings(listings: [Listing]) -> List<Text> {
  var lines_by_reason = Map<Text, List<Text>>()
  for listing in listings {
    lines_by_reason.get_or_insert(describe_reason(listing.reason), []).push("{listing.line}")
  }

  lines_by_reason.map((reason, lines) => {
    noun = if lines.size == 1 { "line" } else { "lines" }
    "{printf.replace_control_chars(reason)}: {noun} {lines.join(", ")}"
  })
}

fn describe_reason(reason: Reason) -> Text {
  match reason {
    :unread(problem) => describe_problem(problem)
    :unknown_descriptor => "a lock call on a descriptor that the trace never opens (record with -y)"
    :uncertain_exec => "an exec that may have closed a locked file, which the trace never opens"
    :unknown_folder => "a name in a folder that the trace never opens (record with -y)"
    :changed_name => "a locked file whose name changed outside the trace, so its locks are dropped"
    :uncertain_file => "a call on a descriptor that may be any of several files that had one name"
    :guessed_link => "a name that may be a symbolic link to a locked file"
    :namesake => "a name that may lead to a locked file"
    :racing_names => "a change of a name that another call is changing, so either may be first"
    :racing_threads =>
      "a call that overlaps another thread's on the same bytes, so either may be first"
    :unknown_position => "a lock call that counts from a position that the trace doesn't give"
    :impossible_range => "a lock call on bytes that no file has"
  }
}

fn describe_problem(problem: Problem) -> Text {
  match problem {
    :not_a_trace_line => "text that isn't strace's"
    :unknown_call(name) => "{name}, an unknown call"
    :unreadable_arguments(name) => "{name}, in a form that can't be read"
    :no_result(name) => "{name}, with no result"
    :unknown_thread => "a line with no pid, among several processes (record with -o)"
    :missing_half => "half of a call, without the other half"
    :unknown_command(name) => "fcntl, with the unknown command {name}"
    :other_kind_of_lock(name) => "{name}, whose locks belong to an open file and not to a process"
    :counts_from_end => "a lock call that counts from the file's end, which the trace doesn't give"
    :odd_sharing(name) => "{name}, changing who shares descriptors in an unusual way"
  }
}
