// A process holds its locks for just as long as it lives, whatever its threads do.
import report/printed { report_on }
import strace/traces { fcntl }

type Recording =
  | full
  | on_stderr          // The first lines have no id.
  | quiet              // With -qq, only a kill has a line of its own.
  | first_thread_only  // Without -f.
  | other_ids          // In a container, a clone returns an id that no line has.

type Step = start_thread | exit_thread | exec | exit_process | be_killed

// Its pid is 1, which is also its first thread's id.
data Process {
  recording: Recording,
  threads: List<Int> = [1],
  last_id: Int = 1,
  trace: List<Text> = [],
}

fn Process.write(edit self, thread: Int, text: Str) {
  if @recording is :on_stderr and @last_id == 1 { return @trace.push(text) }
  if thread == 1 or @recording is not :first_thread_only { @trace.push("{thread} {text}") }
}

fn Process.report_exit(edit self, thread: Int) {
  if @recording is not :quiet { @write(thread, "+++ exited with 0 +++") }
}

// strace hears of the first thread's end only after that of all the others.
fn Process.take_step(edit self, thread: Int, step: Step) {
  later_threads = @threads.filter(each => each != 1)
  match step {
    :start_thread => {
      id = @last_id + if @recording is :other_ids { 1000 } else { 1 }
      @write(thread, "clone(flags=CLONE_FILES|CLONE_THREAD) = {id}")
      @last_id += 1
      @write(@last_id, "gettid() = {id}")
      @write(thread, "getpid() = 1")
      @threads.push(@last_id)
    }
    :exit_thread => {
      @write(thread, "exit(0) = ?")
      @threads.retain(each => each != thread)
      if thread != 1 { @report_exit(thread) }
      if @threads.is_empty() { @report_exit(1) }
    }
    :exec => if thread == 1 {
      @write(1, `execve("/bin/app", [], NULL <unfinished ...>`)
      for other in later_threads { @report_exit(other) }
      @write(1, "<... execve resumed>) = 0")
      @threads = [1]
    } else if @recording is :full | :on_stderr | :quiet {
      for other in later_threads.filter(each => each != thread) { @report_exit(other) }
      @write(thread, `execve("/bin/app", [], NULL <pid changed to 1 ...>`)
      @write(1, "+++ superseded by execve in pid {thread} +++")
      @write(1, "<... execve resumed>) = 0")
      @threads = [1]
    }
    :exit_process => {
      @write(thread, "exit_group(0) = ?")
      for each in later_threads + [1] { @report_exit(each) }
      @threads.clear()
    }
    :be_killed => {
      for each in later_threads + [1] { @write(each, "+++ killed by SIGKILL +++") }
      @threads.clear()
    }
  }
}

test "a lock is held until its process ends, and no longer" (
  recording: Recording,
  steps: List<(u8, Step)>,
) {
  var process = Process { recording }
  process.write(1, `open("/a", O_RDWR) = 3</a>`)
  process.write(1, "{fcntl("3</a>", "F_SETLK", "F_WRLCK", 0, 0)}) = 0")
  for (actor, step) in steps {
    process.take_step(process.threads[Int(actor) % process.threads.size], step)
    printed = report_on(process.trace)
    expect printed.not_understood == []
    expect printed.held.is_empty() == process.threads.is_empty()
    if process.threads.is_empty() { break }
  }
}
