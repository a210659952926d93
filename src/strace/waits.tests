import ./calls

fn info(code: Str, pid: Str = "7") -> Text {
  "\{si_signo=SIGCHLD, si_code={code}, si_pid={pid}, si_uid=0, si_utime=3 /* 0.03 s */}"
}

test "a child that has exited or been killed is dead, whatever the call asked for" {
  options = each("0", "WNOHANG", "WSTOPPED|WCONTINUED", "WEXITED|WNOWAIT")
  pid = each("7", "7<app>", "2 /* 7 in strace's PID NS */")
  for status in [
    "WIFEXITED(s) && WEXITSTATUS(s) == 1",
    "WIFSIGNALED(s) && WTERMSIG(s) == SIGSEGV && WCOREDUMP(s)",
  ] {
    expect calls.decode("wait4(-1, [\{{status}}], {options}, NULL) = {pid} <0.1>") == :reap(7)
  }

  for code in ["CLD_EXITED", "CLD_KILLED", "CLD_DUMPED"] {
    expect calls.decode("waitid(P_ALL, 0, {info(code, pid)}, {options}, NULL) = 0") == :reap(7)
  }
}

test "a pid with no status counts, unless the call also asked for living children" {
  (options, child) = each(
    ("0", some(7)),
    ("WNOHANG|__WALL", some(7)),
    ("WSTOPPED", none),
    ("WUNTRACED", none),
    ("WNOHANG|WCONTINUED", none),
    ("0x2", none),
  )
  expect dead_child("wait4(-1, {each("NULL", "0x7ffd10")}, {options}, NULL) = 7") == child
  expect dead_child("waitid(P_ALL, 0, \{si_pid=7}, {options}, NULL) = 0") == child
}

test "a wait that shows no dead child changes nothing, and isn't listed" {
  text: Text = each(
    `wait4(-1, [{WIFSTOPPED(s) && WSTOPSIG(s) == SIGSTOP}], 0, NULL) = 7`,
    `wait4(-1, [{WIFSTOPPED(s) && WSTOPSIG(s) == SIGTRAP} | PTRACE_EVENT_EXIT << 16], 0, NULL) = 7`,
    `wait4(-1, [{WIFCONTINUED(s)}], WCONTINUED, NULL) = 7`,
    "wait4(7, NULL, WNOHANG, NULL) = 0",
    "wait4(7, NULL, 0, NULL) = -1 ECHILD (No child processes)",
    "wait4(7, 0x7ffd10, 0, NULL) = ? ERESTARTSYS (To be restarted if SA_RESTART is set)",
    "wait4(7,  <unfinished ...>) = ?",
    "wait4(7,",
    "waitid(P_PID, 7, {info("CLD_STOPPED")}, WEXITED|WSTOPPED, NULL) = 0",
    "waitid(P_PID, 7, {info("CLD_TRAPPED")}, WEXITED, NULL) = 0",
    "waitid(P_PID, 7, {info("CLD_CONTINUED")}, WCONTINUED, NULL) = 0",
    "waitid(P_PID, 7, \{}, WNOHANG|WEXITED, NULL) = 0",
    "waitid(P_PID, 7, NULL, WEXITED, NULL) = 0",
    "waitpid(7, NULL, 0) = 7",
  )
  expect calls.decode(text) is none
}
