// Which child a call of wait4 or waitid shows to be dead.
import ./syntax

// Returns none for any other wait, even one that can't be read, since a wait changes no lock.
internal fn dead_child(text: Str) -> Int? {
  call = try syntax.parse_call(text)
  :value(_, returned) = call.result else return none
  (child, is_dead) = match (call.name, call.arguments[..]) {
    ("wait4", [_, status, options, ..]) => (returned, status_is_dead(status, options))
    ("waitid", [_, _, info, options, ..]) =>
      (try syntax.field(info, "si_pid"), info_is_dead(info, options))
    else => return none
  }

  pid = try syntax.parse_pid(child)
  if is_dead and pid > 0 { pid } else { none }
}

// If there's no status, strace prints NULL or an address.
fn status_is_dead(status: Str, options: Str) -> Bool {
  if not status.starts_with("[") { return asks_only_for_the_dead(options) }
  status.starts_with(`[{WIFEXITED(`) or status.starts_with(`[{WIFSIGNALED(`)
}

fn info_is_dead(info: Str, options: Str) -> Bool {
  code = syntax.field(info, "si_code") else return asks_only_for_the_dead(options)
  code is "CLD_EXITED" | "CLD_KILLED" | "CLD_DUMPED"
}

fn asks_only_for_the_dead(options: Str) -> Bool {
  options.split('|').all(option => {
    option is "0" | "WEXITED" | "WNOHANG" | "WNOWAIT" | "__WALL" | "__WCLONE" | "__WNOTHREAD"
  })
}
