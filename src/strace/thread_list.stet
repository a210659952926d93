// Which threads belong together, as `ps -eLo pid,tid` prints it. A trace that begins by attaching
// doesn't say.
pub module

pub type ThreadList {
  pub readonly pids: Map<Int, Int> = Map(),  // The process of each thread, the first included.
  line_number: Int = 0,
}

pub table Mistake | message: LogLine {
  not_two_ids     | "expected a process's id and then a thread's id"
  second_process  | "a thread can't be in two processes"
}

pub data BadLine { number: Int, mistake: Mistake }

const blanks = ascii_set(" \t")

pub fn ThreadList.new() -> ThreadList { ThreadList {} }

pub fn ThreadList.add_line(edit self, line: [u8]) fails BadLine {
  @line_number += 1
  words = line.split_in(blanks).filter(word => not word.is_empty())
  is_heading = @line_number == 1 and not line.any(byte => byte.is_digit())
  if words.is_empty() or is_heading { return }

  [some(pid), some(thread)] = words.map(parse_id)
    else fail BadLine { number: @line_number, mistake: :not_two_ids }
  for id in [pid, thread] {
    if @pids.get_or_insert(id, pid) != pid {
      fail BadLine { number: @line_number, mistake: :second_process }
    }
  }
}

fn parse_id(word: [u8]) -> Int? {
  id = try word.parse_digits(10)
  if id > 0 { id } else { none }
}
