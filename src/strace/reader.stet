// Reads a trace a line at a time, and joins the halves of calls that other lines came between.
pub module

import ./calls
import ./events { Action, Event, Problem, Trace, Unread }
import ./lines

// Stands for the thread of a trace that doesn't give ids.
pub const unnamed_thread = 0

data FirstHalf { text: Text, line: Int }

pub type Reader {
  events: List<Event> = [],
  unread: List<Unread> = [],
  line_number: Int = 0,
  unfinished: Map<Int, FirstHalf> = Map(),  // By thread.
  latest_calls: Map<Int, Int> = Map(),      // The line where each thread last started a call.
  // For each thread whose latest call was an exit, that event's index.
  exits: Map<Int, Int> = Map(),
}

pub fn Reader.new() -> Reader { Reader {} }

pub fn Reader.add_line(edit self, bytes: [u8]) {
  @line_number += 1
  text = bytes.utf8_lossy()
  line = lines.parse(text) else return @skip(@line_number, :not_a_trace_line)
  thread = line.thread else unnamed_thread
  match line.body {
    :call(call) | :detached(call) => {
      @start_call(thread)
      @add_call(thread, call, @line_number)
    }
    :unfinished(start) => {
      @start_call(thread)
      @unfinished[thread] = FirstHalf { text: start, line: @line_number }
    }
    :resumed(name, rest) => @resume(thread, name, rest)
    :ended => @end_thread(thread)
    :superseded(successor) => @hand_over(thread, successor)
    :remark => {}
  }
}

// The calls that are still unfinished last until the end of the trace.
pub fn Reader.finish(take self) -> Trace {
  for thread, half in replace(edit @unfinished, Map()) { @add_call(thread, half.text, half.line) }
  Trace { events: @events, unread: @unread, line_count: @line_number }
}

fn Reader.start_call(edit self, thread: Int) {
  @abandon_unfinished(thread)
  @latest_calls[thread] = @line_number
  _ = @exits.swap_remove(thread)
}

// strace hears of a thread's end late, so others may already have been granted its locks.
fn Reader.end_thread(edit self, thread: Int) {
  @kill_unfinished(thread)
  start_line = @latest_calls.swap_remove(thread) else @line_number

  // Until now, the exit call might have been the last that the trace says of the thread.
  if @exits.swap_remove(thread) is some(at) {
    edit exit = @events[at]
    if exit.action is :end_thread {
      exit.end_line = @line_number
      return
    }

    exit.action = :announce_exit
  }

  @events.push(Event { thread, start_line, end_line: @line_number, action: :end_thread })
}

// When another thread than the first runs an exec, it takes the first one's id in mid-call.
fn Reader.hand_over(edit self, first_thread: Int, successor: Int) {
  @kill_unfinished(first_thread)
  @start_call(first_thread)
  if @unfinished.swap_remove(successor) is some(exec) { @unfinished[first_thread] = exec }

  // The first thread may have exited by itself, and then its id comes back to life.
  line = @line_number
  action: Action = :start_thread(first_thread)
  @events.push(Event { thread: successor, start_line: line, end_line: line, action })
  @end_thread(successor)
}

fn Reader.resume(edit self, thread: Int, name: Str, rest: Str) {
  if @unfinished.get(thread) is some(half) and lines.call_name(half.text) != name {
    @abandon_unfinished(thread)
  }

  half = @unfinished.swap_remove(thread) else return @skip(@line_number, :missing_half)
  @add_call(thread, half.text + rest, half.line)
}

fn Reader.kill_unfinished(edit self, thread: Int) {
  half = @unfinished.swap_remove(thread) else return
  @add_call(thread, "{half.text}) = ?", half.line)
}

// A thread makes one call at a time, so if it has gone on to another, a line is lost.
fn Reader.abandon_unfinished(edit self, thread: Int) {
  if @unfinished.swap_remove(thread) is some(half) { @skip(half.line, :missing_half) }
}

// Adds a call that ends on the current line.
fn Reader.add_call(edit self, thread: Int, text: Str, start_line: Int) {
  decoded = calls.decode(text) catch problem { return @skip(start_line, problem) }
  action = decoded else return
  if action is :end_process | :end_thread { @exits[thread] = @events.size }
  @events.push(Event { thread, start_line, end_line: @line_number, action })
}

fn Reader.skip(edit self, line: Int, take problem: Problem) {
  @unread.push(Unread { line, problem })
}
