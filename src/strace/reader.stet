// Reads a trace a line at a time, and joins the halves of calls that other lines came between.
pub module

import ./calls
import ./events { Action, Event, Problem, Trace, Unread }
import ./lines { Line }
import ./lock_calls
import ./roster { Roster, unnamed }
import ./running { Running }
import ./sightings { Sightings }
import ./thread_list { ThreadList }
import ./timeline { Timeline }

// Stands for the thread of a trace that doesn't give ids.
pub const unnamed_thread = unnamed

data FirstHalf { text: Text, line: Int }

pub type Reader {
  events: List<Event> = [],
  unread: List<Unread> = [],
  sightings: Sightings = Sightings(),
  threads: Set<Int> = Set(),
  line_number: Int = 0,
  roster: Roster = Roster(),
  running: Running,
  timeline: Timeline?,
  has_announcements: Bool = false,
  broken_line: FirstHalf? = none,  // What came before an announcement, on the previous line.
  unfinished: Map<Int, FirstHalf> = Map(),  // By thread.
  cut_waiter: Int? = none,  // The thread of the previous line, if that's a wait with no end.
  alive_until: Map<Int, Int> = Map(),  // The last line that shows each thread alive.
  // For each thread whose latest call was an exit, that event's index.
  exits: Map<Int, Int> = Map(),
  passed_over: ProofOnly<List<Passed>> = proof_only([]),
}
  // Text is only passed over if it's a harmless call, or is strace's and starts no call.
  claim every passed in @passed_over { needs_no_word(passed.text) }

data Passed { text: Text, line: Int }

spec fn needs_no_word(text: Str) -> Bool {
  calls.is_harmless(text)
    or text.is_blank()
    or lines.parse(text)?.body is some(:remark | :resumed(_, _) | :ended | :superseded(_))
}

// Whether what starts on this line has led to an event, is listed, was passed over, or is still
// waiting for its other half.
spec fn Reader.accounts_for(self, line: Int) -> Bool {
  @is_done_with(line)
    or (any _, half in @unfinished { half.line == line })
    or (@broken_line is some(start) and start.line == line)
}

spec fn Reader.is_done_with(self, line: Int) -> Bool {
  has_line(@events, @unread, line) or any passed in @passed_over { passed.line == line }
}

spec fn has_line(events: [Event], unread: [Unread], line: Int) -> Bool {
  (any event in events { event.start_line == line }) or any each in unread { each.line == line }
}

spec fn Reader.keeps(self, earlier: Reader) -> Bool {
  @line_number == earlier.line_number and @broken_line == earlier.broken_line and every line: Int {
    if earlier.accounts_for(line) { @accounts_for(line) }
  }
}

pub fn Reader.new(list: ThreadList = ThreadList(), keeps_times: Bool = false) -> Reader {
  Reader { running: Running(list), timeline: if keeps_times { Timeline() } else { none } }
}

pub fn Reader.add_line(edit self, bytes: [u8]) {
  // The line is accounted for, unless it only completes the one before, and no earlier one is lost.
  claim @line_number == old @line_number + 1
  claim @accounts_for(@line_number) or old @broken_line is not none
  claim every line: Int {
    if (old self).accounts_for(line) { @accounts_for(line) }
  }

  @line_number += 1
  var text = bytes.utf8_lossy(), start_line = @line_number
  if @broken_line.take() is some(start) {
    text = start.text + text
    start_line = start.line
  }

  announcement = lines.find_announcement(text) else return @add_whole_line(text, start_line)
  @has_announcements = true
  if lines.parse(announcement.before)?.body is some(:call(_) | :unfinished(_)) {
    // The line began before the new thread was followed, so it isn't that thread's.
    @broken_line = FirstHalf { text: announcement.before, line: start_line }
    if announcement.is_attached { @roster.expect_child(announcement.thread) }
  } else {
    if announcement.before.is_blank() {
      @pass_over(announcement.before, start_line)
    } else {
      @skip(start_line, :not_a_trace_line)
    }

    if announcement.is_attached { @roster.follow(announcement.thread) }
    @note_attached(text)
  }
}

// The calls that are still unfinished last until the end of the trace.
pub fn Reader.finish(take self) -> Trace {
  spec earlier = self
  if @broken_line.take() is some(start) { @add_whole_line(start.text, start.line) }
  halves = replace(edit @unfinished, Map()).entry_list()
  for at, half in halves {
    invariant every line: Int {
      if earlier.accounts_for(line) {
        @is_done_with(line) or any later in halves[at..] { later.value.line == line }
      }
    }

    @add_call(half.key, half.value.text, half.value.line)
  }

  if @roster.id_of_unnamed is some(id) {
    for edit event in @events { event.rename_thread(unnamed_thread, id) }
    @sightings.rename_thread(unnamed_thread, id)
    _ = @threads.add(id)
  }

  // No line is left waiting: each is in the trace, or was passed over.
  prove every line: Int {
    if earlier.accounts_for(line) { @is_done_with(line) }
  }

  Trace {
    events: @events,
    sightings: @sightings.into_list(),
    unread: @unread,
    threads: @threads,
    running: @running.pids(),
    timeline: @timeline,
  }
}

fn Reader.add_whole_line(edit self, text: Str, start_line: Int) {
  claim @keeps(old self) and @accounts_for(start_line)

  // Only the last line can stop in mid-wait. Any other was broken, and its result is lost.
  if @cut_waiter.take() is some(waiter) { @abandon_unfinished(waiter) }

  line = lines.parse(text) else return @skip(start_line, :not_a_trace_line)
  if edit @timeline is some(times) { times.add(text, line.body, start_line, @line_number) }
  if line.body is :remark | :resumed(_, _) | :ended | :superseded(_) {
    @pass_over(text, start_line)
  }

  if line.body is :remark { return @note_attached(text) }

  thread = @thread_of(line) else return @skip(start_line, :unknown_thread)
  @roster.follow(thread)
  _ = @threads.add(thread)
  @mention(thread)
  if line.body is :call(call) | :unfinished(call) | :detached(call) {
    @sightings.add(thread, call, start_line)
  }

  match line.body {
    :call(call) if lock_calls.is_cut_wait(call) => {
      @start_call(thread)
      @unfinished[thread] = FirstHalf { text: call, line: start_line }
      @cut_waiter = thread
    }
    :call(call) | :detached(call) => {
      @start_call(thread)
      @add_call(thread, call, start_line)
    }
    :unfinished(start) => {
      @start_call(thread)
      @unfinished[thread] = FirstHalf { text: start, line: start_line }
    }
    :resumed(name, rest) => @resume(thread, name, rest)
    :ended => @end_thread(thread)
    :superseded(successor) => @hand_over(thread, successor)
    :remark => {}
  }
}

fn Reader.thread_of(edit self, line: Line) -> Int? {
  id = line.thread else return @roster.only_thread(is_ending: line.body is :ended)
  if @roster.could_be_unnamed(id) and (line.body is :resumed(_, _) or not @is_child_unannounced()) {
    @roster.name_unnamed(id)
    _ = @running.mention(id, line: 0)
  }

  @roster.thread_with_id(id)
}

// With -q, nothing announces a child, and its lines can come before the fork that returns its id.
fn Reader.is_child_unannounced(self) -> Bool {
  not @has_announcements and @unfinished.any((_, half) => {
    lines.call_name(half.text) is some("fork" | "vfork" | "clone" | "clone3")
  })
}

// It's as if a listed process had started its other threads just before the trace's first line.
fn Reader.mention(edit self, id: Int) {
  later_threads = @running.mention(id, @line_number) else return
  @alive_until[id] = 0
  @roster.follow(id)
  for thread in later_threads { @roster.add_later_thread(thread) }
}

// If the trace leaves out some calls, this may be all that it says of a process's first thread.
fn Reader.note_attached(edit self, text: Str) {
  if lines.attached_process(text) is some(pid) and @running.is_process(pid) { @mention(pid) }
}

fn Reader.start_call(edit self, thread: Int) {
  claim @keeps(old self) and not @unfinished.has(thread)

  @abandon_unfinished(thread)
  @alive_until[thread] = @line_number
  _ = @exits.swap_remove(thread)
}

// strace hears of a thread's end late, so others may already have been granted its locks.
fn Reader.end_thread(edit self, thread: Int) {
  claim @keeps(old self)

  @kill_unfinished(thread)
  @roster.drop(thread)
  @sightings.note(thread, :end_thread)
  start_line = @alive_until.swap_remove(thread) else @line_number

  // Until now, the exit call might have been the last that the trace says of the thread.
  if @exits.swap_remove(thread) is some(at) {
    edit exit = @events[at]
    if exit.action is :exit_thread {
      exit.action = :reported_exit
      exit.end_line = @line_number
      return
    }

    exit.action = :announce_exit
  }

  @events.push(Event { thread, start_line, end_line: @line_number, action: :end_thread })
}

// When another thread than the first runs an exec, it takes the first one's id in mid-call.
fn Reader.hand_over(edit self, first_thread: Int, successor: Int) {
  claim @keeps(old self)

  @mention(successor)
  @kill_unfinished(first_thread)
  @start_call(first_thread)
  if @unfinished.swap_remove(successor) is some(exec) { @unfinished[first_thread] = exec }

  // The first thread may have exited by itself, and then its id comes back to life.
  line = @line_number
  action: Action = :start_thread(first_thread)
  @events.push(Event { thread: successor, start_line: line, end_line: line, action })
  @end_thread(successor)
}

fn Reader.resume(edit self, thread: Int, name: Str, rest: Str) {
  claim @keeps(old self)

  if @unfinished.get(thread) is some(half) and lines.call_name(half.text) != name {
    @abandon_unfinished(thread)
  }

  half = @unfinished.swap_remove(thread) else return @skip(@line_number, :missing_half)
  was_killed = rest.contains("= ?") and not rest.contains("= ? E")
  if not was_killed { @alive_until[thread] = @line_number }
  @add_call(thread, half.text + rest, half.line)
}

fn Reader.kill_unfinished(edit self, thread: Int) {
  claim @keeps(old self)

  half = @unfinished.swap_remove(thread) else return
  @add_call(thread, "{half.text}) = ?", half.line)
}

// A thread makes one call at a time, so if it has gone on to another, a line is lost.
fn Reader.abandon_unfinished(edit self, thread: Int) {
  if @unfinished.swap_remove(thread) is some(half) { @skip(half.line, :missing_half) }
}

// Adds a call that ends on the current line.
fn Reader.add_call(edit self, thread: Int, text: Str, start_line: Int) {
  claim @keeps(old self) and identical(@unfinished, old @unfinished)
  claim @is_done_with(start_line) and every line: Int {
    if (old self).is_done_with(line) { @is_done_with(line) }
  }

  decoded = calls.decode(text) catch problem { return @skip(start_line, problem) }
  action = decoded else return @pass_over(text, start_line)
  @sightings.note(thread, action)
  if action is :fork(child) | :start_thread(child) {
    @forget_earlier_exit(child, start_line)
    @running.note_start(child, start_line)
  }

  if action is :fork(child) { @roster.expect_child(child) }
  if action is :start_thread(child) { @roster.add_later_thread(child) }
  if action is :end_process | :exit_thread {
    @exits[thread] = @events.size
    @roster.begin_exit(thread)
  }

  @events.push(Event { thread, start_line, end_line: @line_number, action })
}

// With -qq no line follows an exit, so the end of the id's next owner could be taken for that line.
fn Reader.forget_earlier_exit(edit self, thread: Int, line: Int) {
  if @exits.get(thread) is some(at) and @events[at].end_line < line {
    _ = @exits.swap_remove(thread)
    _ = @alive_until.swap_remove(thread)
  }
}

fn Reader.pass_over(edit self, text: Str, line: Int) {
  proved require needs_no_word(text)

  @passed_over = proof_only(@passed_over + [Passed { text, line }])
}

fn Reader.skip(edit self, line: Int, take problem: Problem) {
  @unread.push(Unread { line, problem })
}
