// Compares the printed report on a plain kernel's trace with what that kernel did.
import random
import report/printed { Blame, NamedLock, Paragraph, Stretch, end_of_file, report_on }
import ./kernel {
  Action, Ask, Call, File, Hold, Kernel, Kind, Number, Opened, Options, Step, last_byte, not_yet,
}

fn stretch(first: Int, last: Int) -> Stretch {
  Stretch { first, last: if last == last_byte { end_of_file } else { last } }
}

// Returns the holds that a report means by these bytes of a lock, which must all have been granted.
fn Kernel.holds_named(self, lock: NamedLock, bytes: Stretch) -> List<Hold> {
  holds = @holds.filter(hold => {
    taken = @calls[hold.taken_by]
    bytes.first <= hold.byte <= bytes.last
      and (taken.first_line, taken.last_line) == (lock.asked_line, lock.taken_line)
      and (hold.pid, hold.kind.name) == (lock.pid, lock.mode)
  })

  expect holds is [first, ..]
    and holds.last() is some(last)
    and stretch(first.byte, last.byte) == bytes
  holds
}

// Returns the moment by which the trace has shown that the byte was lost. A grant in spite of a
// dead process's lock shows that its other locks on that file are gone too.
fn Kernel.known_lost(self, hold: Hold) -> Int {
  at = hold.lost_by else return not_yet
  if not @calls[at].ends_process() { return @calls[at].returned }

  lost = @holds.filter(other => other.lost_by == at and other.file == hold.file)
  grants = @holds
    .filter(next => next.from > hold.until and lost.any(other => not can_coexist(other, next)))
    .map(next => @calls[next.taken_by].returned)
  is_reported = @calls[at].action is :be_killed or not @options.is_quiet
  min(if is_reported { @calls[at].returned } else { @calls[at].reaped }, grants.min() else not_yet)
}

// Whether the trace leaves it open that the byte was held at some time during the call.
fn Kernel.may_overlap(self, hold: Hold, call: Call) -> Bool {
  @calls[hold.taken_by].began < call.returned and call.began < @known_lost(hold)
}

// Returns when the byte stopped being in the call's way. If its holder was killed, or swapped it
// for another lock in the way, that counts from when the trace shows it.
fn Kernel.in_way_until(self, hold: Hold, call: Call) -> Int {
  at = hold.lost_by else return hold.until
  is_swapped =
    @holds.any(next => next.taken_by == at and next.byte == hold.byte and next.is_in_way_of(call))
  if is_swapped or @calls[at].action is :be_killed { @known_lost(hold) } else { hold.until }
}

// Returns the bytes that the trace shows to have been held from before a call until this moment.
fn Kernel.steady_holds(self, call: Call, moment: Int) -> List<Hold> {
  @holds.filter(hold => @calls[hold.taken_by].returned < call.began and @is_kept(hold, moment))
}

// Whether no call can have taken the byte away by this moment, as far as the trace shows.
fn Kernel.is_kept(self, hold: Hold, moment: Int) -> Bool {
  loser = @calls[hold.lost_by else return true]
  moment < loser.began or @is_surely_blocked(loser, moment)
}

fn Kernel.is_surely_blocked(self, call: Call, moment: Int) -> Bool {
  moment < call.decided and @holds.any(hold => {
    hold.is_in_way_of(call)
      and @calls[hold.taken_by].returned <= moment < hold.until < call.decided
      and not @may_have_been_killed(hold, moment)
      and @is_kept(hold, moment)
  })
}

// Whether the holder ends by being killed, and has no call that returns after this moment.
fn Kernel.may_have_been_killed(self, hold: Hold, moment: Int) -> Bool {
  end = @calls.first_where(
    call => call.pid == hold.pid and call.ends_process() and call.began > hold.from
  ) else return false
  end.action is :be_killed and not @calls.any(other => {
    other.pid == hold.pid and other.result != :killed and moment < other.returned < end.began
  })
}

pub fn can_coexist(a: Hold, b: Hold) -> Bool {
  a.pid == b.pid or (a.file, a.byte) != (b.file, b.byte) or (a.kind is :read and b.kind is :read)
}

// Whether the trace leaves it open that a steady holder had been killed before the call returned.
// The report may only suppose so if no steady lock accounts for the call.
fn Kernel.may_be_dead(self, hold: Hold, call: Call, steady: [Hold]) -> Bool {
  kill = @calls[hold.lost_by else return false]
  kill.action is :be_killed
    and hold.pid != call.pid
    and not steady.any(other => other.is_in_way_of(call))
    and not @calls.any(other => {
      other.pid == hold.pid
        and other.result != :killed
        and call.returned < other.returned < kill.began
    })
}

// No lock is named that wasn't in the way, or with "perhaps", that the trace shows wasn't.
fn Kernel.check_blame(self, call: Call, ask: Ask, blame: Blame, steady: [Hold]) {
  expect @holds_named(blame.lock, blame.lock.bytes).filter(hold => hold.is_in_way_of(call))
    == @holds_named(blame.lock, blame.overlap)
  expect @holds_named(blame.lock, blame.lock.bytes).all(hold => @may_overlap(hold, call))

  // A wait that's surely still blocked holds nothing.
  expect @holds_named(blame.lock, blame.overlap)
    .all(hold => not @is_surely_blocked(@calls[hold.taken_by], call.returned))

  // A wait counts from its first line to its last, and any other request is decided at one moment.
  (from, to) = if ask.can_wait { (call.began, call.returned) } else { (call.decided, call.decided) }

  for hold in @holds_named(blame.lock, blame.overlap) {
    expect steady.all(other => can_coexist(hold, other) or @may_be_dead(other, call, steady))
    if blame.is_sure { expect hold.from < to and from < @in_way_until(hold, call) }
  }
}

// Whether the trace had already said all that it would of the holder's exit when the call began.
fn Kernel.had_exited(self, hold: Hold, call: Call) -> Bool {
  exit = @calls[hold.lost_by else return false]
  @options.is_quiet and exit.action is :exit and exit.began < call.began
}

// Whether the trace still had the holder waiting behind a process that had in fact been killed.
fn Kernel.seemed_to_wait(self, hold: Hold, call: Call) -> Bool {
  taken = @calls[hold.taken_by]
  call.returned < taken.returned and @holds.any(other => {
    other.lost_by is some(at)
      and @calls[at].action is :be_killed
      and other.is_in_way_of(taken)
      and other.until < hold.from
      and call.returned < @known_lost(other)
  })
}

fn Kernel.check_request(self, call: Call, found: Paragraph?) {
  (file, ask) = call.target() else panic("the call is a request")
  stood_in_way = @holds.filter(hold => {
    hold.is_in_way_of(call) and hold.from < call.decided and call.first_tried < hold.until
  })

  paragraph = found else {
    expect stood_in_way.all(hold => @had_exited(hold, call)) and call.result is some(:done(_))
    return
  }

  expect (paragraph.pid, paragraph.mode[..], paragraph.bytes, paragraph.file[..])
    == (call.pid, ask.kind.name, stretch(ask.first(), ask.last()), "/{file}")
  expect paragraph.ending == ending(call, paragraph.blames)

  steady = @steady_holds(call, call.returned)
  var named = List<Hold>(), named_for_sure = List<Hold>()
  for blame in paragraph.blames {
    @check_blame(call, ask, blame, steady)
    holds = @holds_named(blame.lock, blame.overlap)
    named.extend(holds)
    if blame.is_sure { named_for_sure.extend(holds) }
  }

  expect named.all(hold => named.count(other => other == hold) == 1)

  // Beside a sure holder, the report doesn't suppose that an exit was slow or a kill was early.
  unnamed = stood_in_way.filter(hold => not named.has(hold))
  expect unnamed == [] or not named_for_sure.is_empty()
  expect unnamed.all(hold => @had_exited(hold, call) or @seemed_to_wait(hold, call))

  sure = if ask.can_wait { steady + @steady_holds(call, call.began) } else { steady }
  expect sure.filter(hold => hold.is_in_way_of(call) and not named_for_sure.has(hold)) == []
}

fn ending(call: Call, blames: [Blame]) -> Text {
  line = call.last_line
  match call.result {
    some(:refused) => "refused"
    some(:interrupted) =>
      "waited until a signal interrupted it on line {line}, and was never granted"
    some(:killed) => "waited until it was killed on line {line}, and was never granted"
    some(:done(_)) => {
      expect call.action is :lock(Ask { can_wait: true, .. }) and not blames.is_empty()
      verb = if blames.any(blame => blame.is_sure) { "waited" } else { "may have waited" }
      "{verb}, and was granted on line {line}"
    }
    some(:bad_descriptor) => panic("the call is a request")
    none => "was still waiting when its trace ended on line {line}"
  }
}

// Of the calls that never return, only a wait can be followed.
fn is_listed(call: Call) -> Bool {
  is_wait = call.action is :lock(ask) and ask.can_wait and ask.kind is not :unlock
  call.action is :unknown or (call.result == :killed and not is_wait)
}

fn compare(options: Options, steps: [Step]) {
  truth = kernel.run(options, steps)
  printed = report_on(truth.trace)
  requests = truth.calls
    .filter(call => not is_listed(call))
    .filter(call => call.target() is some((_, ask)) and ask.kind is not :unlock)
  for call in requests {
    truth.check_request(call, printed.paragraphs.first_where(each => each.line == call.first_line))
  }

  lines = printed.paragraphs.map(paragraph => paragraph.line)
  expect lines == requests.map(call => call.first_line).filter(line => lines.has(line))

  var held = List<Hold>()
  for (file, lock) in printed.held {
    holds = truth.holds_named(lock, lock.bytes)
    expect holds.all(hold => file == "/{hold.file}")
    held.extend(holds)
  }

  expect held.sorted_by(hold => (hold.from, hold.byte))
    == truth.holds.filter(hold => hold.until == not_yet)

  failed = truth.calls.filter(call => call.action is :lock(_) and call.result == :bad_descriptor)
  expect printed.failures.map(((line, error)) => (line, error[..]))
    == failed.map(call => (call.first_line, "EBADF"))
  expect printed.not_understood == truth.calls.filter(is_listed).map(call => call.first_line)
  expect printed.missing_releases == []
}

// A step that's repeated often makes a whole call.
test "the report agrees with a plain kernel, however calls overlap" (
  options: Options,
  steps: List<(Step, u8)>,
) {
  compare(options, steps.flat_map(((step, repeats)) => List.filled(1 + Int(repeats) % 4, step)))
}

fn flip(edit rng: random.Rng) -> Bool { rng.below(2) == 0 }

// Most are lock calls, so that the others have locks to meet.
fn random_action(edit rng: random.Rng) -> Action {
  number: Number = 3 + rng.below(4)
  match rng.below(50) {
    0..=2 => :open(Opened {
      file: File.all[rng.below(2)],
      closes_on_exec: flip(edit rng),
      is_path_only: rng.below(4) == 0,
    })
    3 | 4 => :close
    5 => :close_range(number)
    6 | 7 => :duplicate(number, flip(edit rng))
    8 => :set_close_on_exec(flip(edit rng))
    9 => :exec
    10 => :unknown
    11 | 12 | 13 => :fork
    14 => :exit
    15 => :be_killed
    else => :lock(Ask {
      kind: Kind.all[rng.below(3)],
      one_end: rng.below(last_byte + 1),
      other_end: rng.below(last_byte + 1),
      can_wait: flip(edit rng),
    })
  }
}

pub fn random_steps(seed: u64, count: Size) -> List<Step> {
  var rng = random.new(seed)
  List.filled_by(count, _ => Step {
    actor: u8(rng.below(60)),
    action: random_action(edit rng),
    descriptor: u8(rng.below(60)),
    is_signaled: rng.below(4) == 0,
  })
}

// Processes that have write locks wait for read locks over them, and meet each other's.
fn steps_with_downgrades(seed: u64) -> List<Step> {
  var steps = random_steps(seed, 400)
  for edit step in steps {
    :lock(ask) = step.action else continue
    step.descriptor = 0
    step.is_signaled = step.is_signaled and step.actor < 10
    step.action = :lock(match ask.kind {
      :read => Ask { ..ask, can_wait: true }
      :write | :unlock => Ask { ..ask, other_end: ask.one_end, can_wait: false }
    })
  }

  steps
}

test "the report agrees with a plain kernel on runs that are full of downgrades" (
  options: Options,
  seed: u64,
) {
  compare(options, steps_with_downgrades(seed))
}

test "the report agrees with a plain kernel if two processes with one id exit unreaped" {
  compare(Options { shows_names: false, is_quiet: true }, steps_with_downgrades(25834351370208748))
}

test "the report agrees with a plain kernel on busy runs" (options: Options, seed: u64) {
  compare(options, random_steps(seed, 400))
}

// Each of these has a rare ending of a process, which once made this test fail.
test "the report agrees with a plain kernel on busy runs with rare endings" {
  options = Options { shows_names: false, is_quiet: each(false, true) }
  compare(
    options,
    random_steps(
      each(
        16,
        132,
        301,
        1369,
        1977,
        4689,
        5723,
        4248417440899488992,
        13862067352536028742,
        12995763383020103739,
        13970593643755442543,
      ),
      400,
    ),
  )
}

test "the report agrees with a plain kernel on long runs" {
  options = Options {
    shows_names: each(false, true),
    is_quiet: each(false, true),
    reaps: each(false, true),
  }

  compare(options, random_steps(each(1, 2, 3, 4, 5), 3000))
}
