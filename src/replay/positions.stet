// Where in its file each open file is, for the lock calls that count from there.
//
// A move takes effect at some moment between its two lines. Here it's made on the last, and the
// calls that are under way are kept beside the positions.
import strace/events { Event, Movement }
import ./directory { FileId }

// Descriptors that come from a dup or a fork share one.
internal type PositionId = Size

// The offset and the flag are none if the trace doesn't give them.
data Position {
  offset: Int? = none,
  appends: Bool? = none,
  inherited_for: FileId? = none,  // The file, if the trace doesn't have the open.
}

// Positions that may really be one.
type Sharing = opened(PositionId) | inherited(FileId)

data Move { movement: Movement, end_line: Int }

// A lock call that may read its offset at any moment until it returns.
data Reading { offset: Int, start_line: Int, end_line: Int }

// The latest calls that other lines came in the middle of. They may have returned since.
data Activity {
  moves: List<Move> = [],
  readings: List<Reading> = [],
  racing_until: Int = 0,  // The last line of the moves whose order matters, and isn't known.
}

// The lines of the lock calls that a move began in the middle of.
internal type DisturbedCalls = Set<Int>

// A file's inherited positions may really be one, so only the latest to change is known.
internal type Positions {
  all: List<Position> = [],
  latest_inherited: Map<FileId, PositionId> = Map(),
  activity: Map<Sharing, Activity> = Map(),
  given: DisturbedCalls,
  internal readonly found: DisturbedCalls = Set(),
}

internal fn Positions.new(take given: DisturbedCalls) -> Positions { Positions { given } }

internal fn Positions.add_opened(edit self, appends: Bool) -> PositionId {
  @add(Position { offset: 0, appends })
}

internal fn Positions.add_inherited(edit self, file: FileId) -> PositionId {
  @add(Position { inherited_for: file })
}

fn Positions.add(edit self, position: Position) -> PositionId {
  @all.push(position)
  @all.size - 1
}

fn Positions.sharing(self, id: PositionId) -> Sharing {
  if @all[id].inherited_for is some(file) { :inherited(file) } else { :opened(id) }
}

// Returns the offset that a lock call counts from, as it begins, or none if that's in doubt.
internal fn Positions.origin(edit self, id: PositionId, call: Event, can_wait: Bool) -> Int? {
  offset = try @all[id].offset
  is_moving = @activity.get(@sharing(id)) is some(activity) and activity.moves.any(move => {
    move.end_line > call.start_line and may_move_from(offset, move.movement)
  })

  if is_moving or @given.has(call.start_line) { return none }
  if not can_wait and call.end_line > call.start_line {
    edit readings = @activity.get_or_insert(@sharing(id), Activity {}).readings
    readings.retain(reading => reading.end_line > call.start_line)
    readings.push(Reading { offset, start_line: call.start_line, end_line: call.end_line })
  }

  offset
}

internal fn Positions.begin_move(edit self, id: PositionId, movement: Movement, call: Event) {
  if movement is :read(0) | :write(0) | :set_append(_) { return }
  sharing = @sharing(id)
  if call.end_line == call.start_line and not @activity.has(sharing) { return }

  edit activity = @activity.get_or_insert(sharing, Activity {})
  activity.readings.retain(reading => reading.end_line > call.start_line)
  for reading in activity.readings {
    if may_move_from(reading.offset, movement) { _ = @found.add(reading.start_line) }
  }

  activity.moves.retain(other => other.end_line > call.start_line)
  for other in activity.moves {
    if order_matters(movement, other.movement) {
      activity.racing_until = max(activity.racing_until, max(call.end_line, other.end_line))
    }
  }

  activity.moves.push(Move { movement, end_line: call.end_line })
}

fn may_move_from(offset: Int, movement: Movement) -> Bool { movement != :seek(offset) }

fn order_matters(one: Movement, other: Movement) -> Bool {
  one != other and (one is :seek(_) or other is :seek(_))
}

internal fn Positions.finish_move(edit self, id: PositionId, movement: Movement, line: Int) {
  is_racing = @activity.get(@sharing(id)) is some(activity) and line <= activity.racing_until
  if @all[id].inherited_for is some(file) {
    if @latest_inherited.get(file) is some(other) and other != id {
      @all[other] = Position { inherited_for: file }
    }

    @latest_inherited[file] = id
  }

  edit position = @all[id]
  match movement {
    :seek(offset) => position.offset = offset
    :read(count) => position.offset = position.after(count)

    // An append goes to the file's end, wherever that is.
    :write(count) => position.offset = if position.appends == false {
      position.after(count)
    } else {
      none
    }
    :set_append(appends) => position.appends = appends
    :unknown => position.offset = none
  }

  if is_racing { position.offset = none }
}

fn Position.after(self, count: Int) -> Int? { (try @offset).checked_add(count) }
