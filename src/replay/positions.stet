// Where in its file each open file is, for the lock calls that count from there.
import strace/events { Movement }
import ./directory { FileId }

// Descriptors that come from a dup or a fork share one.
internal type PositionId = Size

// The offset and the flag are none if the trace doesn't give them.
data Position {
  offset: Int? = none,
  appends: Bool? = none,
  inherited_for: FileId? = none,  // The file, if the trace doesn't have the open.
}

// A file's inherited positions may really be one, so only the latest to change is known.
internal type Positions {
  all: List<Position> = [],
  latest_inherited: Map<FileId, PositionId> = Map(),
}

internal fn Positions.new() -> Positions { Positions {} }

internal fn Positions.add_opened(edit self, appends: Bool) -> PositionId {
  @add(Position { offset: 0, appends })
}

internal fn Positions.add_inherited(edit self, file: FileId) -> PositionId {
  @add(Position { inherited_for: file })
}

fn Positions.add(edit self, position: Position) -> PositionId {
  @all.push(position)
  @all.size - 1
}

internal fn Positions.offset(self, id: PositionId) -> Int? { @all[id].offset }

internal fn Positions.move(edit self, id: PositionId, movement: Movement) {
  if @all[id].inherited_for is some(file) {
    if @latest_inherited.get(file) is some(other) and other != id {
      @all[other] = Position { inherited_for: file }
    }

    @latest_inherited[file] = id
  }

  edit position = @all[id]
  match movement {
    :seek(offset) => position.offset = offset
    :read(count) => position.offset = position.after(count)

    // An append goes to the file's end, wherever that is.
    :write(count) => position.offset = if position.appends == false {
      position.after(count)
    } else {
      none
    }
    :set_append(appends) => position.appends = appends
    :unknown => position.offset = none
  }
}

fn Position.after(self, count: Int) -> Int? { (try @offset).checked_add(count) }
