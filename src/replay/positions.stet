// Where in its file each open file is, for the lock calls that count from there.
import strace/events { Movement }

// Descriptors that come from a dup or a fork share one.
internal type PositionId = Size

// Either is none if the trace doesn't give it.
data Position { offset: Int?, appends: Bool? }

internal type Positions { all: List<Position> = [] }

internal fn Positions.new() -> Positions { Positions {} }

internal fn Positions.add(edit self, offset: Int?, appends: Bool?) -> PositionId {
  @all.push(Position { offset, appends })
  @all.size - 1
}

internal fn Positions.offset(self, id: PositionId) -> Int? { @all[id].offset }

internal fn Positions.move(edit self, id: PositionId, movement: Movement) {
  edit position = @all[id]
  match movement {
    :seek(offset) => position.offset = offset
    :read(count) => position.offset = position.after(count)

    // An append goes to the file's end, wherever that is.
    :write(count) => position.offset = if position.appends == false {
      position.after(count)
    } else {
      none
    }
    :set_append(appends) => position.appends = appends
    :unknown => position.offset = none
  }
}

fn Position.after(self, count: Int) -> Int? { (try @offset).checked_add(count) }
