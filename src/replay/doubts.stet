// An open that overlaps an unlink or a rename may have got any of several files. It's given an id
// of its own, which stands for one of those. With -y, later lines often show which.
import ./directory { FileId }

// The file that each such id turned out to stand for. Each replay gives out the same ids.
internal type SettledDoubts = Map<FileId, FileId>

internal type Doubts {
  by_id: Map<FileId, List<FileId>> = Map(),
  given: SettledDoubts,
  internal readonly found: SettledDoubts = Map(),
}

internal fn Doubts.new(take given: SettledDoubts) -> Doubts { Doubts { given } }

// Returns the id, or else the right file if that's already known.
internal fn Doubts.add(edit self, id: FileId, take files: List<FileId>) -> FileId {
  if @given.get(id) is some(file) { return file }
  @by_id[id] = files
  id
}

// Returns none if the id is that of a real file.
internal fn Doubts.candidates(self, id: FileId) -> [FileId]? { try @by_id.get(id) }

// Returns the id, or else the right file if only one is left.
internal fn Doubts.narrow(edit self, id: FileId, take files: List<FileId>) -> FileId {
  @by_id[id] = files
  [only] = @by_id[id] else return id
  @found[id] = only
  only
}
