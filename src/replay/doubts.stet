// An open that overlaps an unlink or a rename may have got any of several files. It's given an id
// of its own, which stands for one of those. With -y, later lines often show which.
import ./directory { FileId }

internal type Doubts {
  by_id: Map<FileId, List<FileId>> = Map(),
  answers: Map<FileId, FileId> = Map(),  // From an earlier replay, which gave out the same ids.
}

internal fn Doubts.new() -> Doubts { Doubts {} }

// Returns the id, or else the right file if that's already known.
internal fn Doubts.add(edit self, id: FileId, take files: List<FileId>) -> FileId {
  if @answers.get(id) is some(file) { return file }
  @by_id[id] = files
  id
}

// Returns none if the id is that of a real file.
internal fn Doubts.candidates(self, id: FileId) -> [FileId]? { try @by_id.get(id) }

// Returns the id, or else the right file if only one is left.
internal fn Doubts.narrow(edit self, id: FileId, take files: List<FileId>) -> FileId {
  @by_id[id] = files
  if @by_id[id] is [only] { only } else { id }
}

// Returns what another replay of the trace should start from, if this one has settled any doubt.
internal fn Doubts.hindsight(self) -> Doubts? {
  answers = @by_id.filter_map((id, files) => if files is [only] { (id, only) } else { none })
  if answers.is_empty() { none } else { Doubts { answers: Map.of_pairs(answers) } }
}
