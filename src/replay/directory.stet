// Which file each name stands for. A trace has no inode numbers, so the replay gives out its own.
//
// An unlink or a rename takes effect at some moment between its two lines. Here it's made on the
// first, and until the last a file may still go by the name that it lost. `now` is always the
// line that's being replayed.
import sorted { SortedMap }
import ./doubts { Doubts }

internal type FileId = Int

// A file has lost a name by this line at the latest.
data Loss { file: FileId, line: Int, is_deleted: Bool }

internal type Directory {
  internal doubts: Doubts,
  files: SortedMap<Text, FileId> = SortedMap(),
  names: Map<FileId, List<Text>> = Map(),  // The other way around.
  losses: Map<Text, List<Loss>> = Map(),  // By name, in the order of their lines.
  deleted_as: Map<FileId, Text> = Map(),  // The latest name that each file was deleted under.
  changing: List<(Text, Int)> = [],  // The names that calls are changing, and until which line.
  next_id: FileId = 0,
}

internal fn Directory.new(take doubts: Doubts) -> Directory { Directory { doubts } }

fn Directory.losses_since(self, name: Str, line: Int) -> [Loss] {
  losses = @losses.get(name) else return []
  losses[losses.partition_point(loss => loss.line < line)..]
}

// Whether this name may have been unlinked or renamed from that line on.
internal fn Directory.was_lost_since(self, name: Str, line: Int) -> Bool {
  not @losses_since(name, line).is_empty()
}

// The same, for this name or any folder above it.
internal fn Directory.has_changed_since(self, name: Str, line: Int) -> Bool {
  var rest = name
  while rest.starts_with("/") {
    if @was_lost_since(rest, line) { return true }
    rest = rest.cut_last('/').0
  }

  false
}

internal fn Directory.file_at(self, name: Text) -> FileId? { @files.get(name) }

internal fn Directory.names_of(self, file: FileId) -> [Text] { @names.get(file) else return [] }

fn Directory.give_name(edit self, name: Text, file: FileId) {
  if @files.put(name, file) is some(earlier) { @drop_name_of(earlier, name) }
  @names.get_or_insert(file, []).push(name)
}

// Returns the file that had it.
fn Directory.take_name(edit self, name: Text) -> FileId? {
  file = try @files.remove(name)
  @drop_name_of(file, name)
  file
}

fn Directory.drop_name_of(edit self, file: FileId, name: Text) {
  @names[file].retain(each => each != name)
  if @names[file].is_empty() { _ = @names.swap_remove(file) }
}

// Whether -y could show this file in this way on the current line.
internal fn Directory.fits(self, file: FileId, name: Text, is_deleted: Bool, now: Int) -> Bool {
  if @names_of(file).has(name) { return not is_deleted }
  if is_deleted { return @deleted_as.get(file) == name }
  @losses_since(name, now).any(loss => loss.file == file)
}

// Returns the file that had this name at some moment from that line to the current one.
internal fn Directory.file_since(edit self, name: Text, line: Int) -> FileId {
  file = @file_named(name)
  earlier = @losses_since(name, line).map(loss => loss.file)
  if earlier.is_empty() { file } else { @one_of(earlier + [file]) }
}

// Returns the file that was deleted under this name, from that line on if there's such a one.
internal fn Directory.deleted_file(edit self, name: Text, line: Int) -> FileId {
  var files = latest_deleted(@losses_since(name, line))
  if files.is_empty() { files = latest_deleted(@losses_since(name, 0)) }
  if files.is_empty() { @new_nameless_file(name) } else { @one_of(files) }
}

// Two are enough to leave a doubt, since -y shows them all alike.
fn latest_deleted(losses: [Loss]) -> List<FileId> {
  var files = List<FileId>()
  for loss in reverse losses {
    if loss.is_deleted { files.push(loss.file) }
    if files.size == 2 { break }
  }

  files
}

fn Directory.one_of(edit self, files: [FileId]) -> FileId {
  different = Set.of(files).keys()
  if different is [only] { only } else { @doubts.add(@new_file(), different) }
}

// Uses the name that -y shows for a file to settle any doubt about it, and returns the file.
internal fn Directory.settle(
  edit self,
  file: FileId,
  name: Text,
  is_deleted: Bool,
  now: Int,
) -> FileId {
  candidates = @doubts.candidates(file) else return file
  if candidates is [only] { return only }
  @doubts.narrow(file, candidates.filter(each => @fits(each, name, is_deleted, now)))
}

fn Directory.file_named(edit self, name: Text) -> FileId {
  if @files.get(name) is some(file) { return file }
  file = @new_file()
  @give_name(name, file)
  file
}

// Such a file shows as if it had had this name, and been deleted.
internal fn Directory.new_nameless_file(edit self, name: Text) -> FileId {
  file = @new_file()
  @note_loss(name, Loss { file, line: 0, is_deleted: true })
  file
}

fn Directory.new_file(edit self) -> FileId {
  @next_id += 1
  @next_id
}

fn Directory.note_loss(edit self, name: Text, loss: Loss) {
  edit losses = @losses.get_or_insert(name, [])
  line = max(loss.line, losses.last()?.line else 0)
  losses.push(Loss { ..loss, line })
  if loss.is_deleted { @deleted_as[loss.file] = name }
}

// Returns false if another call is changing one of the names, since either may have come first.
internal fn Directory.begin_change(edit self, names: [Text], now: Int, end_line: Int) -> Bool {
  @changing.retain(((_, until)) => until >= now)
  is_alone = not @changing.any(((name, _)) => names.has(name))
  for name in names { @changing.push((name, end_line)) }
  is_alone
}

// Returns the file that had the name. That keeps its locks, and one that's later given the name
// starts with none.
internal fn Directory.unlink(edit self, name: Text, end_line: Int) -> FileId {
  file = @take_name(name) else @new_file()
  @note_loss(name, Loss { file, line: end_line, is_deleted: true })
  file
}

// Leaves the file with no name, though it isn't deleted.
internal fn Directory.forget_names(edit self, file: FileId) {
  for name in copy @names_of(file) { _ = @take_name(name) }
}

// Returns the file that has both names.
internal fn Directory.link(edit self, old_name: Text, new_name: Text) -> FileId {
  file = @file_named(old_name)
  @give_name(new_name, file)
  file
}

// Returns the files that were at or below the old name, and those that lose the new one.
internal fn Directory.rename(
  edit self,
  old_name: Text,
  new_name: Text,
  end_line: Int,
  exchanges: Bool,
) -> (List<FileId>, List<FileId>) {
  require old_name != new_name

  moved = @take_tree(old_name, end_line)
  displaced: List<FileId> = if exchanges {
    tree = @take_tree(new_name, end_line)
    @put_tree(old_name, tree)
    tree.map(((_, file)) => file)
  } else {
    [@unlink(new_name, end_line)]
  }

  @put_tree(new_name, moved)
  (moved.map(((_, file)) => file), displaced)
}

// Removes a name and all below it, and returns each file with what followed that name in its own.
fn Directory.take_tree(edit self, name: Text, end_line: Int) -> List<(Text, FileId)> {
  var tree: List<(Text, FileId)> = [("", @file_named(name))]

  // '0' is the byte after '/'.
  @files.update_range(
    "{name}/",
    "{name}0",
    (path, edit file) => tree.push((path[name.size..], file)),
  )
  for (rest, file) in tree {
    _ = @take_name(name + rest)
    @note_loss(name + rest, Loss { file, line: end_line, is_deleted: false })
  }

  tree
}

fn Directory.put_tree(edit self, name: Text, tree: [(Text, FileId)]) {
  for (rest, file) in tree { @give_name(name + rest, file) }
}

// Returns what to call each of these files now, given the name that it was last used by.
internal fn Directory.current_names(self, used: Map<FileId, Text>) -> Map<FileId, Text> {
  var names = Map<FileId, Text>()
  for (name, file) in @files.pairs() {
    if used.get(file) is some(known) and (known == name or not names.has(file)) {
      names[file] = name
    }
  }

  var counts = Map<Text, Int>()
  for file, known in used {
    if names.has(file) { continue }
    name = @deleted_as.get(file) else known
    edit count = counts.get_or_insert(name, 0)
    count += 1
    names[file] = if count == 1 { "{name} (deleted)" } else { "{name} (deleted) #{count}" }
  }

  names
}
