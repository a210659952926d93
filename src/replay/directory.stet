// Which file each name stands for. A trace has no inode numbers, so the replay gives out its own.
import sorted { SortedMap }

internal type FileId = Int

internal type Directory {
  files: SortedMap<Text, FileId> = SortedMap(),
  deleted: Map<Text, FileId> = Map(),     // The latest file to lose each name.
  lost_names: Map<FileId, Text> = Map(),  // The latest name that each file lost.
  real_folders: Map<Text, Text> = Map(),  // Where the symbolic links to folders lead.
  next_id: FileId = 0,
}

internal fn Directory.new() -> Directory { Directory {} }

internal fn Directory.is_named(self, file: FileId, name: Text) -> Bool { @files.get(name) == file }

internal fn Directory.file_named(edit self, name: Text) -> FileId {
  if @files.get(name) is some(file) { return file }
  file = @new_file()
  _ = @files.put(name, file)
  file
}

internal fn Directory.deleted_file(edit self, name: Text) -> FileId {
  if @deleted.get(name) is some(file) { return file }
  @new_nameless_file(name)
}

// Such a file shows as if it had had this name, and been deleted.
internal fn Directory.new_nameless_file(edit self, name: Text) -> FileId {
  file = @new_file()
  @note_deleted(name, file)
  file
}

fn Directory.note_deleted(edit self, name: Text, file: FileId) {
  @deleted[name] = file
  @lost_names[file] = name
}

fn Directory.new_file(edit self) -> FileId {
  @next_id += 1
  @next_id
}

// The file keeps its locks, and a file that's later given the name starts with none.
internal fn Directory.unlink(edit self, name: Text) {
  if @files.remove(name) is some(file) { @note_deleted(name, file) }
}

internal fn Directory.link(edit self, old_name: Text, new_name: Text) {
  file = @file_named(old_name)
  _ = @files.put(new_name, file)
}

internal fn Directory.rename(edit self, old_name: Text, new_name: Text, exchanges: Bool) {
  moved = @take_tree(old_name)
  if exchanges { @put_tree(old_name, @take_tree(new_name)) } else { @unlink(new_name) }
  @put_tree(new_name, moved)
}

// Removes a name and all below it, and returns each file with what followed that name in its own.
fn Directory.take_tree(edit self, name: Text) -> List<(Text, FileId)> {
  var tree = List<(Text, FileId)>()
  if @files.get(name) is some(file) { tree.push(("", file)) }

  // '0' is the byte after '/'.
  @files.update_range(
    "{name}/",
    "{name}0",
    (path, edit file) => tree.push((path[name.size..], file)),
  )
  for (rest, _) in tree { _ = @files.remove(name + rest) }
  tree
}

fn Directory.put_tree(edit self, name: Text, tree: [(Text, FileId)]) {
  for (rest, file) in tree { _ = @files.put(name + rest, file) }
}

// Returns what to call each of these files now, given the name that it was last used by.
internal fn Directory.current_names(self, used: Map<FileId, Text>) -> Map<FileId, Text> {
  var names = Map<FileId, Text>()
  for (name, file) in @files.pairs() {
    if used.get(file) is some(known) and (known == name or not names.has(file)) {
      names[file] = name
    }
  }

  var counts = Map<Text, Int>()
  for file, known in used {
    if names.has(file) { continue }
    name = @lost_names.get(file) else known
    edit count = counts.get_or_insert(name, 0)
    count += 1
    names[file] = if count == 1 { "{name} (deleted)" } else { "{name} (deleted) #{count}" }
  }

  names
}

// With -y, an open shows where the links in its path lead. An unlink or a rename doesn't.
internal fn Directory.learn_links(edit self, given: Str, real: Str) {
  (given_folder, given_name) = given.cut_last('/')
  (real_folder, real_name) = real.cut_last('/')
  if not given.starts_with("/") or given_name != real_name { return }
  if given_folder == real_folder {
    _ = @real_folders.swap_remove(given_folder)
  } else {
    @real_folders[given_folder] = real_folder
  }
}

internal fn Directory.follow_links(self, path: Str) -> Text {
  (folder, some(name)) = path.cut_last('/') else return path
  if @real_folders.get(folder) is some(real) { "{real}/{name}" } else { path }
}
