// Which file each name stands for. A trace has no inode numbers, so the replay gives out its own.

internal type FileId = Int

internal type Directory { files: Map<Text, FileId> = Map(), next_id: FileId = 0 }

internal fn Directory.new() -> Directory { Directory {} }

internal fn Directory.file_named(edit self, name: Str) -> FileId {
  if @files.get(name) is some(file) { return file }
  file = @new_file()
  @files[name] = file
  file
}

internal fn Directory.new_file(edit self) -> FileId {
  @next_id += 1
  @next_id
}
