// Which thread a line is about.
//
// On standard error, strace gives a line an id only while it follows more than one thread. So the
// first process has no id until it has a child, and the last one left has none again.

// Stands for the first thread, if its first line has no id.
internal const unnamed = 0

internal type Roster {
  followed: Set<Int> = Set(),
  exiting: Set<Int> = Set(),  // With -qq, these stay here, since nothing says that they ended.
  children: Set<Int> = Set(),  // Those that a fork returned, and that have had no line yet.
  later_threads: Set<Int> = Set(),  // A process's first thread is followed until these are gone.
  pub readonly id_of_unnamed: Int? = none,
}

internal fn Roster.new() -> Roster { Roster {} }

internal fn Roster.follow(edit self, thread: Int) {
  if @later_threads.has(thread) { return }
  _ = @followed.add(thread)
  _ = @exiting.swap_remove(thread)
  _ = @children.swap_remove(thread)
}

internal fn Roster.expect_child(edit self, thread: Int) {
  _ = @later_threads.swap_remove(thread)
  if not @followed.has(thread) { _ = @children.add(thread) }
}

// Such a thread is never the only one left, so it doesn't matter if it vanishes without a line.
internal fn Roster.add_later_thread(edit self, thread: Int) {
  @drop(thread)
  _ = @exiting.swap_remove(thread)
  _ = @children.swap_remove(thread)
  _ = @later_threads.add(thread)
}

internal fn Roster.begin_exit(edit self, thread: Int) {
  if @later_threads.has(thread) { return }
  @drop(thread)
  _ = @exiting.add(thread)
}

internal fn Roster.drop(edit self, thread: Int) { _ = @followed.swap_remove(thread) }

// Whether a line with this id may be the first to name the first thread.
internal fn Roster.could_be_unnamed(self, id: Int) -> Bool {
  @id_of_unnamed is none
    and @followed.has(unnamed)
    and not @followed.has(id)
    and not @children.has(id)
    and not @later_threads.has(id)
}

internal fn Roster.name_unnamed(edit self, id: Int) { @id_of_unnamed = id }

internal fn Roster.thread_with_id(self, id: Int) -> Int {
  if id == @id_of_unnamed { unnamed } else { id }
}

// Returns the thread of a line that has no id, or none if there are several that it could be.
internal fn Roster.only_thread(self, is_ending: Bool) -> Int? {
  threads = if is_ending and not @exiting.is_empty() {
    @exiting
  } else if @followed.is_empty() {
    @children
  } else {
    @followed
  }

  if threads.size > 1 { none } else { threads.keys().first() else unnamed }
}
