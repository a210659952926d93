// Which of the listed threads were running when the trace began. Those are the ones that it
// mentions before it starts anything with their ids, since ps may have been run at another time.
import ./thread_list { ThreadList }

data Mention { pid: Int, line: Int }

internal type Running {
  listed: Map<Int, Int>,               // The process of each id that the trace hasn't started.
  later_threads: Map<Int, List<Int>>,  // Of each process that it hasn't mentioned.
  first_mentions: Map<Int, Mention> = Map(),
}

internal fn Running.new(list: ThreadList) -> Running {
  var later_threads = Map<Int, List<Int>>()
  for thread, pid in list.pids {
    if thread != pid { later_threads.get_or_insert(pid, []).push(thread) }
  }

  Running { listed: list.pids, later_threads }
}

internal fn Running.is_process(self, id: Int) -> Bool { @listed.get(id) == id }

// The first time that a process's own id is mentioned, this returns its other threads.
internal fn Running.mention(edit self, id: Int, line: Int) -> List<Int>? {
  pid = try @listed.get(id)
  _ = @first_mentions.get_or_insert(id, Mention { pid, line })
  (try @later_threads.swap_remove(id)).filter(thread => @listed.has(thread))
}

// A child's lines can come after this line, where its parent's call begins, and before that
// returns.
internal fn Running.note_start(edit self, id: Int, line: Int) {
  _ = @listed.swap_remove(id)
  if @first_mentions.get(id) is some(first) and first.line >= line {
    _ = @first_mentions.swap_remove(id)
  }
}

// Returns the process of each thread that was running.
internal fn Running.pids(self) -> Map<Int, Int> {
  Map.of_pairs(@first_mentions.map((thread, first) => (thread, first.pid)))
}
