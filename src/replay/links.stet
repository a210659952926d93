// Guesses about symbolic links. With -y, an open shows where its path leads, and an unlink or a
// rename doesn't. If /app/db opens as /data/db, /app is taken to be the link, though db may be.
import ./directory { Directory }
import ./paths { Resolved }

internal type Links { real_folders: Map<Text, Text> = Map() }

internal fn Links.new() -> Links { Links {} }

// Takes the path that an open was given, and the one that -y shows for its result.
internal fn Links.learn(edit self, given: Str, real: Str, start_line: Int, directory: Directory) {
  // The file may have been renamed while it was being opened.
  if directory.was_lost_since(@real_path(given), start_line) { return }

  (given_folder, given_name) = given.cut_last('/')
  (real_folder, real_name) = real.cut_last('/')
  if not given.starts_with("/") or given_name != real_name { return }
  if given_folder == real_folder {
    _ = @real_folders.swap_remove(given_folder)
  } else {
    @real_folders[given_folder] = real_folder
  }
}

internal fn Links.follow(self, given: Resolved) -> Resolved {
  path = @real_path(given.path)
  Resolved { is_guess: given.is_guess or path != given.path, path }
}

fn Links.real_path(self, path: Str) -> Text {
  (folder, some(name)) = path.cut_last('/') else return path
  if @real_folders.get(folder) is some(real) { "{real}/{name}" } else { path }
}
