// Works out the path that a call means by a name, from its folder and what -y has shown.
import strace/events { Event, OpenCall, Place }
import strace/names { working_folder }
import ./folders { WorkingFolders }
import ./links { Links }
import ./machine { Machine }
import ./paths { Folder, Resolved }
import ./shown_names { ShownNames }

internal data ChangedName {
  path: Text,
  is_guess: Bool,
  shown_as: Text?,  // The real name that -y has shown for the one that the call gives.
}

internal type Resolver {
  internal folders: WorkingFolders,
  internal shown: ShownNames = ShownNames(),
  links: Links = Links(),
}

internal fn Resolver.new(take folders: WorkingFolders) -> Resolver { Resolver { folders } }

// Returns the folder that one of the call's names starts from, or none if that's a descriptor which
// the trace neither opens nor names.
fn Resolver.folder_for(edit self, call: Event, place: Place, machine: Machine) -> Folder? {
  if place.name.starts_with("/") { return Folder.real("/") }
  pid = machine.pid_of(call.thread)
  if place.folder.number == working_folder {
    return @folders.use_for(pid, call, place.folder.name, machine.directory)
  }

  Folder.real(try (place.folder.name else machine.open_file(pid, place.folder.number)?.name))
}

// Returns one of the names that an unlink, a link or a rename is beginning to change.
internal fn Resolver.resolve_change(
  edit self,
  call: Event,
  place: Place,
  machine: Machine,
) -> ChangedName? {
  folder = try @folder_for(call, place, machine)
  given = folder.place.join(place.name)
  is_unsure = paths.may_back_out_of_link(place.name, folder.is_real)
  shown_as = if is_unsure { none } else { @shown.real_name_of(given.path, machine.directory) }
  Resolved { path, is_guess } = @links.follow(given)
  ChangedName { path, is_guess, shown_as }
}

// Learns what -y shows in an open that has returned. Returns the name of its file, if that's known.
internal fn Resolver.resolve_open(
  edit self,
  call: Event,
  open: OpenCall,
  machine: Machine,
) -> Text? {
  given: Text? = if @folder_for(call, open.place, machine) is some(folder) {
    paths.join(folder.place.path, open.place.name)
  } else {
    none
  }

  real = open.opened.name else return given
  if given is some(path) { @links.learn(path, real, call.start_line, machine.directory) }
  if open.opened.is_deleted { return real }

  @shown.add(real, call.end_line)
  if given is some(path) and not paths.may_back_out_of_link(open.place.name, false) {
    @shown.add_alias(path, real, call.start_line)
  }

  real
}

// Call this as a chdir returns. Returns false if the trace doesn't show which folder it entered.
internal fn Resolver.enter(edit self, call: Event, place: Place, machine: Machine) -> Bool {
  folder = @folder_for(call, place, machine) else return false
  entered = @links.follow(folder.place.join(place.name))
  @folders.finish_change(machine.pid_of(call.thread), entered, call.end_line)
  true
}
