// Decides which new files share a stage.
//
// A file's home is the deepest of its folders that's already there. Homes that are alike in all
// that they pass on to a new file share one stage, since each stage costs a lock and a sync.
import cores
import file_details
import io
import unix { FileInfo }
import ./out_paths { FolderPath, folders_of, parent_of }

// `input` is the position of the file's input on the command line. The first `home_size` bytes of
// its path are its home's. Next comes its entry in that home, which is the file or a new folder.
//
// Homes that share a stage may each get an entry of one name, such as index.md. So in the stage an
// entry is named by a number, `entry_number`, which is the position of the first input that has it.
pub data Member { input: Size, is_taken: Bool, home_size: Size, entry_number: Size }

pub data Group { homes: List<FolderPath> = [], members: List<Member> = [] }

// A folder's disk, its permissions, and attributes such as its ACLs.
data Likeness {
  device: Int,
  mount: Int?,
  user: Int,
  group: Int,
  mode: Int,
  attributes: List<(Text, List<u8>)>,
}

// Returns a group for each home of these inputs' new files. `names` has the path of every input's
// new file, inside `out`.
pub fn separate(out: io.Folder, names: [Text], inputs: [Size]) -> List<Group> {
  var is_folder = Map<Text, Bool>()
  var entry_numbers = Map<Text, Size>()
  var members = Map<Text, List<Member>>()
  for input in inputs {
    name = names[input]
    var home = ""[..]
    for folder in folders_of(name) {
      if not is_folder.get_or_insert_by(folder, () => has_folder(out, folder)) { break }
      home = folder
    }

    // If the name can't be looked up, saving the file will say why.
    is_taken = home == parent_of(name) and (out.exists(name) catch _ { false })
    entry_number = entry_numbers.get_or_insert(name[..entry_end(name, home.size)], input)
    member = Member { input, is_taken, home_size: home.size, entry_number }
    members.get_or_insert(home, []).push(member)
  }

  members.map((home, list) => Group { homes: [FolderPath(home)], members: list })
}

// Like `separate`, with one group for all the homes that are alike.
pub fn shared(out: io.Folder, names: [Text], inputs: [Size]) -> List<Group> {
  apart = separate(out, names, inputs)
  likenesses = cores.map(apart, group => likeness_of(out, group.homes[0]))
  var groups = List<Group>(), numbers = Map<Likeness, Size>()
  for at, group in apart {
    number = if likenesses[at] is some(known) {
      numbers.get_or_insert(known, groups.size)
    } else {
      groups.size
    }

    if number == groups.size { groups.push(Group {}) }
    groups[number].homes.extend(group.homes)
    groups[number].members.extend(group.members)
  }

  groups
}

// Returns none if it can't be read, and then the home is like no other.
fn likeness_of(out: io.Folder, home: FolderPath) -> Likeness? {
  if home.is_empty() {
    return Likeness.of(out) catch _ { none }
  }

  Likeness.of(out.subfolder(home)) catch _ { none }
}

fn Likeness.of(folder: io.Folder) -> Likeness {
  found = file_details.metadata_of(folder)
  Likeness {
    device: found.device,
    mount: if FileInfo.id_of(folder.handle) is :ok(id) { id.mount } else { none },
    user: found.user,
    group: found.group,
    mode: found.mode,
    attributes: attributes_of(folder),
  }
}

// A user's own attributes aren't passed on.
fn attributes_of(folder: io.Folder) -> List<(Text, List<u8>)> {
  names = file_details.attributes(folder) catch io.Error { reason: :unsupported, .. } { return [] }
  names.filter(name => not name.starts_with("user.")).sorted().map(bytes => {
    name = bytes.utf8_lossy()
    match FileInfo.get_attribute(folder.handle, name) {
      :ok(value) => (name, value)
      :failed(reason) => fail folder.error("", reason)
    }
  })
}

// Returns the path in the stage for the member's name, or for one of its new folders.
pub fn Member.staged(self, name: Str) -> Text {
  "{@entry_number}{name[entry_end(name, @home_size)..]}"
}

fn entry_end(name: Str, home_size: Size) -> Size {
  start = if home_size == 0 { 0 } else { home_size + 1 }
  start + name[start..].find_or_end('/')
}

fn has_folder(out: io.Folder, folder: Str) -> Bool {
  (out.stat(folder) catch _ { none })?.kind == :folder
}
