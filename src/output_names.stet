// Decides what each input's new file is called.

// Two inputs, by their positions, whose new files would have one name.
pub data Clash { first: Size, second: Size }

// Returns each new file's path inside the output folder.
pub fn for_inputs(paths: [Text]) -> List<Text> {
  var positions = Map<Text, Size>()
  for second, path in paths {
    first = positions.get_or_insert(name_for(path), second)
    if first != second { fail Clash { first, second } }
  }

  positions.keys()
}

// Keeps the path as it was given, less any start that would lead out of the output folder.
fn name_for(path: Str) -> Text {
  var names = List<Str>()
  for name in path.split('/') {
    if name == ".." { names.clear() } else if name != "" and name != "." { names.push(name) }
  }

  names.join("/")
}

// Returns true if one of these names is a folder that holds another.
pub fn are_nested(names: [Text]) -> Bool {
  var folders = Set<Text>()
  for name in names {
    var rest = name[..]
    while rest.cut_last('/') is (folder, some(_)) and not folders.has(folder) {
      folders.add(folder)
      rest = folder
    }
  }

  names.any(name => folders.has(name))
}

test are_nested {
  ["a/b", "a/c", "ab", "b"] => false
  ["a", "a/b/c"]            => true
  ["a/d", "a/b/c", "a/b"]   => true
}

test name_for {
  "a.md"                => "a.md"
  "./manual//a.md"      => "manual/a.md"
  "/srv/manual/a.md"    => "srv/manual/a.md"
  "x/../../manual/a.md" => "manual/a.md"
  ".."                  => ""
}

expect for_inputs(["b/a.md", "a.md"]) == ["b/a.md", "a.md"]
expect for_inputs(["a.md", "b.md", "../a.md"]) fails Clash { first: 0, second: 2 }
