// Decides what each input's new file is called.

// Two inputs, by their positions, whose new files would have one name.
pub data Clash { first: Size, second: Size }

// Returns each new file's path inside the output folder.
pub fn for_inputs(paths: [Text]) -> List<Text> {
  var positions = Map<Text, Size>()
  for second, path in paths {
    first = positions.get_or_insert(name_for(path), second)
    if first != second { fail Clash { first, second } }
  }

  positions.keys()
}

// Keeps the path as it was given, less any start that would lead out of the output folder.
fn name_for(path: Str) -> Text {
  var names = List<Str>()
  for name in path.split('/') {
    if name == ".." { names.clear() } else if name != "" and name != "." { names.push(name) }
  }

  names.join("/")
}

test name_for {
  "a.md"                => "a.md"
  "./manual//a.md"      => "manual/a.md"
  "/srv/manual/a.md"    => "srv/manual/a.md"
  "x/../../manual/a.md" => "manual/a.md"
  ".."                  => ""
}

expect for_inputs(["b/a.md", "a.md"]) == ["b/a.md", "a.md"]
expect for_inputs(["a.md", "b.md", "../a.md"]) fails Clash { first: 0, second: 2 }
