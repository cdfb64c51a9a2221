// Paths inside the output folder. None ends in a slash, and the output folder's own is empty.

pub type FolderPath = Text where not it.ends_with("/")

pub fn join(folder: Str, name: Str) -> Text {
  if folder.is_empty() { copy name } else { "{folder}/{name}" }
}

pub fn parent_of(path: Str) -> Str { path[..path.find_last('/') else 0] }

// Returns the folders that the path leads through, from the top down.
pub fn folders_of(path: Str) -> List<Str> { path.bytes.find_all_bytes("/").map(at => path[..at]) }

test join {
  "", "c"    => "c"
  "a/b", "c" => "a/b/c"
}

test parent_of {
  "c"     => ""
  "a/b/c" => "a/b"
}

test folders_of {
  "c"     => []
  "a/b/c" => ["a", "a/b"]
}
