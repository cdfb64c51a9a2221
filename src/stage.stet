// A hidden folder where new files are written, until they're whole and synced.
//
// A run holds a lock on each of its stages. So one that isn't locked was left by a run that was
// killed, and the next run removes it.
//
// Only its owner can enter a stage. So nobody can open a file there before it's been made as
// private as its input, and read it later.
import codec
import io
import ./out_paths { FolderPath }

const prefix = ".reterm-unfinished-"
const random_bytes = 8

const name_size = prefix.size + 2 * random_bytes

// `path` is inside the output folder. There's no lock on a disk that has none.
pub type Stage { pub readonly path: Text, lock: io.Lock? }
  claim is_stage(@path)

// The path's last name is the prefix and then 16 hex digits.
pub spec fn is_stage(path: [u8]) -> Bool {
  start = path.size - name_size
  start >= 0
    and (start == 0 or path[start - 1] == '/')
    and appears_at(path, prefix, start)
    and every digit in path[start + prefix.size..] { digit is '0'..='9' | 'a'..='f' }
}

pub spec fn is_in_stage(path: [u8]) -> Bool {
  any end in 0..path.size { path[end] == '/' and is_stage(path[..end]) }
}

fn is_stage_name(name: Str) -> Bool {
  claim result == (name.size == name_size and is_stage(name))

  digits = name.strip_prefix(prefix) else return false
  digits.size == 2 * random_bytes and digits.bytes.all(digit => digit is '0'..='9' | 'a'..='f')
}

pub fn Stage.new(out: io.Folder, home: FolderPath) -> Stage {
  claim if succeeds {
    any io.Folder.make_folders(_, made, mode) returned _ { made == result.path and mode == 0o700 }
  }

  loop {
    path = out_paths.join(home, "{prefix}{codec.hex(Random.bytes(random_bytes))}")
    out.make_folders(path, mode: 0o700, durable: false)

    // Until it's locked, another run may take it for a stale one. Then this tries another name.
    lock = out.subfolder(path).lock(wait: 0s) catch e {
      if e.reason is :unsupported { return Stage { path, lock: none } }
      if e.reason is :busy | :missing { continue }
      Stage { path, lock: none }.remove(out)
      fail e
    }

    if out.exists(path) { return Stage { path, lock } }
  }
}

pub fn Stage.path_of(self, name: Str) -> Text {
  claim result == "{@path}/{name}" and is_in_stage(result)

  path = "{@path}/{name}"
  path
}

// Opens a file that's already there, to write it. Only this run's own stages allow that.
pub fn Stage.reopen(self, out: io.Folder, name: Str) -> io.File {
  claim before io.Folder.open_to_write(_, path) { path == "{@path}/{name}" }

  out.open_to_write(@path_of(name), create: false, durable: false)
}

// A stage that can't be removed does no harm, and a later run tries again.
pub fn Stage.remove(self, out: io.Folder) {
  out.remove_tree(@path, durable: false) catch _ {}
}

pub fn remove_stale(out: io.Folder, home: FolderPath) {
  names = out.list_names(home) catch _ { return }
  for name in names {
    if is_stage_name(name) {
      remove_if_unlocked(out, out_paths.join(home, name)) catch _ {}
    }
  }
}

fn remove_if_unlocked(out: io.Folder, path: Str) {
  proved require is_stage(path)
  claim before io.Folder.remove_tree(_, _) { io.Folder.lock returned _ }

  _lock = out.subfolder(path).lock(wait: 0s)
  out.remove_tree(path, durable: false)
}
