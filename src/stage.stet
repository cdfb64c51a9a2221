// A hidden folder where new files are written, until they're whole and synced.
//
// A run holds a lock on each of its stages. So one that isn't locked was left by a run that was
// killed, and the next run removes it.
import codec
import io

const prefix = ".reterm-unfinished-"
const random_bytes = 8

// `path` is inside the output folder. There's no lock on a disk that has none.
pub type Stage { pub readonly path: Text, lock: io.Lock? }

pub fn is_stage_name(name: Str) -> Bool {
  digits = name.strip_prefix(prefix) else return false
  digits.size == 2 * random_bytes and codec.from_hex(digits) is not none
}

// `home` is a folder inside `out`, as a path that's empty or ends in a slash.
pub fn Stage.new(out: io.Folder, home: Str) -> Stage {
  loop {
    path = "{home}{prefix}{codec.hex(Random.bytes(random_bytes))}"
    out.make_folders(path, durable: false)

    // Until it's locked, another run may take it for a stale one. Then this tries another name.
    lock = out.subfolder(path).lock(wait: 0s) catch e {
      if e.reason is :unsupported { return Stage { path, lock: none } }
      if e.reason is :busy | :missing { continue }
      fail e
    }

    if out.exists(path) { return Stage { path, lock } }
  }
}

// This is the only place where the program opens a file that's already there, to write it.
pub fn reopen(out: io.Folder, path: Str) -> io.File {
  require path.split('/').any(is_stage_name)

  out.open_to_write(path, create: false, durable: false)
}

// A stage that can't be removed does no harm, and a later run tries again.
pub fn Stage.remove(self, out: io.Folder) {
  remove_stage(out, @path) catch _ {}
}

pub fn remove_stale(out: io.Folder, home: Str) {
  names = out.list_names(home.trim_suffix("/")) catch _ { return }
  for name in names {
    if is_stage_name(name) {
      remove_if_unlocked(out, "{home}{name}") catch _ {}
    }
  }
}

fn remove_if_unlocked(out: io.Folder, path: Str) {
  _lock = out.subfolder(path).lock(wait: 0s)
  remove_stage(out, path)
}

// This is the only place where the program removes anything.
pub fn remove_stage(out: io.Folder, path: Str) {
  require is_stage_name(path.cut_last('/').1 else path)

  out.remove_tree(path, durable: false)
}
