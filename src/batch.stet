// Saves many new files with a few syncs, so that each is whole or missing, and none is overwritten.
//
// A file's home is the deepest of its folders that's already there. It's written in a stage in that
// folder, so it gets the disk and the permissions that it would have if it were written in place,
// less any that its input denies. Then the stages are synced, and their files moved out. A new
// folder moves with all that's in it, unless a file of its stage has failed.
import file_details
import io
import system { FsError }
import unicode
import unix { FileControl }
import ./new_file { NewFile }
import ./privacy { Access }
import ./stage { HomePath, Stage }

// Each of a batch's stages holds a file descriptor.
const max_homes = 64

// `file` is the input's position on the command line.
pub data Member { file: Size, is_taken: Bool }

pub data Home { folder: HomePath, members: List<Member> }

type Staging = not_needed | open(Stage) | failed(FsError)

// `names` has the path of every input's new file, inside `out`.
pub type Batch { out: read io.Folder, names: [Text], homes: [Home], stagings: List<Staging> }

// A member of the batch's home number `home`. `is_created` says that its staged file is there.
pub data Job { home: Size, member: Member, is_created: Bool = false }

// Sorts the files by their homes, and returns the homes of each batch.
pub fn plan(out: io.Folder, names: [Text]) -> List<List<Home>> {
  var is_folder = Map<Text, Bool>(), members = Map<Text, List<Member>>()
  for file, name in names {
    var home = ""[..]
    for folder in folders_of(name) {
      if not is_folder.get_or_insert_by(folder, () => has_folder(out, folder)) { break }
      home = folder
    }

    // If the name can't be looked up, saving the file will say why.
    is_taken = home == parent_of(name) and (out.exists(name) catch _ { false })
    members.get_or_insert(home, []).push(Member { file, is_taken })
  }

  members
    .map((folder, list) => Home { folder: HomePath(folder), members: list })
    .chunks(max_homes)
    .map(homes => copy homes)
}

fn has_folder(out: io.Folder, folder: Str) -> Bool {
  (out.stat(folder.trim_suffix("/")) catch _ { none })?.kind == :folder
}

// Returns "a/" and "a/b/" for "a/b/c".
fn folders_of(name: Str) -> List<Str> { name.bytes.find_all_bytes("/").map(at => name[..at + 1]) }

fn parent_of(name: Str) -> Str { name[..(name.find_last('/') else -1) + 1] }

pub fn Batch.new(out: io.Folder, names: [Text], homes: [Home]) -> Batch {
  var stagings = List<Staging>()
  for home in homes {
    stage.remove_stale(out, home.folder)
    stagings.push(staging_for(out, home))
  }

  Batch { out, names, homes, stagings }
}

fn staging_for(out: io.Folder, home: Home) -> Staging {
  if home.members.all(member => member.is_taken) { return :not_needed }
  made = Stage(out, home.folder) catch e { return :failed(e.reason) }
  :open(made)
}

pub fn Batch.jobs(self) -> List<Job> {
  var jobs = List<Job>()
  for number, home in @homes {
    for member in home.members { jobs.push(Job { home: number, member }) }
  }

  jobs
}

pub fn Batch.error(self, job: Job, reason: FsError) -> io.Error {
  @out.error(@names[job.member.file], reason)
}

// Returns the stage of a file or a folder below this home, and its name in there.
fn Batch.stage_of(self, home: Size, name: Str) -> (read Stage, Str) {
  match @stagings[home] {
    :open(made) => (made, name[@homes[home].folder.size..])
    :failed(reason) => fail @out.error(name, reason)
    :not_needed => panic("a home that has a new file has a stage")
  }
}

fn Batch.staged_path(self, home: Size, name: Str) -> Text {
  claim if succeeds { stage.is_in_stage(result) }
  claim if succeeds {
    @stagings[home] is :open(made) and result.starts_with("{made.path}/")
  }

  (made, below) = @stage_of(home, name)
  made.path_of(below)
}

// Keep the file open for as long as the NewFile is used. It's made as private as `input`.
pub fn Batch.open(self, job: Job, input: io.File) -> (io.File, NewFile) {
  name = @names[job.member.file]
  file = if job.member.is_taken {
    @out.open(name)
  } else if job.is_created {
    (made, below) = @stage_of(job.home, name)
    made.reopen(@out, below) catch e { fail @error(job, e.reason) }
  } else {
    @create(job)
  }

  @keep_private(job, input, file)
  target = NewFile {
    id: file.handle.id(),
    use: if job.member.is_taken { :compare } else { :write },
  }

  (file, target)
}

// Takes from the job's staged file, which is open as `output`, any permission that `input` denies.
// Call this before writing any of that input's text.
pub fn Batch.keep_private(self, job: Job, input: io.File, output: io.File) {
  if job.member.is_taken { return }
  access = Access.of(input)
  {
    made = file_details.metadata_of(output)
    mode = access.narrow(u16(made.mode), made.group)
    if mode == made.mode { return }

    // A disk such as exFAT has one mode for all its files, and refuses or ignores a change. It can
    // still take a file that the same people may read.
    path = @staged_path(job.home, @names[job.member.file])
    file_details.set_metadata(@out, path, mode: mode) catch e {
      if e.reason is not :denied | :unsupported { fail e }
    }

    kept = u16(file_details.metadata_of(output).mode)
    if (kept & ~mode & privacy.read_bits) != 0 { fail output.error(:denied) }
  } catch e {
    fail @error(job, e.reason)
  }
}

// Returns true if it made the job's staged file, which is empty. If not, `open` tries again.
pub fn Batch.create_early(self, job: Job) -> Bool {
  if job.member.is_taken { return false }
  _ = @create(job) catch _ { return false }
  true
}

fn Batch.create(self, job: Job) -> io.File {
  path = @staged_path(job.home, @names[job.member.file])
  @out.create_new(path, none) catch e {
    if e.reason is not :missing { fail @error(job, e.reason) }
    {
      @out.make_folders(parent_of(path).trim_suffix("/"), durable: false)
      @out.create_new(path, none)
    } catch again {
      fail @error(job, again.reason)
    }
  }
}

// Has the disk write out what's in the stages, where one call can do that.
pub fn Batch.sync_so_far(self) {
  match FileControl.sync_filesystem(@out.handle) {
    :done | :failed(:invalid | :busy) => {}
    :failed(reason) => fail reason
    else => fail FsError.other
  }
}

// What has become of a folder that wasn't there when the run began.
type Fate = moved_whole | split

// The files of a batch that aren't saved, and why.
pub type Failures = Map<Size, io.Error>

// Gives each file its name, unless it's in `failures`, and adds those that can't be saved. The rest
// are durable when this returns.
pub fn Batch.publish(self, edit failures: Failures) {
  // A stage's sync may cover the whole disk, and a write that's lost is reported to just one sync.
  claim before io.Folder.rename_new(_, _, _) { io.Folder.sync_tree never failed _ }

  var to_sync = Set<Text>()
  for number in 0..@homes.size {
    @publish_home(number, edit failures, edit to_sync) catch e {
      @fail_homes(@homes[number..], e.reason, edit failures)
      break
    }
  }

  for staging in @stagings {
    if staging is :open(made) { made.remove(@out) }
  }

  @out.sync_all(to_sync.keys()) catch e { @fail_all(e.reason, edit failures) }
}

pub fn Batch.fail_all(self, reason: FsError, edit failures: Failures) {
  @fail_homes(@homes, reason, edit failures)
}

fn Batch.fail_homes(self, homes: [Home], reason: FsError, edit failures: Failures) {
  for home in homes {
    for member in home.members {
      _ = failures.get_or_insert(member.file, @out.error(@names[member.file], reason))
    }
  }
}

// Fails, having moved nothing, if the home's stage can't be synced.
fn Batch.publish_home(self, number: Size, edit failures: Failures, edit to_sync: Set<Text>) {
  // Nothing gets its name until its stage has been synced.
  claim before io.Folder.rename_new(_, from, _) {
    any io.Folder.sync_tree(_, synced) returned _ {
      stage.is_stage(synced) and from.starts_with("{synced}/")
    }
  }

  home = @homes[number]

  if @stagings[number] is :open(made) { @out.sync_tree(made.path) }

  // A folder takes all that's in it along, and only the disk knows for sure which names lead there.
  var fates = Map<Text, Fate>()
  var may_move_folders = not home.members.any(member => failures.has(member.file))
    and not have_alike_folders(home.members.map(member => @names[member.file][..]))
  for member in home.members {
    if failures.has(member.file) { continue }
    name = @names[member.file]
    if member.is_taken {
      add_with_folders(name, edit to_sync)
    } else {
      @move_out(number, name, may_move_folders, edit fates, edit to_sync) catch e {
        failures[member.file] = @out.error(name, e.reason)
        may_move_folders = false
      }
    }
  }
}

// Returns true if these names have two folders that a disk which ignores case could take for one.
fn have_alike_folders(names: [Str]) -> Bool {
  var folders = Set<Text>(), keys = Set<Text>()
  for name in names {
    for folder in folders_of(name) {
      if folders.add(folder) and not keys.add(unicode.name_key(folder)) { return true }
    }
  }

  false
}

// A name may have been made by a run that was killed before it synced, and so may its folders.
fn add_with_folders(name: Str, edit to_sync: Set<Text>) {
  to_sync.add(name.trim_suffix("/"))
  to_sync.add("")
  for folder in folders_of(name) { to_sync.add(folder.trim_suffix("/")) }
}

fn Batch.move_out(
  self,
  home: Size,
  name: Str,
  may_move_folders: Bool,
  edit fates: Map<Text, Fate>,
  edit to_sync: Set<Text>,
) {
  for folder in folders_of(name) {
    if folder.size <= @homes[home].folder.size { continue }
    if may_move_folders and not fates.has(folder) {
      was_free = @move(home, folder.trim_suffix("/"), edit to_sync)
      fates[folder] = if was_free { :moved_whole } else { :split }
    }

    if fates.get(folder) == :moved_whole { return }
  }

  // Another run may have saved the same bytes meanwhile.
  if not @move(home, name, edit to_sync) {
    new_file.compare_files(@out.open(@staged_path(home, name)), @out.open(name))
    add_with_folders(name, edit to_sync)
  }
}

// Returns false if the name is taken.
fn Batch.move(self, home: Size, name: Str, edit to_sync: Set<Text>) -> Bool {
  parent = parent_of(name)
  if not to_sync.has(parent.trim_suffix("/")) {
    if parent != @homes[home].folder { @out.make_folders(parent.trim_suffix("/"), durable: false) }
    add_with_folders(parent, edit to_sync)
  }

  @out.rename_new(@staged_path(home, name), name, durable: false) catch e {
    if e.reason is :exists { return false }
    fail @out.error(name, e.reason)
  }

  true
}
