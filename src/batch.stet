// Saves many new files with a few syncs, so that each is whole or missing, and none is overwritten.
//
// A file is written in a stage in its home, or in a folder that's just like that. So it gets the
// disk and the permissions that it would have if it were written in place, less any that its input
// denies. Then the stages are synced, and their files moved out. A new folder moves with all that's
// in it, unless a file of its stage has failed.
part publishing

import cores
import file_details
import io
import system { FsError }
import unicode
import unix { FileControl }
import ./homes { Group, Member }
import ./new_file { NewFile }
import ./out_paths { folders_of, parent_of }
import ./privacy { Access }
import ./stage { Stage }

// Each of a batch's stages holds a file descriptor, and the cores need most of even a small limit.
pub const max_groups = 16

type Staging = not_needed | open(Stage) | failed(FsError)

// `names` has the path of every input's new file, inside `out`.
pub type Batch { out: read io.Folder, names: [Text], groups: [Group], stagings: List<Staging> }

// A member of the batch's group number `group`. `is_created` says that its staged file is there.
pub data Job { group: Size, member: Member, is_created: Bool = false }

pub fn Batch.new(out: io.Folder, names: [Text], groups: [Group]) -> Batch {
  var stagings = List<Staging>()
  for group in groups {
    _ = cores.map(group.homes, home => stage.remove_stale(out, home))
    stagings.push(staging_for(out, group))
  }

  Batch { out, names, groups, stagings }
}

// The stage is in the first of the homes that will take it.
fn staging_for(out: io.Folder, group: Group) -> Staging {
  var staging = Staging.not_needed
  if group.members.all(member => member.is_taken) { return staging }
  for home in group.homes {
    made = Stage(out, home) catch e {
      staging = :failed(e.reason)
      continue
    }

    return :open(made)
  }

  staging
}

pub fn Batch.jobs(self) -> List<Job> {
  var jobs = List<Job>()
  for number, group in @groups {
    for member in group.members { jobs.push(Job { group: number, member }) }
  }

  jobs
}

pub fn Batch.error(self, job: Job, reason: FsError) -> io.Error {
  @out.error(@names[job.member.input], reason)
}

fn Batch.stage_of(self, job: Job) -> read Stage {
  match @stagings[job.group] {
    :open(made) => made
    :failed(reason) => fail @error(job, reason)
    :not_needed => panic("a group that has a new file has a stage")
  }
}

// `name` is that of the job's file, or of one of its new folders.
fn Batch.staged_path(self, job: Job, name: Str) -> Text {
  claim if succeeds { stage.is_in_stage(result) }
  claim if succeeds {
    @stagings[job.group] is :open(made) and result.starts_with("{made.path}/")
  }

  @stage_of(job).path_of(job.member.staged(name))
}

// Keep the file open for as long as the NewFile is used. It's made as private as `input`.
pub fn Batch.open(self, job: Job, input: io.File) -> (io.File, NewFile) {
  name = @names[job.member.input]
  file = if job.member.is_taken {
    @out.open(name)
  } else if job.is_created {
    @stage_of(job).reopen(@out, job.member.staged(name)) catch e { fail @error(job, e.reason) }
  } else {
    @create(job)
  }

  @keep_private(job, input, file)
  target = NewFile {
    id: file.handle.id(),
    use: if job.member.is_taken { :compare } else { :write },
  }

  (file, target)
}

// Takes from the job's staged file, which is open as `output`, any permission that `input` denies.
// Call this before writing any of that input's text.
pub fn Batch.keep_private(self, job: Job, input: io.File, output: io.File) {
  if job.member.is_taken { return }
  access = Access.of(input)
  {
    made = file_details.metadata_of(output)
    mode = access.narrow(u16(made.mode), made.group)
    if mode == made.mode { return }

    // A disk such as exFAT has one mode for all its files, and refuses or ignores a change. It can
    // still take a file that the same people may read.
    path = @staged_path(job, @names[job.member.input])
    file_details.set_metadata(@out, path, mode: mode) catch e {
      if e.reason is not :denied | :unsupported { fail e }
    }

    kept = u16(file_details.metadata_of(output).mode)
    if (kept & ~mode & privacy.read_bits) != 0 { fail output.error(:denied) }
  } catch e {
    fail @error(job, e.reason)
  }
}

// Returns true if it made the job's staged file, which is empty. If not, `open` tries again.
pub fn Batch.create_early(self, job: Job) -> Bool {
  if job.member.is_taken { return false }
  _ = @create(job) catch _ { return false }
  true
}

fn Batch.create(self, job: Job) -> io.File {
  path = @staged_path(job, @names[job.member.input])
  @out.create_new(path, none) catch e {
    if e.reason is not :missing { fail @error(job, e.reason) }
    {
      @out.make_folders(parent_of(path), durable: false)
      @out.create_new(path, none)
    } catch again {
      fail @error(job, again.reason)
    }
  }
}

// Has the disk write out what's in the stages, where one call can do that.
pub fn Batch.sync_so_far(self) {
  match FileControl.sync_filesystem(@out.handle) {
    :done | :failed(:invalid | :busy) => {}
    :failed(reason) => fail reason
    else => fail FsError.other
  }
}

// Why files aren't saved, by their inputs' positions.
pub type Failures = Map<Size, io.Error>

pub fn Batch.fail_all(self, reason: FsError, edit failures: Failures) {
  @fail_groups(@groups, reason, edit failures)
}

fn Batch.fail_groups(self, groups: [Group], reason: FsError, edit failures: Failures) {
  for group in groups {
    for member in group.members {
      _ = failures.get_or_insert(member.input, @out.error(@names[member.input], reason))
    }
  }
}
