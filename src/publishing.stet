// Syncs a batch's stages, and moves their files out to their names.
part of batch

// Gives each file its name, unless it's in `failures`, and adds those that can't be saved. The rest
// are durable when this returns.
pub fn Batch.publish(self, edit failures: Failures) {
  // A stage's sync may cover the whole disk, and a write that's lost is reported to just one sync.
  claim before io.Folder.rename_new(_, _, _) { io.Folder.sync_tree never failed _ }

  var to_sync = Set<Text>()
  for number in 0..@groups.size {
    paths = @publish_group(number, edit failures) catch e {
      @fail_groups(@groups[number..], e.reason, edit failures)
      break
    }

    to_sync.add_all(paths)
  }

  for staging in @stagings {
    if staging is :open(made) { made.remove(@out) }
  }

  @out.sync_all(to_sync.keys()) catch e { @fail_all(e.reason, edit failures) }
}

// Returns what has to be synced for the group's names to last. Fails, having moved nothing, if its
// stage can't be synced.
fn Batch.publish_group(self, number: Size, edit failures: Failures) -> Set<Text> {
  // Nothing gets its name until its stage has been synced.
  claim before io.Folder.rename_new(_, from, _) {
    any io.Folder.sync_tree(_, synced) returned _ {
      stage.is_stage(synced) and from.starts_with("{synced}/")
    }
  }

  group = @groups[number]

  if @stagings[number] is :open(made) { @out.sync_tree(made.path) }

  // A folder takes all that's in it along, and only the disk knows for sure which names lead there.
  may_move_folders = not group.members.any(member => failures.has(member.input))
    and not have_alike_folders(group.members.map(member => @names[member.input][..]))
  var mover = Mover { batch: self, may_move_folders }
  for member in group.members {
    if failures.has(member.input) { continue }
    name = @names[member.input]
    if member.is_taken {
      mover.sync_later(name)
    } else {
      mover.move_out(Job { group: number, member }) catch e {
        failures[member.input] = @out.error(name, e.reason)
        mover.may_move_folders = false
      }
    }
  }

  take mover.to_sync
}

// Returns true if these names have two folders that a disk which ignores case could take for one.
fn have_alike_folders(names: [Str]) -> Bool {
  var folders = Set<Text>(), keys = Set<Text>()
  for name in names {
    for folder in folders_of(name) {
      // Without the slash, the key would leave out any white space at the name's end.
      if folders.add(folder) and not keys.add(unicode.name_key("{folder}/")) { return true }
    }
  }

  false
}

// What has become of a folder that wasn't there when the run began.
type Fate = moved_whole | split

// Moves one group's files out of its stage.
type Mover {
  batch: read Batch,
  may_move_folders: Bool,          // whole, with all the files that are in them
  fates: Map<Text, Fate> = Map(),  // of the folders that it has tried to move
  to_sync: Set<Text> = Set(),      // the files and folders to sync, once all have moved
}

// Moves the job's file, or the highest of its new folders that can move whole.
fn Mover.move_out(edit self, job: Job) {
  name = @batch.names[job.member.input]
  for folder in folders_of(name) {
    if folder.size <= job.member.home_size { continue }
    if @may_move_folders and not @fates.has(folder) {
      was_free = @move(job, folder)
      @fates[folder] = if was_free { :moved_whole } else { :split }
    }

    if @fates.get(folder) == :moved_whole { return }
  }

  // Another run may have saved the same bytes meanwhile.
  if not @move(job, name) {
    new_file.compare_files(@batch.out.open(@batch.staged_path(job, name)), @batch.out.open(name))
    @sync_later(name)
  }
}

// Returns false if the name is taken.
fn Mover.move(edit self, job: Job, name: Str) -> Bool {
  parent = parent_of(name)
  if not @to_sync.has(parent) {
    if parent.size > job.member.home_size { @batch.out.make_folders(parent, durable: false) }
    @sync_later(parent)
  }

  @batch.out.rename_new(@batch.staged_path(job, name), name, durable: false) catch e {
    if e.reason is :exists { return false }
    fail @batch.out.error(name, e.reason)
  }

  true
}

// A name may have been made by a run that was killed before it synced, and so may its folders.
fn Mover.sync_later(edit self, name: Str) {
  @to_sync.add(name)
  @to_sync.add("")
  for folder in folders_of(name) { @to_sync.add(folder) }
}
