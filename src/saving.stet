// Rewrites all the inputs and saves their new files.
//
// homes.stet sorts the new files into groups, each of which shares a stage. A few groups at a time
// make a batch, which the workers fill, and which then gives its files their names.
import cli
import io
import ./batch { Batch, Failures }
import ./homes { Group }
import ./tally
import ./workers { Setup }

// The counts of the files that were written, and why the others weren't.
pub data Totals { counts: List<Int>, are_counts_lost: Bool = false, failures: Failures = Map() }

type Saver {
  setup: read Setup,
  inputs: [cli.File],
  out: read io.Folder,
  names: [Text],
  totals: Totals,
}

// `names` has the path of each input's new file, inside `out`.
pub fn save_all(setup: Setup, inputs: [cli.File], out: io.Folder, names: [Text]) -> Totals {
  totals = Totals { counts: List.filled(setup.rewriter.pair_count, 0) }
  var saver = Saver { setup, inputs, out, names, totals }
  saver.save(homes.shared(out, names, List.filled_by(inputs.size, input => Size(input))))

  // A disk may refuse a move between folders that seem alike, as it does between two quotas. Those
  // files are written again, each in its own home.
  refused = saver.take_refused_moves()
  saver.save(homes.separate(out, names, refused))
  take saver.totals
}

fn Saver.save(edit self, groups: [Group]) {
  for some_groups in groups.chunks(batch.max_groups) {
    @save_batch(Batch(@out, @names, some_groups))
  }
}

fn Saver.save_batch(edit self, batch: Batch) {
  jobs = workers.create_all(@setup, @inputs, batch)
  (counted, sync_failure) = workers.rewrite_all(@setup, @inputs, batch, jobs)
  for job, e in counted.failures { @totals.failures[jobs[job].member.input] = e }
  if sync_failure is some(reason) { batch.fail_all(reason, edit @totals.failures) }
  batch.publish(edit @totals.failures)

  // A file that has failed since it was counted is taken off again.
  var saved = counted
  for number, job in jobs {
    if saved.failures.has(number) or not @totals.failures.has(job.member.input) { continue }
    path = @inputs[job.member.input].path()
    saved.take_back(number, () => workers.count_again(@setup, path)) catch _ {
      @totals.are_counts_lost = true
    }
  }

  tally.add_counts(edit @totals.counts, saved.counts)
}

// Returns the positions of the inputs whose moves were refused, and forgets those failures. A pipe
// can't be read again, so its failure stays.
fn Saver.take_refused_moves(edit self) -> List<Size> {
  var refused = List<Size>()
  for input, file in @inputs {
    if @totals.failures.get(input)?.reason == :cross_device and workers.is_file(file.path()) {
      _ = @totals.failures.swap_remove(input)
      refused.push(input)
    }
  }

  refused
}
