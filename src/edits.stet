// The commands that add and remove words. Each is one commit, and prints what it changed.
import io
import system
import ./compaction
import ./graph { Batch, Tally }
import ./input { Files }
import ./journal
import ./pager { Image, Pager }
import ./store

pub fn apply_one(list: Path, take batch: Batch) {
  // An edit isn't reported until it's safe.
  claim before io.write_stdout(_) { store.update returned _ }

  tallies = edit_list(list, [batch])
  io.write_stdout(report_line(tallies[0]))
}

pub fn apply_files(list: Path, files: Files) {
  claim before io.write_stdout(_) { store.update returned _ }

  var lines = ""
  for i, tally in edit_list(list, input.read_batches(files)) {
    lines.add(input.label(files[i], among: files) + report_line(tally))
  }

  io.write_stdout(system.raw_name_bytes(lines))  // A file's name needn't be UTF-8.
}

fn report_line(tally: Tally) -> Text { "added {tally.added}, removed {tally.removed}\n" }

// This is all that `add`, `remove` and `apply` do with their words. It returns each batch's tally.
//
// No caller passes `image`, which stands for what the file holds. As a parameter, it makes the
// claim hold for every file. With just the empty default, the opened pages would never count as
// faithful, and the claim would say nothing.
fn edit_list(list: Path, batches: [Batch], image: Image = Image {}) -> List<Tally> {
  // What's committed is the list that was opened, with just the batches' changes, and it's minimal.
  claim before journal.commit(_, edited) {
    every Pager.open returned opened {
      if graph.goes_on(opened, edited) { is_right_edit(opened, edited, batches) }
    }
  }

  store.update(list, (edit pager) => edit_graph(edit pager, batches), image)
}

spec fn is_right_edit(before: Pager, after: Pager, batches: [Batch]) -> Bool {
  graph.is_edited_in_order(before, after, batches)
    and graph.is_minimal(after)
    and graph.is_sound(after)
}

fn edit_graph(edit pager: Pager, batches: [Batch]) -> List<Tally> {
  claim if succeeds and graph.goes_on(old pager, pager) { is_right_edit(old pager, pager, batches) }
  claim if succeeds { graph.apply_in_order returned result }

  tallies = graph.apply_in_order(edit pager, batches)
  if compaction.is_due(edit pager) { compaction.compact(edit pager) }
  proof if graph.goes_on(old pager, pager) { graph.sound_graphs_are_minimal(pager) }
  tallies
}
