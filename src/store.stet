// A word list's folder, which holds the graph file and, during a commit, its journal.
import io
import ./audit
import ./compaction
import ./journal { journal_name }
import ./pager { Damaged, Image, Pager, is_first_format, read_page }
import ./turn { Refusal, Turn, graph_name, with_new_folder }

// Makes the folder if it's missing. Fails if there's a list in it already.
pub fn create(path: Path, take pager: Pager) {
  bytes = pager.into_bytes()
  with_new_folder(path, folder => {
    if folder.exists(journal_name) { fail folder.error(journal_name, :exists) }
    folder.save_new(graph_name, bytes)
  })
}

// Calls `f` on the committed pages, which no other command changes meanwhile.
pub fn read<T: Owned, E>(path: Path, f: fn(edit Pager) -> T fails E | Damaged) -> T {
  // Whoever is at the other end of a pipe may be waiting for this list.
  claim never uses Stdin
  claim never uses Stdout

  // Even a reader takes the exclusive lock before it writes.
  claim before journal.roll_back(_) { io.Folder.lock(shared: false) returned _ }
  claim before journal.commit(_, _) { io.Folder.lock(shared: false) returned _ }

  var turn = Turn.wait(path, shared: true)
  if turn.folder.exists(journal_name) or needs_upgrade(turn) {
    _ = take turn
    turn = Turn.wait(path, shared: false)

    // Only the packing is refused, once the list has passed its check, so it can still be read.
    prepare(edit turn) catch Refusal.second_name {}
  }

  noticing_swaps(edit turn, (edit held) => {
    // A reader goes by the name, and not by `reopen`. It saves nothing, so it can answer from a
    // graph file that has just been moved in, where an edit has to be refused.
    var pager = Pager.open(held.folder.open(graph_name))
    f(edit pager)
  })
}

// Calls `f` on the committed pages, and commits its changes unless it fails.
pub fn update<T: Owned, E>(
  path: Path,
  f: fn(edit Pager) -> T fails E | Damaged,
  image: Image = Image {},
) -> T {
  claim never uses Stdin
  claim never uses Stdout
  claim before journal.roll_back(_) { io.Folder.lock(shared: false) returned _ }
  claim before journal.commit(_, _) { io.Folder.lock(shared: false) returned _ }
  claim before Pager.open(_, _, _) { journal.recover returned _ }
  claim if succeeds { journal.commit never failed }

  // The commit is skipped only if there's nothing to write.
  claim if succeeds {
    Pager.is_changed returned _
      and after Pager.is_changed(_) returned true { journal.commit returned _ }
  }

  var turn = Turn.wait(path, shared: false)
  turn.check(:editing)
  prepare(edit turn)

  noticing_swaps(edit turn, (edit held) => {
    var pager = Pager.open(held.reopen(), image: image)
    result = f(edit pager)
    if pager.is_changed() {
      journal.commit(edit held, pager)
    } else {
      // The caller relies on what's there, and the last commit may have been killed before the
      // removal of its journal was safe.
      held.folder.sync()
      held.check(:writing)  // It's refused wherever an edit with changes would be.
    }

    result
  })
}

// A swap can look like another failure. A file that's copied over the graph file looks like damage,
// and a deleted one is missing. A journal that's deleted while it's being saved is called busy.
fn noticing_swaps<T: Owned, E>(
  edit turn: Turn,
  f: fn(edit Turn) -> T fails E | Damaged | io.Error,
) -> T {
  f(edit turn) catch e {
    if e is Damaged(_) | io.Error { reason: :missing | :busy, .. } {
      turn.check(:reporting_failure)
    }

    fail e
  }
}

// The turn is exclusive.
fn prepare(edit turn: Turn) {
  noticing_swaps(edit turn, (edit held) => {
    journal.recover(edit held)
    upgrade(edit held)
  })
}

fn needs_upgrade(turn: Turn) -> Bool { is_first_format(read_page(turn.file, 0)) }

// Packing a file of the first format gives it sum pages. Until then only a full check can tell that
// a page is out of date, and packing would hide that.
fn upgrade(edit turn: Turn) {
  claim before journal.commit(_, _) { audit.check returned _ }

  if not needs_upgrade(turn) { return }
  var pager = Pager.open(turn.reopen())
  audit.check(edit pager)
  turn.check(:editing)
  compaction.compact(edit pager)
  journal.commit(edit turn, pager)
}
