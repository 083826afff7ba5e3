// A word list's folder, which holds the graph file and, during a commit, its journal. Commands
// take turns by locking the folder.
import file_details
import io
import ./audit
import ./compaction
import ./journal
import ./pager { Image, Pager, is_first_format, read_page }

pub table Refusal | message: Str {
  no_list         | "there's no list there, and only `create` makes one"
  symbolic_link
    | "the graph file is a symbolic link. "
      + "Link to the list's folder instead, or put a real copy in the link's place"
  second_name
    | "the graph file has a second name (a hard link), so it can't be edited. "
      + "To make it a real copy, run `cp -p graph graph.new && mv graph.new graph` in the list's folder"
}

fn graph_path(folder: Path) -> Path { "{folder}/graph" }

fn journal_path(folder: Path) -> Path { "{folder}/journal" }

// Makes the folder if it's missing. Fails if there's a list in it already.
pub fn create(folder: Path, take pager: Pager) {
  _lock = io.Folder.open_or_create(folder).lock()
  check_not_a_link(folder)
  if io.exists(journal_path(folder)) { fail io.error(journal_path(folder), :exists) }
  io.save_new(graph_path(folder), pager.into_bytes())
}

// Calls `f` on the committed pages, which no other command changes meanwhile.
pub fn read<T: Owned, E>(folder: Path, f: fn(edit Pager) -> T fails E) -> T {
  // Whoever is at the other end of a pipe may be waiting for this list.
  claim never uses Stdin
  claim never uses Stdout

  // Even a reader takes the exclusive lock before it writes.
  claim before journal.roll_back(_, _) { io.Folder.lock(shared: false) returned _ }
  claim before journal.commit(_, _, _) { io.Folder.lock(shared: false) returned _ }

  var lock = lock_list(folder, shared: true)
  if io.exists(journal_path(folder)) or needs_upgrade(folder) {
    _ = take lock
    lock = lock_list(folder, shared: false)
    recover(folder)
    upgrade(folder) catch Refusal.second_name {}  // It has passed its check, so it can be read.
  }

  var pager = Pager.open(io.open(graph_path(folder)))
  result = f(edit pager)
  _ = take lock
  result
}

// Calls `f` on the committed pages, and commits its changes unless it fails.
pub fn update<T: Owned, E>(
  folder: Path,
  f: fn(edit Pager) -> T fails E,
  image: Image = Image {},
) -> T {
  claim never uses Stdin
  claim never uses Stdout
  claim before journal.roll_back(_, _) { io.Folder.lock(shared: false) returned _ }
  claim before journal.commit(_, _, _) { io.Folder.lock(shared: false) returned _ }
  claim before Pager.open(_, _, _) { recover(folder) returned _ }
  claim if succeeds { journal.commit never failed }

  // The commit is skipped only if there's nothing to write.
  claim if succeeds {
    Pager.is_changed returned _
      and after Pager.is_changed(_) returned true { journal.commit returned _ }
  }

  _lock = lock_list(folder, shared: false)
  check_one_name(folder)
  recover(folder)
  upgrade(folder)

  var pager = Pager.open(io.open(graph_path(folder)), image: image)
  result = f(edit pager)
  if pager.is_changed() {
    journal.commit(journal_path(folder), open_to_write(folder), pager)
  } else {
    // The caller relies on what's there, and the last commit may have been killed before the
    // removal of its journal was safe.
    io.sync_parent(graph_path(folder))
  }

  result
}

// A `create` that was stopped may leave an empty folder, which is no more a list than a missing
// one.
fn lock_list(folder: Path, shared: Bool) -> io.Lock {
  if not io.exists(graph_path(folder)) { fail Refusal.no_list }
  check_not_a_link(folder)

  // Readers that overlap would keep the folder from an edit for good. So a command locks the graph
  // file while it waits, and an edit that's waiting holds new readers back there.
  gate = if shared { io.open(graph_path(folder)) } else { open_to_write(folder) }
  gate.lock(shared: shared)
  opened = if shared { io.Folder.open_to_read(folder) } else { io.Folder.open_to_edit(folder) }
  opened.lock(shared: shared)
}

// A graph file that's in two folders would have two locks and two journals.
fn check_not_a_link(folder: Path) {
  if io.stat_no_follow(graph_path(folder))?.kind is some(:link) { fail Refusal.symbolic_link }
}

fn check_one_name(folder: Path) {
  if file_details.metadata_of(io.open(graph_path(folder))).links > 1 { fail Refusal.second_name }
}

// The caller holds the exclusive lock, so any journal is from a commit that has stopped.
fn recover(folder: Path) {
  if io.exists(journal_path(folder)) {
    journal.roll_back(journal_path(folder), open_to_write(folder))
  }
}

fn needs_upgrade(folder: Path) -> Bool {
  is_first_format(read_page(io.open(graph_path(folder)), 0))
}

// Packing a file of the first format gives it sum pages. Until then only a full check can tell that
// a page is out of date, and packing would hide that. The caller holds the exclusive lock.
fn upgrade(folder: Path) {
  claim before journal.commit(_, _, _) { audit.check returned _ }

  if not needs_upgrade(folder) { return }
  var pager = Pager.open(io.open(graph_path(folder)))
  audit.check(edit pager)
  check_one_name(folder)
  compaction.compact(edit pager)
  journal.commit(journal_path(folder), open_to_write(folder), pager)
}

fn open_to_write(folder: Path) -> io.File { io.open_to_write(graph_path(folder), create: false) }
