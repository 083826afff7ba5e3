// One command's turn at a list. It keeps the folder and the graph file open, so that whatever is
// later put in their place can't be mistaken for them.
import file_details
import io
import tasks
import ./pager { page_size }

pub table Refusal | message: Str {
  no_list         | "there's no list there, and only `create` makes one"
  replaced        | "the list was replaced while this command was using it, so nothing was changed"
  symbolic_link
    | "the graph file is a symbolic link. "
      + "Link to the list's folder instead, or put a real copy in the link's place"
  second_name
    | "the graph file has a second name (a hard link), so it can't be edited. "
      + "To make it a real copy, run `cp -p graph graph.new && mv graph.new graph` in the list's folder"
}

pub const graph_name = "graph"

// This changes when another file is copied over the graph file. Such a copy may have the same size
// and time, but the header has checksums that cover every page.
type Stamp { stat: io.Stat, header: List<u8>? }

fn Stamp.of(file: io.File) -> Stamp {
  Stamp { stat: file.stat(), header: file.read_exact(0, page_size) }
}

pub type Turn {
  path: Path,
  pub readonly folder: io.Folder,
  pub readonly file: io.File,
  // The same file, opened only to read. A sync through `file` would fail once it had been deleted,
  // as by a `mv` over it, and a save has to finish even then, or its journal would stay behind.
  file_to_sync: io.File,
  _lock: io.Lock,
  stamp: Stamp,
}

// Waits for a turn at the list that's at this path. Shared turns may overlap, and can only read.
pub fn Turn.wait(path: Path, shared: Bool) -> Turn {
  claim if succeeds { io.Folder.lock(shared: shared) returned _ }

  loop {
    folder = open_folder(path, shared)
    (file, file_to_sync) = open_graph(folder, shared) catch io.Error { reason: :missing, .. } {
      // A `create` that was stopped may leave an empty folder, which is no more a list than a
      // missing one.
      if leads_to(path, folder) { fail Refusal.no_list }
      continue
    }

    if not is_same(file.stat(), file_to_sync.stat()) { continue }

    // Readers that overlap would keep the folder from an edit for good. So a command locks the
    // graph file while it waits, and an edit that's waiting holds new readers back there.
    file.lock(shared: shared)
    lock = tasks.cancel_when(
      () => folder.lock(shared: shared),
      () => wait_for_swap(folder, file),
    ) catch io.Error { reason: :canceled, .. } {
      continue
    }

    // A writer keeps that lock too, in case the file gets into another folder.
    if shared { file.unlock() }

    stamp = Stamp.of(file)
    turn = Turn { path, folder, file, file_to_sync, _lock: lock, stamp }
    if leads_to(path, turn.folder) and has_graph(turn.folder, turn.file) { return turn }
  }
}

// Once a graph file is replaced, its lock holds nobody back, so a waiter has to start again. It
// does that too if it can't tell.
fn wait_for_swap(folder: io.Folder, file: io.File) {
  while tasks.sleep(100ms) is :woke and (has_graph(folder, file) catch _ { false }) {}
}

fn open_folder(path: Path, shared: Bool) -> io.Folder {
  {
    if shared { io.Folder.open_to_read(path) } else { io.Folder.open_to_edit(path) }
  } catch io.Error { reason: :missing | :not_folder, .. } {
    fail Refusal.no_list
  }
}

// Returns a turn's `file` and `file_to_sync`.
fn open_graph(folder: io.Folder, shared: Bool) -> (io.File, io.File) {
  check_not_a_link(folder)
  file = if shared {
    folder.open(graph_name)
  } else {
    folder.open_to_write(graph_name, create: false)
  }

  (file, folder.open(graph_name))
}

// A graph file that's in two folders would have two locks and two journals.
pub fn check_not_a_link(folder: io.Folder) {
  if folder.stat(graph_name)?.kind is some(:link) { fail Refusal.symbolic_link }
}

pub fn Turn.check_one_name(self) {
  if file_details.metadata_of(@file).links > 1 { fail Refusal.second_name }
}

pub fn Turn.check_not_deleted(self) {
  if file_details.metadata_of(@file).links == 0 { fail Refusal.replaced }
}

pub fn leads_to(path: Path, folder: io.Folder) -> Bool { is_same(io.stat(path), folder.stat()) }

fn is_same(a: io.Stat?, b: io.Stat?) -> Bool { a is some(x) and b is some(y) and x.is_same_file(y) }

fn has_graph(folder: io.Folder, file: io.File) -> Bool {
  is_same(folder.stat(graph_name), file.stat())
}

// Fails unless the path still leads to this list, and nobody else has written to it.
pub fn Turn.check_in_place(self) {
  if not has_graph(@folder, @file) { fail Refusal.replaced }
  @check_folder_and_contents()
}

pub fn Turn.check_may_edit(self) {
  @check_in_place()
  @check_one_name()
}

pub fn Turn.check_folder_and_contents(self) {
  if not leads_to(@path, @folder) or Stamp.of(@file) != @stamp { fail Refusal.replaced }
}

// Makes this turn's writes safe, and notes them, so that they aren't taken for someone else's.
pub fn Turn.sync(edit self) {
  @file_to_sync.sync()
  @stamp = Stamp.of(@file)
}

// Returns the same file, opened once more for a pager to own.
pub fn Turn.reopen(self) -> io.File {
  file = @folder.open(graph_name) catch io.Error { reason: :missing | :link, .. } {
    fail Refusal.replaced
  }

  if not is_same(file.stat(), @file.stat()) { fail Refusal.replaced }
  file
}
