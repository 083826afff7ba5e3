// One command's turn at a list. It keeps the folder and the graph file open, so that whatever is
// later put in their place can't be mistaken for them. Every guard against swaps and links is here.
import file_details
import io
import tasks
import ./pager { page_size }

pub table Refusal | message: Str {
  no_list         | "there's no list there, and only `create` makes one"
  replaced        | "the list was replaced while this command was using it, so nothing was changed"
  symbolic_link
    | "the graph file is a symbolic link. "
      + "Link to the list's folder instead, or put a real copy in the link's place"
  second_name
    | "the graph file has a second name (a hard link), so it can't be edited. "
      + "To make it a real copy, run `cp -p graph graph.new && mv graph.new graph` in the list's folder"
}

pub const graph_name = "graph"

// Locks don't hold back `mv`, `cp`, `rm` or `ln`, so any of these can happen during a turn.
pub type Hazard =
  | file_swapped    // The folder has another graph file, or none.
  | folder_swapped  // The list's path leads to another folder, or to none.
  | copied_over     // Someone else has written to the graph file.
  | deleted         // The graph file has no name left.
  | second_name     // The graph file has a hard link, so it may have two locks and two journals.

// What a command is about to do, and the hazards that have to stop it.
pub table Stage     | hazards: [Hazard] {
  // This saves the work of an edit that would only be refused at its end.
  editing           | [:second_name]

  // The pages have to be this list's, and this list the one that the user named, and no other's.
  writing           | [:file_swapped, :folder_swapped, :copied_over, :second_name]

  // A link that's made during the writes comes with a link to the journal, which would undo the
  // commit later. A swap stops nothing by now, or the journal would stay beside the new file.
  committing        | [:second_name]

  // An edit is lost with its file, or by way of a link to its journal that was made just now.
  reporting_commit  | [:deleted, :second_name]

  // This goes on if just the file is swapped, again so that its journal doesn't stay beside
  // another.
  undoing           | [:folder_swapped, :copied_over]

  // The list that was put right is gone, so there's nothing to go on with.
  reporting_undo    | [:deleted]

  // A swap can look like damage, or like a file that's missing or busy.
  reporting_failure | [:file_swapped, :folder_swapped, :copied_over]
}

// This changes when another file is copied over the graph file. Such a copy may have the same size
// and time, but the header has checksums that cover every page.
type Stamp { stat: io.Stat, header: List<u8>? }

fn Stamp.of(file: io.File) -> Stamp {
  Stamp { stat: file.stat(), header: file.read_exact(0, page_size) }
}

pub type Turn {
  path: Path,
  pub readonly folder: io.Folder,
  pub readonly file: io.File,
  // The same file, opened only to read. A sync through `file` would fail once it had been deleted,
  // as by a `mv` over it, and a save has to finish even then, or its journal would stay behind.
  file_to_sync: io.File,
  _lock: io.Lock,
  stamp: Stamp,
}

// Waits for a turn at the list that's at this path. Shared turns may overlap, and can only read.
pub fn Turn.wait(path: Path, shared: Bool) -> Turn {
  claim if succeeds { io.Folder.lock(shared: shared) returned _ }

  loop {
    folder = open_folder(path, shared)
    (file, again) = open_graph(folder, shared) catch io.Error { reason: :missing, .. } {
      // A `create` that was stopped may leave an empty folder, which is no more a list than a
      // missing one.
      if leads_to(path, folder) { fail Refusal.no_list }
      continue
    }

    file_to_sync = take again else continue

    // Readers that overlap would keep the folder from an edit for good. So a command locks the
    // graph file while it waits, and an edit that's waiting holds new readers back there.
    file.lock(shared: shared)
    lock = tasks.cancel_when(
      () => folder.lock(shared: shared),
      () => wait_for_swap(folder, file),
    ) catch io.Error { reason: :canceled, .. } {
      continue
    }

    // A writer keeps that lock too, in case the file gets into another folder.
    if shared { file.unlock() }

    stamp = Stamp.of(file)
    turn = Turn { path, folder, file, file_to_sync, _lock: lock, stamp }

    // Nothing has been read yet, so after a swap the command can just go to the new list.
    if not turn.finds(:folder_swapped) and not turn.finds(:file_swapped) { return turn }
  }
}

// A new list has no graph file to hold, so its turn is at just the folder, which is made if it's
// missing.
pub fn with_new_folder(path: Path, f: fn(io.Folder) fails io.Error) {
  folder = io.Folder.open_or_create(path)
  _lock = folder.lock()
  if not leads_to(path, folder) { fail Refusal.replaced }
  refuse_symbolic_link(folder)
  f(folder) catch e {
    if not leads_to(path, folder) { fail Refusal.replaced }
    fail e
  }
}

// Fails unless it's safe to go on to this stage.
pub fn Turn.check(self, stage: Stage) {
  claim if succeeds {
    every hazard in stage.hazards { is_ruled_out(hazard) }
  }

  for hazard in stage.hazards {
    if @finds(hazard) {
      fail if hazard is :second_name { Refusal.second_name } else { :replaced }
    }
  }
}

pub spec fn is_ruled_out(hazard: Hazard) -> Bool { Turn.finds(hazard: hazard) returned false }

fn Turn.finds(self, hazard: Hazard) -> Bool {
  match hazard {
    :file_swapped => not has_graph(@folder, @file)
    :folder_swapped => not leads_to(@path, @folder)
    :copied_over => Stamp.of(@file) != @stamp
    :deleted => file_details.metadata_of(@file).links == 0
    :second_name => file_details.metadata_of(@file).links > 1
  }
}

// Makes this turn's writes safe, and notes them, so that they aren't taken for someone else's.
pub fn Turn.sync(edit self) {
  @file_to_sync.sync()
  @stamp = Stamp.of(@file)
}

// Returns the same file, opened once more for a pager to own.
pub fn Turn.reopen(self) -> io.File {
  again = open_again(@folder, @file) catch io.Error { reason: :missing | :link, .. } { none }
  again else fail Refusal.replaced
}

// Once a graph file is replaced, its lock holds nobody back, so a waiter has to start again. It
// does that too if it can't tell.
fn wait_for_swap(folder: io.Folder, file: io.File) {
  while tasks.sleep(100ms) is :woke and (has_graph(folder, file) catch _ { false }) {}
}

fn open_folder(path: Path, shared: Bool) -> io.Folder {
  {
    if shared { io.Folder.open_to_read(path) } else { io.Folder.open_to_edit(path) }
  } catch io.Error { reason: :missing | :not_folder, .. } {
    fail Refusal.no_list
  }
}

// Returns a turn's `file`, and its `file_to_sync` unless there's a swap between the two.
fn open_graph(folder: io.Folder, shared: Bool) -> (io.File, io.File?) {
  refuse_symbolic_link(folder)
  file = if shared {
    folder.open(graph_name)
  } else {
    folder.open_to_write(graph_name, create: false)
  }

  again = open_again(folder, file)
  (file, again)
}

// A file can be opened only by its name, so this returns none if that's another file's by now.
fn open_again(folder: io.Folder, file: io.File) -> io.File? {
  again = folder.open(graph_name)
  if is_same(again.stat(), file.stat()) { again } else { none }
}

// A graph file that's in two folders would have two locks and two journals.
fn refuse_symbolic_link(folder: io.Folder) {
  if folder.stat(graph_name)?.kind is some(:link) { fail Refusal.symbolic_link }
}

fn leads_to(path: Path, folder: io.Folder) -> Bool { is_same(io.stat(path), folder.stat()) }

fn has_graph(folder: io.Folder, file: io.File) -> Bool {
  is_same(folder.stat(graph_name), file.stat())
}

fn is_same(a: io.Stat?, b: io.Stat?) -> Bool { a is some(x) and b is some(y) and x.is_same_file(y) }
