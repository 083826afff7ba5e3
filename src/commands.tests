// Helpers for the tests that run the real main on a simulated machine.
import file_details
import sim
import server/scenarios { CommandResult, main_host, read_file_bytes, run_command, write_file }
import ./fixtures { second_format, second_journal }
import ./main
import ./pager { page_size }

pub fn with_no_list(scene: fn()) { scenarios.run(main.main, autostart: false, scene) }

// Runs the scene on a machine where the list `answers` has these words.
pub fn with_list(words: Str, scene: fn()) {
  with_no_list(() => {
    expect run_command("answers create") == CommandResult {}
    expect run_command("answers add -f -", input: words.replace(" ", "\n")).exit_code == 0
    scene()
  })
}

pub fn prints(stdout: Str) -> CommandResult { CommandResult { stdout } }

pub fn refusal(exit_code: u8, message: Str) -> CommandResult {
  CommandResult { exit_code, stderr: "wordgraph: {message}\n" }
}

pub const mark = "\u{feff}"

// Its 1,000 states fill four pages.
pub fn long_word() -> Text { "z".repeat(1000) }

// `stats` shows whether the graph is still minimal, and `check` shows the rest of the file.
pub const readers: List<Text> = ["answers list", "answers stats", "answers check"]

pub const key_searches: List<Text> = [
  "has --loose TIP",
  "fill --loose T?P*",
  "rack --loose --all P-T-?",
  "clashes",
]

pub fn graph_of(list: Str) -> List<u8> {
  read_file_bytes("{list}/graph") else panic("the list has a graph file")
}

pub fn has_file(path: Str) -> Bool { read_file_bytes(path) is not none }

// Makes `answers` a list of "café", "tap" and "top" that was stopped as it added "tip".
pub fn stop_an_edit(journal: [u8] = second_journal) {
  write_file("answers/graph", second_format)
  write_file("answers/journal", journal)
}

// Flips a bit in this page of `answers`.
pub fn damage_page(number: Size) {
  var bytes = graph_of("answers")
  bytes[number * page_size + 10] ^= 1
  write_file("answers/graph", bytes)
}

pub fn symlink(target: Path, at: Path) {
  main_host().run_function(() => file_details.make_symlink(target, at))
}

pub const most_operations = 150

// Runs the command, and calls `f` just before this one of its file operations. Returns none if it
// doesn't have that many.
pub fn interrupt<T>(command: Str, operation: Int, f: concurrent fn() -> T) -> (CommandResult, T)? {
  (result, found) = sim.pause_at_file_operation(operation, 1m, () => run_command(command), _ => f())
  if operation == most_operations { expect found is none }  // So no operation was left out.
  (result, try found)
}
