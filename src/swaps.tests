// These tests replace a list while the real main is using it.
import file_details
import io
import server/scenarios { CommandResult, main_host, run_command, write_file }
import ./commands {
  graph_of, has_file, interrupt, most_operations, prints, refusal, stop_an_edit, symlink, with_list,
}
import ./fixtures { first_format }

const replaced = "the list was replaced while this command was using it, so nothing was changed"

// The ways to put the list `new` in the place of `current`, which is a link to `answers`. The old
// list has no name if it's lost.
table Swap        | old_list: Str | new_list: Str {
  link            | "answers"     | "new"
  folder          | "old"         | "answers"
  moved_file      | "old"         | "answers"
  copied_file     | ""            | "answers"
  moved_over_file | ""            | "answers"
  deleted_file    | ""            | "answers"
  deleted_folder  | ""            | "answers"
}

fn Swap.make(self) {
  main_host().run_function(() => match self {
    :link => {
      file_details.make_symlink("new", at: "next")
      io.rename("next", "current")
    }
    :folder => {
      io.rename("answers", "old")
      io.rename("new", "answers")
    }
    :moved_file => {
      io.make_folders("old")
      io.rename("answers/graph", "old/graph")
      io.rename("new/graph", "answers/graph")
    }
    :copied_file => {
      file = io.open_to_write("answers/graph")
      file.resize(0)
      file.write_at(0, io.read("new/graph"))
    }
    :moved_over_file => io.rename("new/graph", "answers/graph")
    :deleted_file => {
      io.remove("answers/graph")
      io.copy_file("new/graph", "answers/graph")
    }
    :deleted_folder => {
      io.remove_tree("answers")
      io.rename("new", "answers")
    }
  })
}

// Each way for a command to write to a list of "café", "tap" and "top".
table Writer       | command: Str | output: Str            | new_words: Str {
  add              | "add zip"    | "added 1, removed 0\n" | "zip\n"
  no_change        | "remove zip" | "added 0, removed 0\n" | ""
  compact          | "compact"    | ""                     | ""
  upgrade          | "check"      | "ok\n"                 | ""
  upgrade_and_add  | "add zip"    | "added 1, removed 0\n" | "zip\n"
  recovery         | "check"      | "ok\n"                 | ""
  recovery_and_add | "add zip"    | "added 1, removed 0\n" | "zip\n"
}

const old_words = "café\ntap\ntop\n"

fn with_two_lists(writer: Writer, scene: fn()) {
  with_list("café tap top", () => {
    if writer is :upgrade | :upgrade_and_add { write_file("answers/graph", first_format) }
    if writer is :recovery | :recovery_and_add { stop_an_edit() }

    expect run_command("new create") == CommandResult {}
    expect run_command("new add precious").exit_code == 0
    symlink("answers", at: "current")
    scene()
  })
}

test "whenever a list is replaced, a command changes one whole list or neither" with scenarios {
  set_time_limit(120s)
  (writer, swap) = (each(Writer.all), each(Swap.all))
  with_two_lists(writer, () => {
    (old_graph, new_graph) = (graph_of("answers"), graph_of("new"))
    (result, (had_journal, had_written)) = interrupt(
      "current {writer.command}",
      each(1..=most_operations),
      () => {
        progress = (has_file("answers/journal"), graph_of("answers") != old_graph)
        swap.make()
        progress
      },
    ) else return

    // README.md gives this limit.
    if had_journal and swap is :copied_file { return }

    // A stopped edit's journal was left beside the new file before the command had its turn.
    if result == refusal(4, "the list is damaged: its journal is from another graph file") {
      expect writer is :recovery | :recovery_and_add and not had_written
      expect swap is :moved_file | :moved_over_file | :deleted_file
      expect graph_of(swap.new_list) == new_graph
      return
    }

    is_done = result == prints(writer.output)
    expect is_done or result == refusal(3, replaced)
    went_to_new = graph_of(swap.new_list) != new_graph
    if went_to_new { expect is_done and not had_written }
    expect run_command("current list")
      == prints("precious\n{if went_to_new { writer.new_words } else { "" }}")
    expect run_command("current check") == prints("ok\n")

    if swap.old_list.is_empty() { return }
    if not had_journal and not had_written { expect graph_of(swap.old_list) == old_graph }
    expect run_command("{swap.old_list} list")
      == prints("{old_words}{if is_done and not went_to_new { writer.new_words } else { "" }}")
    expect run_command("{swap.old_list} check") == prints("ok\n")
  })
}

test "whenever a list is taken away, the one that's put there after the command is usable"
    with scenarios {
  set_time_limit(120s)
  (writer, name, is_kept) =
    (each(Writer.all), each<Path>("answers", "answers/graph"), each(false, true))
  with_two_lists(writer, () => {
    new_graph = graph_of("new")
    (result, _) = interrupt("answers {writer.command}", each(1..=most_operations), () => {
      main_host()
        .run_function(() => if is_kept { io.rename(name, "aside") } else { io.remove_tree(name) })
    }) else return

    // The command never had its turn, so a stopped edit's journal is still there.
    if result == refusal(3, "there's no list there, and only `create` makes one") { return }

    expect result == prints(writer.output) or result == refusal(3, replaced)
    write_file("answers/graph", new_graph)
    expect run_command("answers list") == prints("precious\n")
    expect graph_of("answers") == new_graph
  })
}

test "a save that fails while its graph file is away is undone once that's back" with scenarios {
  writer = each(Writer.all)
  with_two_lists(writer, () => {
    (result, _) = interrupt("answers {writer.command}", each(1..=most_operations), () => {
      main_host().run_function(() => io.rename("answers/graph", "aside"))
      main_host().edit_disk(disk => { disk.write_errors_one_in = 1 })
    }) else return

    main_host().edit_disk(disk => { disk.write_errors_one_in = 0 })
    main_host().run_function(() => io.rename("aside", "answers/graph"))
    listed = run_command("answers list")
    expect listed == prints("{old_words}{writer.new_words}")
      or (result.exit_code == 3 and listed == prints(old_words))
    expect run_command("answers check") == prints("ok\n")
  })
}

test "whenever another graph file is moved in, a reader answers from one whole list"
    with scenarios {
  with_two_lists(:add, () => {
    (result, _) = interrupt(
      "current list",
      each(1..=most_operations),
      () => Swap.moved_over_file.make(),
    ) else return
    expect result == prints(old_words) or result == prints("precious\n")
  })
}

test "whenever its folder is replaced, create makes one list or none" with scenarios {
  with_two_lists(:add, () => {
    main_host().run_function(() => io.remove("answers/graph"))
    new_graph = graph_of("new")
    swap = each(Swap.link, Swap.folder, Swap.deleted_folder)
    (result, _) =
      interrupt("current create", each(1..=most_operations), () => swap.make()) else return
    expect result == CommandResult {}
      or result == refusal(3, replaced)
      or result == refusal(3, `"current/graph": it already exists`)
    expect graph_of(swap.new_list) == new_graph
    if swap.old_list.is_empty() { return }
    expect has_file("{swap.old_list}/graph") == (result.exit_code != 3)
  })
}
