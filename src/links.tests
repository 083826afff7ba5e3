// These tests run the real main on lists that have more than one name.
import file_details
import io
import server/scenarios { CommandResult, check_concurrent, main_host, run_command, write_file }
import ./commands {
  graph_of, has_file, interrupt, most_operations, prints, refusal, stop_an_edit, symlink, with_list,
}
import ./fixtures { first_format, second_format }

// This is `cp -al`.
fn snapshot(from: Path, to: Path) {
  main_host().run_function(() => {
    io.make_folders(to)
    for name in io.list_names(from) { file_details.make_hard_link("{from}/{name}", "{to}/{name}") }
  })
}

const second_name = "the graph file has a second name (a hard link), so it can't be edited. "
  + "To make it a real copy, run `cp -p graph graph.new && mv graph.new graph` in the list's folder"

const symbolic_link = "the graph file is a symbolic link. "
  + "Link to the list's folder instead, or put a real copy in the link's place"

const edits: List<Text> = ["add tip", "add tap", "remove tap", "apply -", "compact"]

test "a list whose graph file has a second name can be read, and not edited" with scenarios {
  with_list("tap top", () => {
    snapshot("answers", "bob")
    before = graph_of("answers")
    name = each("answers", "bob")
    expect run_command("{name} {each(edits)}", input: "-tap") == refusal(3, second_name)
    expect run_command("{name} list") == prints("tap\ntop\n")
    expect run_command("{name} check") == prints("ok\n")
    expect graph_of("answers") == before
  })
}

test "a stopped edit is undone, even if the graph file has a second name" with scenarios {
  with_list("", () => {
    stop_an_edit()
    snapshot("answers", "bob")
    for name in ["bob", "answers"] {
      expect run_command("{name} list") == prints("café\ntap\ntop\n")
      expect not has_file("{name}/journal")
    }
  })
}

test "every command refuses a graph file that's a symbolic link" with scenarios {
  with_list("", () => {
    expect run_command("outer/inner create") == CommandResult {}
    symlink(each<Path>("inner/graph", "../answers/graph", "missing"), at: "outer/graph")
    command = each(edits + ["create", "has tap", "list", "rack tap", "stats", "check"])
    expect run_command("outer {command}") == refusal(3, symbolic_link)
  })
}

test "a link to a list's folder works" with scenarios {
  with_list("tap", () => {
    symlink("answers", at: "current")
    expect run_command("{each("current", "current/.")} add top") == prints("added 1, removed 0\n")
    expect run_command("answers list") == prints("tap\ntop\n")
  })
}

// The ways for `ann` to lead to the graph file of `ann/bob`.
type Alias = hard_link | symbolic_link | link_through_link

fn with_alias(alias: Alias, graph: [u8], scene: fn()) {
  with_list("", () => {
    write_file("ann/bob/graph", graph)
    symlink("bob", at: "ann/current")
    match alias {
      :hard_link => snapshot("ann/bob", "ann")
      :symbolic_link => symlink("bob/graph", at: "ann/graph")
      :link_through_link => symlink("current/graph", at: "ann/graph")
    }

    scene()
  })
}

test "no command changes the list in another folder" with scenarios {
  graph = each(first_format, second_format)
  with_alias(each(Alias.all), graph, () => {
    _ = run_command("ann {each(edits + ["create", "list", "check"])}", input: "-tap")
    expect graph_of("ann/bob") == copy graph
    expect run_command("ann/bob has café tap top") == prints("yes café\nyes tap\nyes top\n")
  })
}

test "two edits at once act as if one ran first, however each names the list" with scenarios {
  with_alias(each(Alias.all), second_format, () => {
    (first, second) = each(("ann", "ann/bob"), ("ann/current", "ann/bob/."))
    check_concurrent("{first} add one", "{second} add two", reads: ["ann list", "ann/bob list"])
  })
}

test "an edit isn't reported if a link is made at any point of it" with scenarios {
  with_list("tap", () => {
    before = graph_of("answers")
    (result, was_committed) = interrupt("answers add tip", each(1..=most_operations), () => {
      snapshot("answers", "bob")
      graph_of("answers") != before and not has_file("answers/journal")
    }) else return

    expect result == refusal(3, second_name)
    expect not has_file("answers/journal")

    // If the snapshot has the edit's journal, reading it undoes the edit in both folders.
    for name in ["bob", "answers"] {
      expect run_command("{name} list")
        == prints(if was_committed { "tap\ntip\n" } else { "tap\n" })
      expect run_command("{name} check") == prints("ok\n")
    }
  })
}

test "an edit isn't undone by another, if its graph file moves to that one's folder"
    with scenarios {
  with_list("tap", () => {
    (first, second) = interrupt("answers add one", each(1..=most_operations), () => {
      main_host().run_function(() => {
        io.make_folders("bob")
        io.rename("answers/graph", "bob/graph")
      })

      run_command("bob add two")
    }) else return

    expect second.exit_code == 0 and first.exit_code is 0 | 3
    expect run_command("bob list")
      == prints(if first.exit_code == 0 { "one\ntap\ntwo\n" } else { "tap\ntwo\n" })
    expect run_command("bob check") == prints("ok\n")
  })
}
