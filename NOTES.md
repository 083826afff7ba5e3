# Notes

## Open questions
None.

## Rules that must always hold
1. Adding or removing a word never adds or removes any other word.
2. States are merged only when they accept exactly the same endings.
3. After each commit or recovery, no two live states are equivalent.
4. An edit happens completely or not at all, whenever the program or the power stops. One that was reported as done is never lost, nor undone by another that ran at the same time, however each one named the list.
5. A stopped edit can still be undone for as long as its graph file is in place.
6. A command changes only the list that it opened, and never one that's put in its place. Nor is that one left unusable just by a swap of the graph file during a save, other than by copying over it.
7. A damaged file is reported, and never read as a different list.
8. A search finds every word that fits, once, and no other. A loose test or search does so by keys, however a word is cased, spaced or punctuated.
9. Two words share a line of `clashes` exactly when they have the same key and it isn't empty.
10. A successful `apply` is like applying each file alone, in turn. A word is there or not as the last file that names it says, and each file's line has the numbers that it would then have printed.

## Other rules
These are the ones that neither SPEC.md nor README.md gives.

### Words and input
- A word can't be empty, and has no longest length. One that starts with `-` goes after `--`. A pattern or a rack has to pass the same checks.
- A letter is any one Unicode code point but a control character, so an accent that's written separately is a letter of its own.
- In each input file, empty lines are skipped, and CR LF is allowed, as is a byte-order mark at the very start. One bad line refuses the whole command, and no numbers are printed.
- A word that starts with a byte-order mark (U+FEFF) can't be added, or be on a line of a file. If an older list has one, remove it by giving it as an argument, since a mark that starts piped input is dropped.
- A second `--from` is refused, and so is `--loose` on an edit.

### Edits
- Adding a word that's there, or removing one that isn't, is no error and isn't counted. If one of `apply`'s files names a word twice, its last line counts.
- A file that `apply` is given twice is applied twice, but a second `-` is bad input.
- With several files, `apply` prints each name as given, byte for byte, and reports a bad line as `NAME: line N: …`.
- An edit that exits with 3 may have been committed, as when only its report was lost. Running it again is safe.
- Freed space is used again. An edit that leaves over a quarter of the file free also packs it, and needs disk room for a copy of the file meanwhile.

### Searches
- Words are printed in order of their code points, within a line too. The lines of `clashes` are in order of their first words. `has` prints each word or guess as it was given.
- `list` exits with 0 even if the list is empty.
- `rack --all` has to use the blanks too.
- Without `--loose`, a `?` in a word needs a blank, and `*` and brackets are plain letters.
- A loose pattern's other characters, in brackets too, are treated as for a key. So are a loose rack's tiles, apart from `?`.
- These are bad input: a loose pattern or rack with nothing left after dropping, an empty set (`[]` or `[^]`), a `[` or a `]` with no partner, and a set with a character that a key drops. That includes `-`, `?`, `*`, a separate accent, and a `^` that isn't first.
- On three million words, one guess or a pattern such as `red?erring` has to be answered at once, without reading the whole list. Ten thousand guesses may take a few seconds at most, and twenty stars no longer than a few runs of `list`.
- Steps are bytes of UTF-8, so the states that `stats` counts include those inside a letter outside ASCII. An empty list has none.

### Waiting, swaps and links
- An edit waits for commands that are reading the list, but not for their output to be taken. So a search finds all its words before it prints any. A command that has waited 10 s says so on standard error, and goes on waiting.
- A command that's refused for a swap or a second name prints no numbers. An edit is refused even if it would change nothing, or the link is made while it runs. A waiting `create` is refused too, and doesn't go to the new folder.
- A command that's already writing when its list is replaced removes its journal. If the old graph file or its folder has been deleted by then, as by a `mv` over the file, it exits with 3 and says that the list was replaced. So does a reader that was undoing a stopped edit or upgrading the list.
- A graph file counts as copied over once its size, time or header changes, so `touch` refuses a running edit too. A reader that finds pages of another file then exits with 3, and not 4.
- If a graph file has a second name, a stopped edit is still undone. If it's in the first format, each reader checks it in full, and doesn't pack it.
- A list's name may end in `/.`.

### Files, damage and old formats
- A journal that's damaged, or is from another graph file, is refused with 4 and left alone. One that an older build left is still used, but an older build refuses this one's.
- The journal has pages of the list, and gets a new file's usual permissions. So it's the folder's permissions that keep a list private, and not the graph file's alone.
- An edit needs permission to write, even if it changes nothing. So does recovery, even in a command that only reads.
- A command reports damage only in the pages that it needs, and `check` needs them all. A whole file that's put back, as from a backup, is the list that it was then.
- A list in the first format, which has no sum pages, is checked in full and packed by the first command that opens it, even one that only reads. That needs permission to write, and is a commit of its own, after which the first release can't read the list. If the check fails, the list is reported as damaged and left alone.
