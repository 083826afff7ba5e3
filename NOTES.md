# Notes

## Open questions
None.

## Rules that must always hold
1. Adding or removing a word never adds or removes any other word.
2. States are merged only when they accept exactly the same endings.
3. After each commit or recovery, no two live states are equivalent.
4. An edit happens completely or not at all, whenever the program or the power stops, and an edit that was reported as done is never lost.
5. A search lists every word that fits, once, and no other.
6. A damaged file is reported, and never read as a different list.
7. A loose test or search finds every stored word whose key fits, once, and no other, however that word is cased, spaced or punctuated.
8. Two words share a line of `clashes` exactly when they have the same key and it isn't empty.
9. After a successful `apply`, a word is there or not as the last file that names it says.
10. Each file's line has the numbers that applying it alone, after the files before it, would have printed.
11. An edit that's reported as done is never undone by another that ran at the same time, however each one named the list.
12. A command changes only the list that it opened, and never one that's put in its place.
13. Replacing the graph file during a save, other than by copying over it, never by itself leaves the new list unusable or changed.
14. A stopped edit can still be undone for as long as its graph file is in place.

## Other rules
- A word is kept byte for byte, even with spaces at its ends, so `CAFE`, `cafe` and `café` are three words, and edits refuse `--loose`. It can't be empty, and has no longest length. One that starts with `-` goes after `--`.
- A pattern or a rack has to pass the same checks as a word. In both, `?` is a blank. Without `--loose`, a `?` in a word needs one, and `*` and brackets are plain letters.
- A letter is any one Unicode code point but a control character, so an accent that's written separately is a letter of its own.
- Steps are bytes of UTF-8, so the states that `stats` counts include those inside a letter outside ASCII. An empty list has none.
- Searches print words in order of their code points. A rack's words needn't use all its tiles, but with `--all` they do, blanks included.
- A text's *key* is made letter by letter. A to Z become a to z. ÀÁÂÃÄÅ, Ç, ÈÉÊË, ÌÍÎÏ, Ñ, ÒÓÔÕÖØ, ÙÚÛÜ and ÝŸ, and their small forms, become a, c, e, i, n, o, u and y. Any ASCII character but a letter or a digit is dropped, as are ¡, ¿, U+00A0, U+0300 to U+036F and U+2010 to U+2027. Anything else stays as it is.
- `has --loose` prints `no GUESS`, or `yes GUESS` and then a tab and the word for each stored word with the guess's key, in order of code points. The guess is printed as given.
- `fill --loose` fits a pattern to the whole key. `?` is one letter, `*` is any run, even an empty one, `[abc]` is one of those letters and `[^abc]` is any other. The remaining characters, in brackets too, are treated as for a key. `rack --loose` spells keys, and treats its tiles so too, apart from `?`.
- These are bad input: a loose pattern or rack with nothing left after dropping, an empty set (`[]` or `[^]`), a `[` or a `]` with no partner, and a set with a character that a key drops. That includes `-`, `?`, `*`, a separate accent, and a `^` that isn't first.
- `clashes` prints a line for each key that several words share, with those words in order of code points and tabs between them. Lines are in order of their first words. It exits with 1 if there are none.
- A word whose key is empty clashes with nothing, and no loose `fill` or `rack` finds it, not even `*`. A guess whose key is empty matches only the word that's exactly that guess.
- On three million words, one guess or a pattern such as `red?erring` is answered at once, without reading the whole list. Ten thousand guesses take a few seconds at most, and twenty stars no longer than a few runs of `list`.
- A command takes one `--from`, and a second is refused.
- `apply` takes one or more files, and makes their changes in the order given. A file that's named twice is applied twice, but a second `-` is bad input.
- All of an `apply`'s files are one edit, under rule 4. So a bad line in any of them, or one that can't be read, leaves the list as it was, and no numbers are printed. With several files, a bad line is reported as `NAME: line N: …`.
- With several files, `apply` prints `NAME: added N, removed N` for each, even one that changes nothing, and no totals. The name is printed as given, byte for byte. A word that one file adds and the next removes is counted in both.
- In each input file, empty lines are skipped, and CR LF is allowed, as is a byte-order mark at the very start. One bad line refuses the whole command.
- A word that starts with a byte-order mark (U+FEFF) can't be added, or be on a line of a file. If an older list has one, remove it by giving it as an argument, since a mark that starts piped input is dropped.
- Adding a word that's there, or removing one that isn't, is no error and isn't counted. If one of `apply`'s files names a word twice, its last line counts.
- `list` exits with 0 even if the list is empty.
- An edit that exits with 3 may have been committed, as when only its report was lost. Running it again is safe.
- Freed space is used again. An edit that leaves over a quarter of the file free also packs it, and needs disk room for a copy of the file meanwhile.
- An edit waits for commands that are reading the list, but not for their output to be taken. So a search finds all its words before it prints any. A command sees every edit that was reported before it started, and a stream of readers can't keep an edit out. Commands that wait together may go in any order. A command that has waited 10 s says so on standard error, and goes on waiting.
- The file `journal` in a list's folder is part of the list, so never delete it, and back up as README.md says. A copy with a journal in it is treated as a list that crashed, however it got there. A journal that's damaged, or is from another graph file, is refused with 4 and left alone. Only the second kind may be moved away, as README.md shows. A journal that an older build left is still used, but an older build refuses this one's.
- A command that writes exits with 3, says that the list was replaced, prints no numbers and changes neither list, if its link, folder or graph file is replaced before it starts to write. That's so even of an edit that changes nothing. One that's still reading its input or waiting for its turn goes to the new list, though a waiting `create` is refused. One that's already writing finishes in the old list, and removes its journal. If the old graph file or its folder has been deleted by then, as by a `mv` over the file, it too exits with 3, prints no numbers and says that the list was replaced. So does a reader that was undoing a stopped edit or upgrading the list.
- A graph file counts as copied over once its size, time or header changes, so `touch` refuses a running edit too. A reader that finds pages of another file then exits with 3, and not 4.
- An edit or `compact` of a list whose graph file has a second name (a hard link) is refused with 3, even if it would change nothing, or the link is made while it runs. Reading it and undoing a stopped edit still work. If it's in the first format, each reader checks it in full, and doesn't pack it.
- Every command refuses a graph file that's a symbolic link, with 3. A list may be named by a link to its folder, or by a name that ends in `/.`.
- The journal has pages of the list, and gets a new file's usual permissions. So it's the folder's permissions that keep a list private, and not the graph file's alone.
- An edit needs permission to write, even if it changes nothing. So does recovery, even in a command that only reads.
- A page from another commit than the rest of the file is damage. A command reports damage only in the pages that it needs, and `check` needs them all. A whole file that's put back, as from a backup, is the list that it was then.
- A list in the first format, which has no sum pages, is checked in full and packed by the first command that opens it, even one that only reads. That needs permission to write, and is a commit of its own, after which the first release can't read the list. If the check fails, the list is reported as damaged and left alone.
- The graph file can be up to 16 GiB, which is as far as its 32-bit links reach. An edit that would pass that is refused.
