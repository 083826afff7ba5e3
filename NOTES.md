# Notes

## Open questions
- **Are `CAFE`, `cafe` and `café` one answer?** The spec doesn't say. They are three words here, because folding them would let one edit change another word. Authors who want them to be one should fold their words before they add or test them.
- **Which letters are there?** The spec doesn't say, so any Unicode character is a letter, a space or a digit too, apart from control characters.
- **Should a command that only reads upgrade a list of the first format?** It does here, since rule 6 can't be kept for such a list until it has sum pages. The price is that a read-only copy of one can't be read, and that the first release can't read a list once it's upgraded.
- **Should the journal be as private as the graph file?** It has pages of the list, and gets a new file's usual permissions. So to keep answers secret, or to share a list between accounts, set the permissions of the folder, and not only of the graph file.

## Rules that must always hold
1. Adding or removing a word never adds or removes any other word.
2. States are merged only when they accept exactly the same endings.
3. After each commit or recovery, no two live states are equivalent.
4. An edit happens completely or not at all, whenever the program or the power stops, and an edit that was reported as done is never lost.
5. A search lists every word that fits, once, and no other.
6. A damaged file is reported, and never read as a different list.

## Other rules
- A word is kept byte for byte, even with spaces at its ends. It can't be empty, and has no longest length. One that starts with `-` goes after `--`.
- A pattern or a rack has to pass the same checks as a word. In both, `?` is always a blank, and a `?` in a word needs one.
- A letter is one Unicode code point, so an accent that's written separately is a letter of its own.
- Steps are bytes of UTF-8, so the states that `stats` counts include those inside a letter outside ASCII. An empty list has none.
- Searches print words in order of their code points. A rack's words needn't use all its tiles.
- A command takes one `--from`, and a second is refused.
- In an input file, empty lines are skipped, and CR LF is allowed, as is a byte-order mark at the very start. One bad line refuses the whole command.
- A word that starts with a byte-order mark (U+FEFF) can't be added, or be on a line of a file. If an older list has one, remove it by giving it as an argument, since a mark that starts piped input is dropped.
- Adding a word that's there, or removing one that isn't, is no error and isn't counted. If `apply` names a word twice, the last line counts.
- `list` exits with 0 even if the list is empty.
- An edit that exits with 3 may have been committed, as when only its report was lost. Running it again is safe.
- Freed space is used again. An edit that leaves over a quarter of the file free also packs it, and needs disk room for a copy of the file meanwhile.
- An edit waits for commands that are reading the list, but not for their output to be taken. So a search finds all its words before it prints any. A reader that comes later waits for the edit. A command that has waited 10 s says so on standard error, and goes on waiting.
- The file `journal` in a list's folder is part of the list, so copy the whole folder and never delete that file. A journal that's damaged, or is from another graph file, is refused. A journal that an older build left is still used, but an older build refuses this one's.
- An edit needs permission to write, even if it changes nothing. So does recovery, even in a command that only reads.
- A page from another commit than the rest of the file is damage. A command reports damage only in the pages that it needs, and `check` needs them all. A whole file that's put back, as from a backup, is the list that it was then.
- A list in the first format, which has no sum pages, is checked in full and packed by the first command that opens it. That needs permission to write, and is a commit of its own. If the check fails, the list is reported as damaged and left alone.
- The graph file can be up to 16 GiB, which is as far as its 32-bit links reach. An edit that would pass that is refused.
