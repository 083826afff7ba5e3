# Reviews

## 2027-01-07, of 544f45f
One bug was found.

### Bug: an edit overwrites a list that's put in its place while it runs
Input, where the last `add` takes several seconds:

    wordgraph v1 create; wordgraph v1 add old
    wordgraph v2 create; wordgraph v2 add precious
    ln -s v1 current
    python3 -c 'import random
    for _ in range(1000000): print(random.randbytes(6).hex())' > big.txt
    wordgraph current add --from big.txt &
    sleep 2; ln -sfn v2 current; wait

**The right answer:** `v2` still has `precious`, and not `old`. The edit lands in one list and changes
no other word there, or it fails and changes nothing. Adding a word never adds or removes another
(SPEC.md), and an edit that's reported as done is never lost (NOTES.md, rule 4).

**What it did,** in four runs of four: it printed `added 1000000, removed 0` and exited with 0. Then
`v2 has old precious` said `yes old` and `no precious`, and `v2 check` said `ok`. So `v2`'s own word
was gone without warning. `v1`, which the edit had opened, got none of the new words.

No link is needed. A word of the new list is lost in the same way if, during the edit, the folder is
swapped (`mv answers answers.old; mv new answers`), or a graph file is put back with `mv` or `cp`, as
from a backup.

It can also ruin the new list. I swapped the folders of two lists of a million phrases each, during
an `add` of `zz0` to `zz1499999`. That reported success too. Afterward `list`, `check` and `compact`
all refused the new list as damaged, there was no journal to undo it, and the old one lacked `zz1`.

### Known gaps, for the owner to decide
- **`check` slows down past the cache,** well before README.md's 1.3 GB. On three-word phrases it
  took 18 s for 4 million (279 MB), 66 s for 7 million (443 MB) and 102 s for 10 million (589 MB).
  `compact`, which reads and rewrites that last graph, took 20 s.
- **The journal can expose a private list.** With `graph` at mode 600, a failed edit left a `journal`
  at mode 644 that was as large as the list. It stays until the next command.
- **A stray space makes another word.** The line `-tap `, with a space at its end, leaves `tap` in the
  list and exits with 0. Only the count shows it, which is easy to miss in a long file.
- **An older build's journal with a wrong page is used, and then removed.** The list was then reported
  as damaged, or read rightly. I saw no wrong answer.

### Tried, with nothing wrong
- About 20,000 commands against a model written from NOTES.md: `apply` with several files, every
  search, `clashes` and the fewest states, with odd Unicode, byte-order marks and CR LF.
- `apply` with repeated, empty, missing, linked and oddly named files, pipes, folders and UTF-16.
- 120 kills during commits, more during recovery, writes stopped by a file size limit, and 200 graph
  files that were cut short or had a bit flipped.
- Twelve authors at once, a list piped into its own edit, one list inside another, and full or closed
  standard streams.
- Words of half a million letters, and a list of ten million phrases. Real power cuts, other users
  and files over 1 GiB weren't tried.
