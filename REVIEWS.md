# Reviews
The four bugs below have since been dealt with. For the reader that goes ahead of an edit, the owner
changed the promise. README.md now also has the rule for backups. The other known gaps stand.

## 2027-01-07, of 544f45f
One bug was found.

### Bug: an edit overwrites a list that's put in its place while it runs
Input, where the last `add` takes several seconds:

    wordgraph v1 create; wordgraph v1 add old
    wordgraph v2 create; wordgraph v2 add precious
    ln -s v1 current
    python3 -c 'import random
    for _ in range(1000000): print(random.randbytes(6).hex())' > big.txt
    wordgraph current add --from big.txt &
    sleep 2; ln -sfn v2 current; wait

**The right answer:** `v2` still has `precious`, and not `old`. The edit lands in one list and changes
no other word there, or it fails and changes nothing. Adding a word never adds or removes another
(SPEC.md), and an edit that's reported as done is never lost (NOTES.md, rule 4).

**What it did,** in four runs of four: it printed `added 1000000, removed 0` and exited with 0. Then
`v2 has old precious` said `yes old` and `no precious`, and `v2 check` said `ok`. So `v2`'s own word
was gone without warning. `v1`, which the edit had opened, got none of the new words.

No link is needed. A word of the new list is lost in the same way if, during the edit, the folder is
swapped (`mv answers answers.old; mv new answers`), or a graph file is put back with `mv` or `cp`, as
from a backup.

It can also ruin the new list. I swapped the folders of two lists of a million phrases each, during
an `add` of `zz0` to `zz1499999`. That reported success too. Afterward `list`, `check` and `compact`
all refused the new list as damaged, there was no journal to undo it, and the old one lacked `zz1`.

### Known gaps, for the owner to decide
- **`check` slows down past the cache,** well before README.md's 1.3 GB. On three-word phrases it
  took 18 s for 4 million (279 MB), 66 s for 7 million (443 MB) and 102 s for 10 million (589 MB).
  `compact`, which reads and rewrites that last graph, took 20 s.
- **The journal can expose a private list.** With `graph` at mode 600, a failed edit left a `journal`
  at mode 644 that was as large as the list. It stays until the next command.
- **A stray space makes another word.** The line `-tap `, with a space at its end, leaves `tap` in the
  list and exits with 0. Only the count shows it, which is easy to miss in a long file.
- **An older build's journal with a wrong page is used, and then removed.** The list was then reported
  as damaged, or read rightly. I saw no wrong answer.

### Tried, with nothing wrong
- About 20,000 commands against a model written from NOTES.md: `apply` with several files, every
  search, `clashes` and the fewest states, with odd Unicode, byte-order marks and CR LF.
- `apply` with repeated, empty, missing, linked and oddly named files, pipes, folders and UTF-16.
- 120 kills during commits, more during recovery, writes stopped by a file size limit, and 200 graph
  files that were cut short or had a bit flipped.
- Twelve authors at once, a list piped into its own edit, one list inside another, and full or closed
  standard streams.
- Words of half a million letters, and a list of ten million phrases. Real power cuts, other users
  and files over 1 GiB weren't tried.

## 2027-01-07, of 67d369c
A second review of the same code, which looked where the first didn't. Three more bugs were found,
and the one above is still open. `big.txt` is the million words from above.

### Bug: an edit is lost when two folders share a graph file through a link
Input, where `cp -al` makes hard links, as snapshot tools do:

    wordgraph ann create; wordgraph ann add old
    cp -al ann bob
    wordgraph ann add --from big.txt &
    sleep 1; wordgraph bob add precious; wait
    wordgraph bob has precious

**The right answer:** `yes precious`, or else one of the edits is refused. Commands may run at the
same time (README.md), adding a word never removes another (SPEC.md), and an edit that's reported as
done is never lost (NOTES.md, rule 4). Nothing warns against links.

**What it did,** in three runs of three: both edits printed their numbers as usual, and `bob` had
`precious` until the long one ended. Then it said `no precious`, and `check` said `ok`. Unlike in the
bug above, no file or link changes meanwhile. A word is lost in the same way if `answers/graph` is a
symbolic link to `v2/graph` inside it, and `answers` and `answers/v2` are edited at once.

The edits needn't overlap to do harm. After an edit of `ann` had failed at a file size limit,
`bob add precious` succeeded. Then `ann has old` was refused with "its journal is from another graph
file", and NOTES.md says never to delete that file.

### Bug: a reader goes ahead of an edit that was already waiting
Input:

    wordgraph answers create
    wordgraph answers add --from big.txt &
    sleep 0.5; wordgraph answers has first &
    sleep 0.3; wordgraph answers add tap &
    sleep 0.5; wordgraph answers has tap; wait

**The right answer:** `yes tap`, since "a reader that comes later waits for the edit" (NOTES.md).

**What it did,** in five runs of five: `no tap`. With `add x` in place of `has first`, it said so in
one run of three. The harm is small, as `add tap` hadn't reported yet and no word is lost.

### Bug: a folder's name that ends in `/.` is refused
Input: `wordgraph answers/. has tap`, on a good list.

**The right answer:** the same as for `answers`, `answers/./` or `.` from inside it, which all work.

**What it did:** it exited with 3, and called the path invalid without naming it. So does `add`, and
so do `./.` and `../.`. `wordgraph new/. create` makes the folder and then fails in that way.

### Known gaps, for the owner to decide
- **A backup that's refreshed can lose an edit.** I let an `add` of 1,000 words fail at a file size
  limit, ran `cp -r answers/. backup`, repeated the `add` with success, and copied again. The first
  copy's journal stayed in `backup`, which then had 1 word and not 1,001, and passed `check`.
  NOTES.md says to copy the whole folder, but not that the copy has to go to an empty one.
- **A link that leads out of the list's folder is refused,** even for an input file that the user
  names. With `answers/r1.txt` linked to `../inbox/r1.txt`, `wordgraph answers apply answers/r1.txt`
  exits with 2 and advises changing package.stet. The same link outside the folder works. A graph
  file that's moved elsewhere and linked back is refused too, with 3.
- **Input that's cut short changes another word.** When a pipe ended after the `-red` of
  `-red herring`, `apply -` removed `red` and reported success. That follows from allowing a last
  line with no ending.

### Tried, with nothing wrong
- 8,400 runs with one system call failed or interrupted, or a kill or Ctrl-C there, at each file call
  of an edit, a packing, an upgrade and a recovery. Each left the old words or the new ones.
- Lists and journals from real builds of 922fd9e and 8ee67a5, and 60 lists that were upgraded and
  then edited against a plain set, with alphabets of up to 1,900 letters.
- A minute of six authors on two builds, with 17,000 kills, while others read, checked and packed.
  Under twelve busy authors, no command took over 2 s.
- Files that I padded with blank pages, so that edits crossed 2, 4 and 8 GiB and were refused at
  16 GiB. A 4.3 GB journal was undone to the byte.
- Loading, searching and removing from ten million phrases (588 MB). No such command took over 40 s.
- Every allowed character as an argument, 80,000 arguments, words that look like options or the
  list's own files, and odd folder names.
- Standard input that's partly read, non-blocking, a socket or a terminal, or that splits a
  byte-order mark, a letter or a CR LF. Real power cuts and other users still weren't tried.
