# Notes

## Open questions
- **Are `CAFE`, `cafe` and `café` one answer?** The spec doesn't say. They are three words here, because folding them would let one edit change another word. Authors who want them to be one should fold their words before they add or test them.
- **Which letters are there?** The spec doesn't say, so any Unicode character is a letter, a space or a digit too, apart from control characters.

## Rules that must always hold
1. Adding or removing a word never adds or removes any other word.
2. States are merged only when they accept exactly the same endings.
3. After each commit or recovery, no two live states are equivalent.
4. An edit happens completely or not at all, whenever the program or the power stops, and an edit that was reported as done is never lost.
5. A search lists every word that fits, once, and no other.
6. A damaged file is reported, and never read as a different list.
