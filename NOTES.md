# Notes

## Open questions about the spec
None.

## Rules that must always hold
1. No record that I get breaks a required rule, and a complete one passes them all.
2. No two of my records overlap.
3. No other choice among the candidates has a higher total score, and among those with the highest I get the one that the tie rule picks.
4. No surviving record is overlooked: every offset that fits a layout is a candidate.
5. Nothing that I'm told depends on a missing byte, and a record that lacks any byte is labeled partial.
6. Every byte of my capture is accounted for once: in a record, as unexplained or as missing.
7. My capture is never changed.
8. A rule's points never change whether it passes, fails or is untested.
9. A record's size is exactly what its surviving bytes say. No length is ever guessed.
10. With `--erased`, I get exactly the answer that declaring each erased page would give.
11. Without `--erased`, no page is taken as erased, and no time goes to looking for one.
12. Unless I give it a `score`, a text never gets more than one point from its padding.

## Other rules
- A partial record passes every required rule that can be tested, and lists the rest as untested. `--complete-only` gives just the records that pass them all.
- Only the capture's ends, `--missing` and erased pages make a record partial. One whose tail was overwritten is left unexplained if it fails a rule, and is otherwise a complete candidate.
- A comparison that lacks a byte is untested, even if it could never hold. So `require t == 1700000000` lets through a `t` that begins `00 00 00`, which `t in 1700000000` rules out.
- A cut marker earns nothing, and a remnant of one repeated byte is blank memory, even if it's the marker `aa aa`.
- The report shows a tie between two records as a rival with the same score.
- A record whose sizes are known keeps its whole size where bytes are missing, so two records can't share even a missing byte. If a size needs a missing byte, the record ends just before that varying field, and only that much of it has to be within the limit on bytes.
- A size needs every byte of the fields that it names, even as `n * 0`, or if `n` has one legal value. But it's undefined if a part of it that lacks no byte divides by zero or shifts by a negative count.
- A size that names no field has to be a plain number, so `bytes 2 + 2` is refused.
- An empty field lacks no byte, even inside a missing range or past the end of the capture.
- The digits around a refused comma are 0 to 9, even in hex, so `0x10,100` is refused and `0x1f,100` isn't.
- A list's item that's cut fails its range as a single number does, when no legal value has the bytes that are left.
- A rule on a varying text or list is left out of the default `partial needs` even if it has a `score`. One on a list of a fixed size counts like any other. So does a checksum of a varying field, which isn't a rule on that field, and can be a layout's one required rule.
- Arithmetic on whole numbers is exact, and `/` and `%` round down. A relationship is refused if the types of its fields would let a term need more than 126 bits. With a float on either side, both sides are 64-bit floats.
- The form of an equation's side is that of its last operation, by the usual precedence. So `1 & a & b`, which is `(1 & a) & b`, earns its narrowest field's bits, and `a & 1 & 0xff` at most 8. Where several limits apply the least does, and `… % 0` earns 1.
- A comparison fails if it divides by zero, shifts by a negative count or meets a NaN. No range has a NaN or an infinity.
- An f32 is taken as the shortest decimal that identifies it (of two that are equally near, the one farther from zero), and a range's ends are rounded to its field's type. So a stored 0.1 equals a written 0.1, but 2147483648 is exported as 2147483600 and fails `== 2147483648`.
- A negative zero is written as 0, and the export writes a NaN or an infinity as a string. Its `bytes` has the exact bits.
- A `--missing` range that goes past the end of the capture is refused.
- The SIZE of `--erased` has no upper limit, even at 64 bits. If the option is given twice, the earlier value isn't checked, as with `--format`.
- A record has at most 65,535 bytes and 4,294,967,295 points, a file at most 65,536 layouts, and a relationship or a size at most 1,000 tokens. The limit on points is for what a record earns, and not what its rules could earn. A layout is refused if the bytes or points that don't vary are already too many, where a fixed text with no `score` counts as 1 point.
