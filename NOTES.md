# Notes

## Open questions about the spec
None.

## Rules that must always hold
1. No record that I get breaks a required rule, and a complete one passes them all.
2. No two of my records overlap, even in a missing byte, and every byte of my capture is accounted for once: in a record, as unexplained or as missing.
3. No surviving record is overlooked: every offset that fits a layout is a candidate.
4. No other choice among the candidates has a higher total score, and among those with the highest I get the one that the tie rule picks.
5. Nothing that I'm told depends on a missing byte. A record that lacks any byte is labeled partial, and its size is exactly what its surviving bytes say, with no length guessed.
6. My capture is never changed.
7. A rule's points never change whether it passes, fails or is untested.
8. Unless I give it a `score`, a text never gets more than one point from its padding.
9. Erased pages are only looked for with `--erased`, and then I get exactly the answer that declaring each one would give.

## Other rules

### Layouts
- A file has at most 65,536 layouts, and a relationship or a size at most 1,000 tokens.
- A layout is refused if the bytes or points that don't vary are already too many for a record, where a fixed text with no `score` counts as 1 point. Otherwise the limits go by what a record earns and takes up, so one that ends before an unknown size only has to fit that far.
- The digits around a refused comma are 0 to 9, even in hex, so `0x10,100` is refused and `0x1f,100` isn't.

### Sizes
- A size needs every byte of the fields that it names, even as `n * 0`, or if `n` has one legal value. But it's undefined if a part of it that lacks no byte divides by zero or shifts by a negative count.
- An empty field lacks no byte, even inside a missing range or past the end of the capture.

### Points
- A rule on a varying text or list is left out of the default `partial needs` even if it has a `score`. A checksum of a varying field isn't a rule on that field, so it counts, and can be a layout's one required rule.
- The form of an equation's side is that of its last operation, by the usual precedence. So `1 & a & b`, which is `(1 & a) & b`, earns its narrowest field's bits, and `a & 1 & 0xff` at most 8. Where several limits apply the least does, and `… % 0` earns 1.

### Numbers
- Arithmetic on whole numbers is exact. A relationship is refused if the types of its fields would let a term need more than 126 bits. With a float on either side, both sides are 64-bit floats.
- A comparison fails if it divides by zero, shifts by a negative count or meets a NaN. No range has a NaN or an infinity.
- An f32 is taken as the shortest decimal that identifies it (of two that are equally near, the one farther from zero), and a range's ends are rounded to its field's type. So a stored 0.1 equals a written 0.1, but 2147483648 is exported as 2147483600 and fails `== 2147483648`.
- A negative zero is written as 0, and the export writes a NaN or an infinity as a string. Its `bytes` has the exact bits.

### Options
- A `--missing` range that goes past the end of the capture is refused.
- The SIZE of `--erased` has no upper limit, even at 64 bits. If the option is given twice, the earlier value isn't checked, as with `--format`.
