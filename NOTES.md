# Notes

## Open questions about the spec
- **Can a partial record satisfy "all its required constraints"?** One that has lost its checksum can't be shown to, and yet the spec wants it labeled and not dropped. So a partial record has to pass every required rule that can still be tested. The others are listed as untested and score nothing. `--complete-only` gives the strict reading.
- **What cuts a record short?** Either end of the capture, or a range that the owner declares missing. A record whose tail was overwritten can't be told from a corrupt one, so it's left unexplained if it fails a rule. If no rule covers its tail, it's reported as complete, with the wrong bytes as its values.
- **Should a relationship rule out a partial record that could never meet it?** A comparison that lacks any byte is untested, so `require t == 1700000000` lets through a `t` that begins `00 00 00`, and `low <= high` a `low` that's above every legal `high`. Settling that in general means searching the missing bytes. `t in 1700000000` does rule it out.
- **Should a short remnant be reported more readily?** What's left of a marker earns nothing, so seven bytes of an eight-byte marker aren't enough alone. And a remnant that's just the marker `aa aa` is taken for blank memory. Loosening either would report more false records.
- **Should an f32 be its exact value?** It's the shortest decimal that identifies it, so that a stored 0.1 equals a written 0.1. But 2147483648 is then exported as 2147483600 and fails `== 2147483648`, and an f32 needn't equal its own copy in an f64. A negative zero is written as 0. The export's `bytes` has the exact bits.

## Rules that must always hold
1. No record that I get breaks a required rule, and a complete one passes them all.
2. No two of my records overlap.
3. No other choice among the candidates has a higher total score, and among those with the highest I get the one that the tie rule picks.
4. No surviving record is overlooked: every offset that fits a layout is a candidate.
5. Nothing that I'm told depends on a missing byte, and a record that lacks any byte is labeled partial.
6. Every byte of my capture is accounted for once: in a record, as unexplained or as missing.
7. My capture is never changed.
8. A rule's points never change whether it passes, fails or is untested.

## Other rules
- The report shows a tie between two records as a rival with the same score.
- A record keeps its whole size where bytes are missing, so two records can't share even a missing byte.
- Arithmetic on whole numbers is exact, and `/` and `%` round down. A relationship is refused if the types of its fields would let a term need more than 126 bits. With a float on either side, both sides are 64-bit floats.
- The form of an equation's side is that of its last operation, by the usual precedence. So `1 & a & b`, which is `(1 & a) & b`, has no limit on its points, and `a & 1 & 0xff` has 8. Where several limits apply the least does, and `… % 0` earns 1.
- A comparison fails if it divides by zero, shifts by a negative count or meets a NaN. No range has a NaN or an infinity.
- An f32 is taken as the shortest decimal that identifies it (of two that are equally near, the one farther from zero), and a range's ends are rounded to its field's type. The export writes a NaN or an infinity as a string.
- A `--missing` range that goes past the end of the capture is refused.
- A record has at most 65,535 bytes and 4,294,967,295 points, a file at most 65,536 layouts, and a relationship at most 1,000 tokens.
