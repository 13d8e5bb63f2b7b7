# Notes

## Open questions about the spec
- **Can a partial record satisfy "all its required constraints"?** One that has lost its checksum can't be shown to, and yet the spec wants it labeled and not dropped. So a partial record has to pass every required rule that can still be tested. The others are listed as untested and score nothing. `--complete-only` gives the strict reading.
- **What cuts a record short?** Either end of the capture, or a range that the owner declares missing. A record whose tail was overwritten can't be told from a corrupt one, so it's left unexplained.

## Rules that must always hold
1. No record that I get breaks a required rule, and a complete one passes them all.
2. No two of my records overlap.
3. No other choice among the candidates has a higher total score.
4. No surviving record is overlooked: every offset that fits a layout is a candidate.
5. Nothing that I'm told depends on a missing byte, and a record that lacks any byte is labeled partial.
6. Every byte of my capture is accounted for once: in a record, as unexplained or as missing.
7. My capture is never changed.
