# Reviews

## 2027-01-07, at a5e736a (after `--ends`)
**No bug was found.**

### What I tried
- About 4,600 generated dumps and marker lists, each from a file and from a pipe, against a model written apart from the project's. They had pages of 1 byte to 900 KB, markers of 1 to 600 bytes, `??`, `~`, `--ends`, blank flash, cut dumps, and markers across spare areas and the edges of pieces. Every output and exit code matched, and so did the 14 given cases.
- The 9 GB benchmark dump with counters: none of its 417,383 ends is in a spare area, and taking them out leaves the census without `--ends`.
- Odd options, sizes of 2^56, odd text in the marker list, lists of up to a million markers, and a marker of 256 KB.
- Links, closed and non-blocking streams, a full disk, the output appended to the dump, and a dump that's cut, grown, overwritten, replaced or removed during the scan.
- One, two and four cores, and 1,800 runs, six at a time, which all gave the same output.

### For the owner to decide
README.md or NOTES.md names each of these, but they could hurt a user. The worst is first.

1. **Some changes to the dump during a scan go unnoticed.** I overwrote a 1 GB dump that had a marker at its start with one that had it at its end. If the old modification time is put back, or the dump is standard input that's open for writing too, the tool prints a total of 2, which is true of neither dump, and exits with 0. It also exits with 0 if partly read standard input is cut to half its size. Should standard input be checked whenever it's a file?
2. **A dump that's missing whole blocks looks complete.** `false | census … -` prints `total: 0 markers in 0 blocks` and exits with 0, so a chip reader that fails looks like a chip with no markers. So does a dump that's cut where a block ends, though with the blocks that it has. Should an empty dump get a warning, or should there be an option for the number of blocks?
3. **A line with no name is silently another marker.** `48 44 52` searches for `44 52` under the name `48`, so its offsets are one byte late, and its count may be too high. Should a name that looks like a byte be refused?
4. **One long marker that's nearly blank can take 100 seconds.** That's the time on the 9 GB dump for 4,092 `ff` bytes, then `fe fe fe fe ~1`. It takes 4 seconds with `fe fd fe fd`, and 0.7 with only 60 `ff` bytes. README.md warns of near misses, but its worst figure is 15 seconds for 50 markers. I don't count it as a bug, since such a marker seems unlikely. Do you have any like it?
5. **An end skips a spare area that starts just after the marker.** With `-d 4 -s 2`, a marker in bytes 1 to 3 is `0x1..0x6`, where the ticket's "just past the marker's last byte" would be `0x1..0x4`. That follows SPEC.md and is where the record goes on, but selecting that range in a hex editor takes in the spare bytes too. It's the open question in NOTES.md.
