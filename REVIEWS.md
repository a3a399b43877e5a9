# Reviews
The owner has decided all eight points below. README.md and NOTES.md say what holds now.

## 2027-01-07, at a5e736a (after `--ends`)
**No bug was found.**

### What I tried
- About 4,600 generated dumps and marker lists, each from a file and from a pipe, against a model written apart from the project's. They had pages of 1 byte to 900 KB, markers of 1 to 600 bytes, `??`, `~`, `--ends`, blank flash, cut dumps, and markers across spare areas and the edges of pieces. Every output and exit code matched, and so did the 14 given cases.
- The 9 GB benchmark dump with counters: none of its 417,383 ends is in a spare area, and taking them out leaves the census without `--ends`.
- Odd options, sizes of 2^56, odd text in the marker list, lists of up to a million markers, and a marker of 256 KB.
- Links, closed and non-blocking streams, a full disk, the output appended to the dump, and a dump that's cut, grown, overwritten, replaced or removed during the scan.
- One, two and four cores, and 1,800 runs, six at a time, which all gave the same output.

### For the owner to decide
README.md or NOTES.md names each of these, but they could hurt a user. The worst is first.

1. **Some changes to the dump during a scan go unnoticed.** I overwrote a 1 GB dump that had a marker at its start with one that had it at its end. If the old modification time is put back, or the dump is standard input that's open for writing too, the tool prints a total of 2, which is true of neither dump, and exits with 0. It also exits with 0 if partly read standard input is cut to half its size. Should standard input be checked whenever it's a file?
2. **A dump that's missing whole blocks looks complete.** `false | census … -` prints `total: 0 markers in 0 blocks` and exits with 0, so a chip reader that fails looks like a chip with no markers. So does a dump that's cut where a block ends, though with the blocks that it has. Should an empty dump get a warning, or should there be an option for the number of blocks?
3. **A line with no name is silently another marker.** `48 44 52` searches for `44 52` under the name `48`, so its offsets are one byte late, and its count may be too high. Should a name that looks like a byte be refused?
4. **One long marker that's nearly blank can take 100 seconds.** That's the time on the 9 GB dump for 4,092 `ff` bytes, then `fe fe fe fe ~1`. It takes 4 seconds with `fe fd fe fd`, and 0.7 with only 60 `ff` bytes. README.md warns of near misses, but its worst figure is 15 seconds for 50 markers. I don't count it as a bug, since such a marker seems unlikely. Do you have any like it?
5. **An end skips a spare area that starts just after the marker.** With `-d 4 -s 2`, a marker in bytes 1 to 3 is `0x1..0x6`, where the ticket's "just past the marker's last byte" would be `0x1..0x4`. That follows SPEC.md and is where the record goes on, but selecting that range in a hex editor takes in the spare bytes too. It's the open question in NOTES.md.

## 2027-01-07, at ecba295 (a second look, where the first didn't)
**No bug was found.**

### What I tried
- About 3,000 generated cases against a new model, on 1 to 32 threads. Most were aimed at the automaton: all 256 one-byte markers, numbered families, every suffix of one marker, periodic markers, and lengths around 256. Each spare area repeated the data that follows it. Nearly half ran on the release build, and 350 under valgrind, which has no AVX-512. Every output and exit code matched.
- A sparse dump of 1.1 TB, with markers across spare areas at offsets past 2^32 and 2^40, and 109 GB through a pipe. The offsets in the first were right, and memory stayed flat, as it did on erased flash that matched at every byte, even with a slow reader.
- Dumps that weren't in the page cache, or were only in patches. Read and write errors in mid-scan, injected with strace, gave exit codes 2 and 3 and no totals, and interrupted calls were retried.
- Ten signals, while it was reading, waiting for input and waiting to write. None gave exit code 0 without a whole census. In 108 scans that were paused for 35 or 70 seconds and resumed, the output was unchanged.
- Pipes, named pipes, a socket and a terminal that stalled for 70 or 330 seconds, and a reader that did. Odd file names, `..` after a link, and low limits on open files, stack and output size.
- The times of about 30 more marker lists on the 9 GB dump, with up to 100,000 markers.

### For the owner to decide
None of these gives a wrong census. The worst is first, and the five points above are still open.

1. **Swapping the two files takes three times the dump's size in memory.** With `-m dump.bin markers.txt` and a 4.5 GB dump, the tool took 13 GB and 8 seconds before it refused line 1 with exit code 2. A 9 GB dump would need more than the test machine's 24 GB, so I didn't let that finish. README.md does say that memory grows with the marker list. Should a list of over, say, 100 MB be refused unread?
2. **A long run of open bytes is slow at a marker's start.** README.md says that each marker with `??` adds about 0.07 seconds on the 9 GB dump. 50 markers of 8 to 16 fixed bytes took 7 seconds with 64 open bytes before them, 23 with 508, and 103 with 4,080. With the same open bytes after them, they took 5, 5 and 9. One such marker took 11 seconds at most, and 50 seem unlikely, so I don't count it as a bug. Do you use `??` to see the sector or page that comes before a tag?
3. **One read of the dump's file that takes over 30 seconds ends the scan.** With reads held up by strace, 29 seconds was fine, and 31 gave `"dump": it's busy`, exit code 2 and no totals. A failing disk or a stalled network share could do that. Pipes have no such limit, so `cat dump | census … -` should get round it. Neither README.md nor NOTES.md gives the limit. Should the tool wait instead?
