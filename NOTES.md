# Notes

## Open questions about the spec
- **Can a marker run from one block into the next?** The spec only speaks of page boundaries. Here it can, and it's counted once, in the block where it starts.
- **Do overlapping occurrences count?** Here each one does, so `aaaa` occurs twice in `aa aa aa`, and a marker inside a longer one is counted as well as the longer one.
- **Which byte does a marker's raw offset name?** Here it's the first.
- **What if the dump isn't a whole number of blocks?** That suggests a wrong geometry or a read that was cut short. Here all of it is still scanned and printed, and then the tool warns and exits with 1.
- **Should the technician give the chip's size?** Here they don't, so a dump that's empty, or is cut just where a block ends, counts as complete and exits with 0. So does a pipe whose writer fails before it sends anything.
- **May a marker's name look like a byte?** Here it may, so a line `48 44 52` whose name was forgotten is a marker called `48`, with the bytes `44 52`.
- **What if the dump's file changes during the scan?** Here the tool prints no totals and exits with 2. That's so even if the file has only grown, since that looks just like a longer dump that was copied over it. To see what a file that's still being written has so far, pipe it in.
- **Does streaming the dump once mean one read at a time?** Here it doesn't. Each byte is read once, and a file's pieces are handed out from start to end, but each core reads its own, so neighboring pieces are read at the same time. A pipe or a device is read strictly in order.

## Rules that must always hold
1. An offset that I'm given never points into a spare area.
2. A data offset that's converted to a raw offset and back is unchanged, and a later data offset has a later raw offset.
3. Every occurrence of a marker is counted exactly once, even if spare bytes interrupt it, and spare bytes never help to make one.
4. Every occurrence is listed under the block where it starts, and every block is listed once, in order.
5. The blocks' counts add up to the dump's total.
6. The dump is read once, from start to end, is never changed, and needn't fit in memory.

## Other rules
- A page may have no spare bytes.
- The dump starts at the first byte of block 0.
- Two markers can't have the same name, or the same bytes, which would count one occurrence twice.
- A marker list's lines may end with LF, CR LF or CR, and it may begin with UTF-8's byte order mark.
- A marker list with no markers is refused.
- A file has changed if its size or its modification time isn't what it was when it was opened. Renaming it or removing it isn't a change.
