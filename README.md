# census

Scans a raw flash dump for many metadata markers in one pass, and lists the ones in each block with their raw offsets. Each page of the dump has data bytes followed by spare bytes. Markers are written across the data only, so the tool rejoins those that a spare area splits.

## Running it
Build it as out/census:

    stet release -o out/census

Give it the page geometry, a marker list and the dump, or `-` to read standard input. In this toy dump, a page has 4 data bytes and 2 spare bytes, and the second `HDR` straddles a spare area:

    $ printf 'header 48 44 52  # HDR\nwear 5757\n' > markers.txt
    $ printf 'HDRH..DR....WW..........' > dump.bin
    $ out/census --data 4 --spare 2 --pages 2 --markers markers.txt dump.bin
    block 0 at 0x0: 2 markers
      header 2: 0x0 0x3
    block 1 at 0xc: 1 marker
      wear 1: 0xc
    total: 3 markers in 2 blocks
      header 2
      wear 1

`--pages` is the number of pages in a block. Each line of the marker list has a name, made of ASCII letters, digits, `_`, `-` and `.`, and then the marker's bytes in hex. A `#` starts a comment.

Every block is listed. Under it is each marker that it holds, in the order of the list, with a count and the raw offset of each occurrence's first byte. Occurrences that overlap are all counted, and one that runs into the next block belongs to the block where it starts.

| Exit code | Meaning |
|-|-|
| 0 | The census is complete. |
| 1 | The census is complete, but the dump ends inside a block. Check the geometry. |
| 2 | An option or the marker list is wrong, a file can't be read, or the dump's file changed during the scan. No totals are printed. |
| 3 | The output couldn't be written. |

## Speed
These times are on four cores with AVX-512, for the 9 GB dump that bench/make_load.py writes, in the page cache. Only reading it takes 0.45 seconds.

| Markers | Time | Memory |
|-|-|-|
| 50, of 4 to 16 bytes | 0.6 s, or 1.1 s without AVX-512 | 4 MB |
| 3,000, of 4 to 16 bytes | 1.2 s | 5 to 6 MB |
| 55, with two that are under 4 bytes | 1.2 s | 4 MB |

All cores read a file, but only one at a time can read a pipe or a device, which is slower. So is a list with markers of under 4 or over 256 bytes, with many that are alike, or with many whose parts are common in the dump.

Memory doesn't grow with the dump, but it does with the length of the marker list and the occurrences in one block. A marker that matches at every byte, as `ff ff` does in erased flash, slows the scan to some 25 million occurrences a second, and takes about 90 MB. Markers of over 256 bytes take up to 1 KB of memory for each of their bytes, and a list with more than about 4 MB of them may be refused.

## What's proved
Each part below is proved by itself. The code that connects them is only tested, so no one proof goes from the dump to the printed census. The proofs are about the answers that the code gives, and not that it always gives one. An offset that's too large to hold, which takes a dump of over 2^56 bytes, would stop the tool instead.

**Offsets**
- A data offset never converts to a raw offset in a spare area. Converting it back gives the original, and a later data offset has a later raw offset. The dump has that very data byte at that raw offset.
- Both conversions, and the code that cuts out the spare bytes, give the same answers as the byte-by-byte walks in src/walk.stet.

**The search**
- In a piece of the dump, and in pieces that are joined in order, it finds each occurrence in the data exactly once, with its own marker and data offset, and finds nothing else. So a marker that crosses a spare area or the edge of a piece is found, and spare bytes never help to make one. That holds whether pages are stripped or searched where they lie, and covers the vector filters and the skipping of blank flash.
- **The proof stops at the automaton,** which takes the markers of under 4 or over 256 bytes, and those that are too alike, which can be the whole list. If a list has any, the proof supposes that the automaton finds just their occurrences, and that's only tested. So is the choice of which markers it takes.
- No two markers in a list have the same name or the same bytes.

**Sharing the work**
- A file's pieces are dealt to the cores once each, from first to last. Their results are collected once each in that order, and the core that prints isn't told to stop until it has them all.
- If the file doesn't change meanwhile, each of those pieces that's searched has the file's bytes at that piece's own place.

**The census and its text**
- The census is given just the occurrences that the search found. Each is listed once, with its own marker and its own raw offset.
- The blocks are numbered from 0 with no gaps. A block's offsets are in order, and each is one of that block's own data bytes.
- Each marker's total is the number of its own occurrences. The blocks' counts add up to the total, and so do the markers' totals.
- The text that's made for a block, and for the totals, is just what src/wording.stet says. Each offset is on its own marker's line, and its hex digits read back as that offset.

## What's checked as it runs
- The census gets the occurrences in order, a searched piece has kept the bytes that it shares with the one before it, and no piece's result is handed in twice. If one of those failed, the tool would stop.
- The dump's file has the same size and modification time after the scan as before it. That misses a change that keeps both, and isn't checked for a pipe, a device, or standard input that was already partly read or is open for writing too.
- The tool can read only the files that its command line names, and can't change any.

## What's only tested
- The automaton. Tests compare it with a plain search.
- The code in src/scan.stet and src/main.stet that connects the proved parts: the number and sizes of a file's pieces, passing their results between cores and on to the census, waking a core that waits, reading a pipe, a device or a small file and keeping its pieces in order, noticing that a file has changed, ending the scan with its last block and its totals, writing the text out, and the exit codes.
- That the options and the marker list are read as they're written.

Tests compare the whole output with a slow model's on generated dumps, both in pieces of a few bytes and in pages of a real size, and run the cores in different orders, with failing reads, and with the dump changed before each read. Scripts run the built tool on dumps that are dense with markers, on ones that shrink or are overwritten as they're read, and on one of 8.9 GB. Speed and memory are measured by hand.
