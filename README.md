# census

Scans a raw flash dump for many metadata markers in one pass, and lists the ones in each block with their raw offsets. Each page of the dump has data bytes followed by spare bytes. Markers are written across the data only, so the tool rejoins those that a spare area splits.

## Running it
Build it as out/census:

    stet release -o out/census

Give it the page geometry, a marker list and the dump, or `-` to read standard input. In this toy dump, a page has 4 data bytes and 2 spare bytes, and the second `HDR` straddles a spare area:

    $ printf 'header 48 44 52  # HDR\nwear 5757\n' > markers.txt
    $ printf 'HDRH..DR....WW..........' > dump.bin
    $ out/census --data 4 --spare 2 --pages 2 --markers markers.txt dump.bin
    block 0 at 0x0: 2 markers
      header 2: 0x0 0x3
    block 1 at 0xc: 1 marker
      wear 1: 0xc
    total: 3 markers in 2 blocks
      header 2
      wear 1

`--pages` is the number of pages in a block. Each line of the marker list has a name, made of ASCII letters, digits, `_`, `-` and `.`, and then the marker's bytes in hex. A `#` starts a comment.

Every block is listed. Under it is each marker that it holds, in the order of the list, with a count and the raw offset of each occurrence's first byte. Occurrences that overlap are all counted, and one that runs into the next block belongs to the block where it starts.

| Exit code | Meaning |
|-|-|
| 0 | The census is complete. |
| 1 | The census is complete, but the dump ends inside a block. Check the geometry. |
| 2 | An option or the marker list is wrong, or a file can't be read. No totals are printed. |
| 3 | The output couldn't be written. |

## Speed
These times are on four cores with AVX-512, for the 9 GB dump that bench/make_load.py writes, in the page cache. Only reading it takes 0.45 seconds.

| Markers | Time | Memory |
|-|-|-|
| 50, of 4 to 16 bytes | 0.6 s, or 1.1 s without AVX-512 | 4 MB |
| 3,000, of 4 to 16 bytes | 1.2 s | 5 to 6 MB |
| 55, with two that are under 4 bytes | 1.2 s | 4 MB |

All cores read a file, but only one at a time can read a pipe or a device, which is slower. So is a list with markers of under 4 or over 256 bytes, with many that are alike, or with many whose parts are common in the dump.

Memory doesn't grow with the dump, but it does with the length of the marker list and the occurrences in one block. A marker that matches at every byte, as `ff ff` does in erased flash, slows the scan to some 25 million occurrences a second, and takes about 90 MB.

## What's proved
These are about the answers that the code gives. An offset that's too large to hold, which takes a dump of over 2^56 bytes, would stop the tool instead.
- A data offset never converts to a raw offset in a spare area. Converting it back gives the original, and a later data offset has a later raw offset.
- Both conversions, and the code that cuts out the spare bytes, give the same answers as the byte-by-byte walks in src/walk.stet. Large pages are mostly searched without cutting anything out, and that's only tested.
- The blocks that the census hands over for printing are numbered from 0 with no gaps. Each offset in a block is one of that block's own data bytes.
- The blocks' counts add up to the total, and so do the markers' totals. The total is the number of occurrences that the search passed to the census.

## What's checked as it runs
- The search never passes the same occurrence to the census twice. If it did, the tool would stop.
- The tool can read only the files that its command line names, and can't change any.

## What's only tested
That the search finds every occurrence and nothing else, that it works out the right data offset for each, that the cores' results are put back in order, that each occurrence is listed with its own name and offset, reading the marker list, and the printed text. Tests compare the search with a plain one, and the search of large pages with that of their stripped data. They compare the whole output with a slow model's on generated dumps, cut into pieces of a few bytes, and run the cores in different orders and with failing reads. Scripts run the built tool on dumps that are dense with markers, on one that shrinks as it's read, and on one of 8.9 GB.
