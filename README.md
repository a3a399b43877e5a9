# census

This tool is for repair technicians who study raw dumps of a flash chip. It reads a dump once, finds the metadata markers that you list, such as block headers and wear counters, and prints a census: the markers that each block holds, with their raw offsets, which count every byte of the dump.

Each page of the dump has data bytes followed by spare bytes. Markers are written across the data only, so a spare area can split one in two. The tool rejoins those, where a plain search would miss them.

## Running it
Build it as out/census:

    stet release -o out/census

Give it the page geometry, a marker list and the dump, or `-` to read standard input, whose offsets count from where the reading starts. In this toy dump, a page has 4 data bytes and 2 spare bytes, and the second `HDR` straddles a spare area:

    $ printf 'header 48 44 52  # HDR\nwear 5757\n' > markers.txt
    $ printf 'HDRH..DR....WW..........' > dump.bin
    $ out/census --data 4 --spare 2 --pages 2 --markers markers.txt dump.bin
    block 0 at 0x0: 2 markers
      header 2: 0x0 0x3
    block 1 at 0xc: 1 marker
      wear 1: 0xc
    total: 3 markers in 2 blocks
      header 2
      wear 1

`--pages` is the number of pages in a block. Each line of the marker list has a name, made of ASCII letters, digits, `_`, `-` and `.`, and then the marker's bytes in hex. A `#` starts a comment.

A name can't be just an even number of hex digits, in either case, such as `48`, `4844` or `EC`. It could be read as bytes, so a line with no name would pass for another marker. `bad` and `ec.1` are good names.

Every block is listed. Under it is each marker that it holds, in the order of the list, with a count and the raw offset of each occurrence's first byte. Occurrences that overlap are all counted, even a marker inside a longer one. One that runs into the next block belongs to the block where it starts.

| Exit code | Meaning |
|-|-|
| 0 | The census is complete. |
| 1 | The census is complete, but the dump ends inside a block. Check the geometry. |
| 2 | An option or the marker list is wrong, a file can't be read, the dump is empty, or its file changed during the scan. No totals are printed. |
| 3 | The output couldn't be written. |

## Counters and flipped bits
In place of a byte, `??` is an open byte, which matches any data byte. A marker needs at least one byte that's fixed. A last word of `~1`, `~2` or `~3` allows that many flipped bits in all of its fixed bytes together:

    $ printf 'header 48 44 52 31 ~1  # HDR1\nwear 5757 ????\n' > markers.txt
    $ printf 'IDR1...WW1..2HDR..1.....' > dump.bin
    $ out/census --data 4 --spare 2 --pages 2 --markers markers.txt dump.bin
    block 0 at 0x0: 2 markers
      header 1: 0x0~1
      wear 1: 0x7=3132
    block 1 at 0xc: 1 marker
      header 1: 0xd
    total: 3 markers in 2 blocks
      header 2 (1 damaged)
      wear 1

After `=` come the data's bytes in the open places, in the dump's order, with a comma between separate runs. After `~` comes the number of flipped bits. A damaged occurrence is in every count like any other. The data has to have room for the whole marker, and the offset is its first byte's, even if that's open.

Two markers of one length, with the same open places or with none, are refused if their fixed bytes differ in no more bits than their allowances added together, since one occurrence could count as both.

**A short marker with an allowance also matches by chance.** In each GB of random data, four fixed bytes match about 8 times with `~1` and 1,300 times with `~3`, and three match 1,500 times with `~1`. Eight practically never do. Text that's like a marker matches far more often, and a marker that's within its allowance of all `ff` or all `00` matches all through blank flash.

## Where each marker ends
With `--ends`, or `-e`, each offset is followed by `..` and the raw offset just past the marker's last byte, which is where to go on reading. Open bytes are part of the marker, and any `=` and `~` come after the end. With the list and the dump just above:

    $ out/census --ends --data 4 --spare 2 --pages 2 --markers markers.txt dump.bin
    block 0 at 0x0: 2 markers
      header 1: 0x0..0x6~1
      wear 1: 0x7..0xd=3132
    block 1 at 0xc: 1 marker
      header 1: 0xd..0x13
    total: 3 markers in 2 blocks
      header 2 (1 damaged)
      wear 1

**An end is never in a spare area.** The first `header` here ends with its page's data, so its end is the next page's first byte, 0x6, and not the spare byte at 0x4. An end may be in a later block, or past the dump's last byte. Nothing else in the census changes.

## Limits
- A dump that's cut just where a block ends counts as complete, since the chip's size isn't given. Check the number of blocks in the total.
- A change that keeps the dump's size and modification time goes unnoticed. So does any change to standard input that's partly read or open for writing too, on a system with no /dev/stdin.
- If one read of the dump's file stalls for over 30 seconds, as on a failing disk, the scan ends with "it's busy" and exit code 2. A pipe has no such limit.
- A marker list of more than 100,000,000 bytes is refused as too large.
- One page-long marker that's nearly blank, with an allowance, can take minutes. An example is 4,092 `ff` bytes and then `fe fe fe fe ~1`, on a 9 GB dump with erased blocks.

## Speed
These times are on four cores with AVX-512, for the 9 GB dump that bench/make_load.py writes, in the page cache. Only reading it takes 0.45 seconds.

| Markers | Time | Memory |
|-|-|-|
| 50, of 4 to 16 bytes | 0.6 s, or 1.1 s without AVX-512 | 4 MB |
| 3,000, of 4 to 16 bytes | 1.2 s | 5 to 6 MB |
| 55, with two that are under 4 bytes | 1.2 s | 4 MB |
| 50, of 8 to 16 fixed bytes, then four open ones, with `~1` | 3.9 s, or 8.4 s without AVX-512 | 10 MB |
| The same with the open bytes anywhere, and no occurrences | 3.4 s, or 7.8 s without AVX-512 | 6 MB |

All cores read a file, but only one at a time can read a pipe or a device, which is slower. So is a list with exact markers of under 4 or over 256 bytes, with many that are alike, or with many whose parts are common in the dump.

Each marker with `??` or `~` is searched for by itself, and adds about 0.07 seconds on that dump, so 3,000 of them take some three minutes. It makes no difference where the open bytes stand: 50 tags take as long with 4,080 of them before each as after. Such markers are slower if the dump is full of near misses: 50 phrases from the dump's own text took 7 seconds with `~1`, and 15 with `~3`.

`--ends` makes no noticeable difference on that dump. Where an exact marker matches at every byte, the scan takes about half as long again.

Memory doesn't grow with the dump, but it does with the length of the marker list and the occurrences in one block. A marker that matches at every byte, as `ff ff` does in erased flash, slows the scan to some 25 million occurrences a second, and takes about 90 MB. For `ff ??` that's 7 million and 230 MB, and each further open byte takes more. Exact markers of over 256 bytes take up to 1 KB of memory for each of their bytes, and a list with more than about 4 MB of them may be refused.

## What's proved
Each of these rules is proved of the code that's responsible for it. The code that connects those parts is only tested, so no one proof goes from the dump to the printed census.

- **No offset or end is in a spare area.** Converting a position in the data to a raw offset and back gives the original, a later position has a later raw offset, and the dump has that very byte there. An end is the raw offset of the first data byte after its own occurrence.
- **Each occurrence is found exactly once, and nothing else is,** even if it straddles spare areas. Its open bytes and flipped bits are those of the data, and spare bytes never have a part in it. Some exact markers are an exception, which is given below.
- **Each occurrence that's found is listed once,** in order, under its own marker and the block where it starts. The blocks are numbered from 0 with no gaps.
- **The counts add up.** The blocks' counts make the total, and so do the markers'. Each marker's total and damaged total count just its own occurrences. An empty dump never gets totals.
- **The text says what was counted,** in the form that src/wording.stet gives. Taking the ends out of the text for a block, or for the totals, leaves just what it is without `--ends`.
- **No occurrence counts as two markers** of the same length and with the same open places. A list that repeats a name or a marker's bytes is never accepted, and one over the size limit is never parsed.

The proofs are about the answers that the code gives, and not that it always gives one. An offset that's too large to hold, which takes a dump of over 2^56 bytes, would stop the tool instead.

## What's checked as it runs
- The dump's file must have the same size and modification time after the scan as before it. A pipe or a device isn't checked.
- The tool would stop if an occurrence reached the count twice or out of order, or if a core's result came twice or lacked the bytes that it shares with the one before.
- It can read only the files that its command line names and standard input's own file, and can't change any.

## What's only tested
- **Finding some exact markers is only tested.** Those of under 4 or over 256 bytes go to a second search, which the proofs suppose is right. So do those that are too alike, which can be all of a list's exact markers, and the tool doesn't say when that happens. A marker with `??` or `~` never goes to it.
- Reading the whole dump in order, passing the results between cores, noticing that a file has changed, ending with the last block and the totals, writing the text out and the exit codes are only tested. So is that `--ends` changes nothing else in a whole run.
- Tests alone check that the options and the marker list are read as they're written, that a line with no name is refused, that good input isn't refused, and what the messages say.

Tests compare the whole output with that of a slow, plain version on generated dumps and markers, and try failing reads and dumps that change. Scripts run the built tool on dumps of up to 8.9 GB, and check that the place of a marker's open bytes doesn't slow it. Otherwise speed and memory are measured by hand.

To run all of the proofs and tests, use `stet prove --thorough` and then `stet test --thorough --scripts`.
