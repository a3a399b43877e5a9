# Notes

## Open questions about the spec
None.

## Rules that must always hold
1. An offset that I'm given, whether a start or an end, never points into a spare area.
2. A data offset that's converted to a raw offset and back is unchanged, and a later data offset has a later raw offset.
3. Every place that's within a marker's allowance is listed exactly once for that marker, and no other place is, wherever the flipped bits and the spare areas fall. Spare bytes never help to make an occurrence.
4. Every occurrence is listed under the block where it starts, and every block is listed once, in order.
5. The blocks' counts add up to the dump's total.
6. The dump is read once, from start to end, is never changed, and needn't fit in memory.
7. The bytes and the number of flipped bits that I'm shown are those of the dump's data at that occurrence, and never come from spare bytes.
8. No occurrence is counted as two markers that have the same length and the same open places.
9. Each end is that of its own occurrence, however many spare areas the marker straddles, and is later than its start.
10. Taking the ends out of the census leaves exactly what I get without `--ends`.
11. I never get totals for an empty dump, or for a file whose size or modification time changed during the scan, whether it's named or is standard input.
12. A line that holds only a marker's bytes is never accepted.

## Other rules
**The dump**
- A page may have no spare bytes.
- The dump starts at the first byte of block 0.
- A dump that isn't a whole number of blocks is still scanned and printed in full, and then the tool warns and exits with 1.
- A dump with no bytes is refused with 2 and no output, from any source. So is standard input that's already been read to its end.
- If the dump's file changes during the scan, even by growing, the tool prints no totals and exits with 2. It has changed if its size or its modification time isn't what it was when it was opened. Renaming it or removing it isn't a change.
- If standard input is partly read or open for writing too, its file is checked through /dev/stdin. If the system refuses that, the tool exits with 2.
- Each byte is read once, but neighboring pieces of a file may be read at the same time. A pipe or a device is read strictly in order.

**The marker list**
- Its lines may end with LF, CR LF or CR, and it may begin with UTF-8's byte order mark.
- A list with no markers is refused, and so is one in which two have the same name.
- `??` is an open byte, and may stand wherever a byte's two hex digits may. A marker needs at least one fixed byte, and a half-open byte such as `4?` is refused.
- A line's last word before any comment may be `~1`, `~2` or `~3`, which is the marker's allowance of flipped bits. Any other `~` outside a comment is refused.
- Two markers of one length, with the same open places or with none, are refused if their fixed bytes differ in no more bits than their allowances added together. The message has the later one's line number and the earlier one's name. If several earlier ones are that close, it names the first.

**What counts**
- A marker occurs wherever the data has room for all of it, open bytes included, and its fixed bytes differ from the data in no more bits than its allowance, over the whole marker.
- An occurrence's offset and block are those of its first byte, even an open one. It may run into the next block.
- Occurrences that overlap all count, so `aaaa` occurs twice in `aa aa aa`, and a marker inside a longer one is counted as well as the longer one.
- An occurrence with any flipped bit is damaged, and is in every count like any other.

**The report**
- With `--ends` or `-e`, each occurrence's offset is followed by `..` and its end, in lowercase hex with `0x`. The end is the raw offset just past the marker's last byte, even an open one. If a spare area starts there, it's the offset just past that spare area.
- An end may be in a later block, or past the dump's last byte, even if the dump is cut short before the spare area that the end skips.
- If the marker has open bytes, the offset and any end are followed by `=` and the data's bytes in those places, in lowercase hex, with a comma between separate runs. A damaged occurrence then has `~` and its number of flipped bits.
- The total of a marker with an allowance also says how many of its occurrences were damaged, even if none.
