# Notes

## Open questions about the spec
None.

## Rules that must always hold
1. An offset that I'm given, whether a start or an end, never points into a spare area.
2. A data offset that's converted to a raw offset and back is unchanged, and a later data offset has a later raw offset.
3. Every place that's within a marker's allowance is listed exactly once for that marker, with the open bytes and the number of flipped bits that the data has there, and no other place is. That's so wherever the flipped bits and the spare areas fall, and spare bytes never have a part in an occurrence.
4. Every block is listed once, in order, with the occurrences that start in it, and the blocks' counts add up to the dump's total.
5. No occurrence is counted as two markers that have the same length and the same open places.
6. Each end is that of its own occurrence, however many spare areas the marker straddles, and is later than its start. Taking the ends out of the census leaves exactly what I get without `--ends`.
7. The dump is read once, from start to end, is never changed, and needn't fit in memory. Neighboring pieces of a file may be read at the same time, but a pipe or a device is read strictly in order.
8. I never get totals for an empty dump, or for a file whose size or modification time changed during the scan, whether it's named or is standard input.
9. A line that holds only a marker's bytes is never accepted.

## Other rules
**The dump**
- A page may have no spare bytes.
- The dump starts at the first byte of block 0.
- An empty dump gets no output at all. Standard input that's already been read to its end is empty.
- Renaming or removing the dump's file during the scan isn't a change to it.
- If standard input is partly read or open for writing too, its file is checked through /dev/stdin. If the system refuses that, the tool exits with 2.

**The marker list**
- Its lines may end with LF, CR LF or CR, and it may begin with UTF-8's byte order mark.
- A list with no markers is refused, and so is one in which two have the same name.
- A half-open byte such as `4?` is refused, and so is any `~` outside a comment that isn't an allowance.
- If two markers are too close, the message has the later one's line number and the earlier one's name. If several earlier ones are that close, it names the first.

**The report**
- Offsets and open bytes are in lowercase hex.
- An end skips the spare area after its marker even if the dump is cut short before that spare area.
- The total of a marker with an allowance says how many of its occurrences were damaged, even if none.
