#!/usr/bin/env python3
# Runs the built program on dumps of many pieces, which its cores search at the same time.
import os
import random
import re
import subprocess


# A pattern is its bytes, or the text that follows its name in the list. To give the tool standard
# input, pass input= or stdin=, as for subprocess.run.
def census(dump, data, spare, pages, patterns, ends_option=None, **stdin):
    texts = [pattern if isinstance(pattern, str) else pattern.hex() for pattern in patterns]
    with open("markers", "w") as file:
        file.writelines(f"m{i} {text}\n" for i, text in enumerate(texts))
    arguments = f"-d {data} -s {spare} -p {pages} -m markers {dump}".split()
    command = [os.environ["PROGRAM"], *([ends_option] if ends_option else []), *arguments]
    return subprocess.run(command, stdout=subprocess.PIPE, check=True, **stdin).stdout.decode()


def without_ends(printed):
    return re.sub(r"\.\.0x[0-9a-f]+", "", printed)


def counted(count, noun):
    return f"{count} {noun}" + ("" if count == 1 else "s")


# Returns the census that --ends should print. `offsets` has a list of raw offsets for each marker.
# `ends` has each occurrence's end, by its marker and offset. If the markers have allowances,
# `readings` has the text that follows each end, by the same key.
def report(offsets, ends, block_size, block_count, readings=None):
    blocks = [{} for _ in range(block_count)]
    for marker, found in enumerate(offsets):
        for at in sorted(found):
            reading = readings[marker, at] if readings else ""
            text = f"{hex(at)}..{hex(ends[marker, at])}{reading}"
            blocks[at // block_size].setdefault(marker, []).append(text)

    lines = []
    for number, block in enumerate(blocks):
        count = counted(sum(map(len, block.values())), "marker")
        lines.append(f"block {number} at {hex(number * block_size)}: {count}")
        lines += [f"  m{marker} {len(found)}: {' '.join(found)}" for marker, found in block.items()]

    total = counted(sum(map(len, offsets)), "marker")
    lines.append(f"total: {total} in {counted(block_count, 'block')}")
    for marker, found in enumerate(offsets):
        lines.append(f"  m{marker} {len(found)}")
        if readings:
            lines[-1] += f" ({sum('~' in readings[marker, at] for at in found)} damaged)"
    return "\n".join(lines) + "\n"


# The dump is a sparse file of 8.9 GB, so offsets pass 32 bits and it takes little disk space.
def check_many_gigabytes():
    data, spare, pages, block_count = 2048, 64, 64, 65536
    page_size = data + spare
    patterns = [b"<%04d>" % i for i in range(40)]
    offsets, ends = [[] for _ in patterns], {}
    with open("dump", "wb") as file:
        file.truncate(block_count * pages * page_size)
        for block in range(0, block_count - 1, 13):
            marker, split = random.randrange(len(patterns)), random.randrange(1, 7)
            page = block * pages + random.choice([0, random.randrange(pages), pages - 1])
            at = page * page_size + data - split
            decoy = random.choice(patterns).ljust(spare, b"\0")
            file.seek(at)
            file.write(patterns[marker][:split] + decoy + patterns[marker][split:])
            offsets[marker].append(at)
            ends[marker, at] = file.tell()

    printed = [census("dump", data, spare, pages, patterns, option) for option in ["--ends", None]]
    os.remove("dump")
    expected = report(offsets, ends, pages * page_size, block_count)
    assert printed == [expected, without_ends(expected)]


# Fifty markers of 8 to 16 fixed bytes and four open ones, with ~1. They're written across spare
# areas with up to two flipped bits, and each spare area has a whole one that mustn't count.
def check_counters(data, spare, pages, block_count, every):
    page_size = data + spare
    shapes = [list(random.randbytes(random.randint(8, 16))) for _ in range(50)]
    for shape in shapes:
        for _ in range(4):
            shape.insert(random.randint(0, len(shape)), None)

    def occurrence(shape):
        return bytearray(random.randrange(256) if byte is None else byte for byte in shape)

    offsets, ends, readings = [[] for _ in shapes], {}, {}
    with open("dump", "wb") as file:
        file.truncate(block_count * pages * page_size)
        for page in range(0, block_count * pages - 1, every):
            marker, flips = random.randrange(len(shapes)), random.randrange(3)
            shape = shapes[marker]
            written = occurrence(shape)
            fixed = [at for at, byte in enumerate(shape) if byte is not None]
            for at, bit in random.sample([(at, bit) for at in fixed for bit in range(8)], flips):
                written[at] ^= 1 << bit

            split = random.randint(1, len(shape))
            at = page * page_size + data - split
            decoy = occurrence(random.choice(shapes)).ljust(spare, b"\0")
            file.seek(at)
            file.write(written[:split] + decoy + written[split:])
            if flips <= 1:
                runs = "".join(f"{w:02x}" if s is None else " " for s, w in zip(shape, written))
                offsets[marker].append(at)
                ends[marker, at] = file.tell()
                readings[marker, at] = "=" + ",".join(runs.split()) + "~1" * flips

    lines = ["".join("??" if b is None else f"{b:02x}" for b in shape) + " ~1" for shape in shapes]
    printed = [census("dump", data, spare, pages, lines, option) for option in ["--ends", None]]
    os.remove("dump")
    expected = report(offsets, ends, pages * page_size, block_count, readings)
    assert printed == [expected, without_ends(expected)]


# The dump has only two byte values, so markers lie across every edge of a piece.
def check_dense(data, spare, pages, block_count, sizes):
    page_size = data + spare
    dump = bytes(random.choices(b"\x00\xff", k=block_count * pages * page_size))
    raw_offsets = [at for at in range(len(dump)) if at % page_size < data]
    stream = bytes(dump[at] for at in raw_offsets)
    starts = [random.randrange(len(stream) - size) for size in sizes]
    patterns = sorted({stream[at : at + size] for at, size in zip(starts, sizes)})

    raw_offsets.append(len(dump))  # This is where the next page would start.
    offsets, ends = [[] for _ in patterns], {}
    for marker, pattern in enumerate(patterns):
        at = -1
        while (at := stream.find(pattern, at + 1)) >= 0:
            offsets[marker].append(raw_offsets[at])
            ends[marker, raw_offsets[at]] = raw_offsets[at + len(pattern)]

    with_ends = report(offsets, ends, pages * page_size, block_count)
    expected = without_ends(with_ends)
    with open("dump", "wb") as file:
        file.write(dump)
    assert census("dump", data, spare, pages, patterns) == expected
    assert census("-", data, spare, pages, patterns, input=dump) == expected
    assert census("dump", data, spare, pages, patterns, "-e") == with_ends
    assert census("-", data, spare, pages, patterns, "-e", input=dump) == with_ends
    with open("dump", "rb") as file:
        assert census("-", data, spare, pages, patterns, stdin=file) == expected


random.seed(1)
check_many_gigabytes()
check_counters(2048, 64, 64, 65536, every=831)
check_counters(64, 20, 30_000, 2, every=1)  # A block has many pieces.
check_dense(512, 16, 32, 200, [3, 3, 4, 5, 8, 13] + [12] * 100)
check_dense(1, 1, 1000, 1000, [4, 9])  # Every marker crosses spare areas.
check_dense(700_000, 300_000, 1, 3, [6, 400_000])  # A page and a marker are larger than a piece.
