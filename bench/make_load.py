# Writes the dump of a used chip, and five marker lists, to time the tool on.
#
#     python3 bench/make_load.py FOLDER [BLOCKS]
#     census -d 4096 -s 224 -p 64 -m FOLDER/few FOLDER/dump > FOLDER/census
#
# The default number of blocks makes 9 GB. `few` has 50 markers and `many` has 3,000. `awkward` adds
# to `few` some that are very short, or are found in the text or in erased blocks. `counters` has 50
# markers of 8 to 16 fixed bytes, each with four open bytes after them and ~1, and `scattered` has the
# open bytes anywhere, so that its markers are searched for but not found.
import os
import random
import sys

DATA, SPARE, PAGES = 4096, 224, 64
BLOCK_DATA = DATA * PAGES
WORDS = """the of and to in is for that with on as by at from this be are it an or not file error
system device config user data time log version update network value name type status kernel
boot mount read write open close failed started service android package http://example.com/index
0 1 12 2024-03-17 10:42:07 = : , . { } <item> </item> INFO WARN DEBUG""".split()


# A third each are random bytes, tags in capitals, and a family's prefix with a number after it.
def make_marker():
    size = random.randint(4, 16)
    kind = random.randrange(3)
    if kind == 0:
        return random.randbytes(size)
    if kind == 1:
        return bytes(random.choices(b"ABCDEFGHIJKLMNOPQRSTUVWXYZ_0123456789", k=size))
    prefix = random.choice([b"WL", b"BBT", b"\x55\xaa", b"\xff\x00", b"meta", b"\x00\x00\x01"])
    return prefix + random.randbytes(max(size - len(prefix), 1))


def write_list(path, markers):
    with open(path, "w") as file:
        file.writelines(f"m{i} {marker.hex()}\n" for i, marker in enumerate(markers))


def write_inexact_list(path, markers, is_scattered):
    places = random.Random(1)  # The dump doesn't depend on these lists.
    with open(path, "w") as file:
        for i, marker in enumerate([marker for marker in markers if len(marker) >= 8][:50]):
            words = marker.hex(" ").split()
            for _ in range(4):
                words.insert(places.randint(0, len(words)) if is_scattered else len(words), "??")
            file.write(f"m{i} {' '.join(words)} ~1\n")


def written_block(text, markers):
    data = bytearray()
    while len(data) < BLOCK_DATA:
        size = DATA * random.randint(1, 16)
        at = random.randrange(len(text) - size)
        data += random.randbytes(size) if random.random() < 0.5 else text[at : at + size]

    for _ in range(random.randint(24, 72)):
        marker = random.choice(markers[:50] if random.random() < 0.7 else markers)
        at = random.randrange(16, BLOCK_DATA - 16)
        if random.random() < 0.1:  # A spare area splits this one.
            at = DATA * random.randrange(1, PAGES) - random.randrange(1, len(marker))
        data[at : at + len(marker)] = marker

    data[: len(markers[0])] = markers[0]
    pages = (data[at : at + DATA] + random.randbytes(SPARE) for at in range(0, BLOCK_DATA, DATA))
    return b"".join(pages)


def main(folder, block_count=32768):
    random.seed(1)
    markers = list(dict.fromkeys([b"BLKH", *(make_marker() for _ in range(3100))]))[:3000]
    awkward = [b"\xa5\x5a", b"\xde\xad\xbe", b"kernel boot", b"\xff" * 7 + b"\x00", b"\x00" * 4 + b"Z"]
    os.makedirs(folder, exist_ok=True)
    write_list(f"{folder}/few", markers[:50])
    write_list(f"{folder}/many", markers)
    write_list(f"{folder}/awkward", markers[:50] + awkward)
    write_inexact_list(f"{folder}/counters", markers, is_scattered=False)
    write_inexact_list(f"{folder}/scattered", markers, is_scattered=True)

    text = " ".join(random.choices(WORDS, k=2_000_000)).replace(" . ", ".\n").encode()
    with open(f"{folder}/dump", "wb") as file:
        for _ in range(int(block_count)):
            kind = random.random()
            if kind < 0.35:
                file.write((b"\xff" if kind < 0.33 else b"\x00") * ((DATA + SPARE) * PAGES))
            else:
                file.write(written_block(text, markers))


main(*sys.argv[1:])
