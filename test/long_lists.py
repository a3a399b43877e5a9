#!/usr/bin/env python3
# Gives the built program marker lists that are too large.
import os
import subprocess


# Returns the exit code, the output and the message.
def census(markers, before=""):
    script = f'{before} "$PROGRAM" -d 4 -s 0 -p 1 -m {markers} dump'
    result = subprocess.run(["sh", "-c", script], capture_output=True, text=True)
    return result.returncode, result.stdout, result.stderr


def expect_too_large(markers, before=""):
    result = census(markers, before)
    assert result == (2, "", f'census: "{markers}": it\'s too large\n'), result


with open("dump", "w") as file:
    file.write("HDR.")

# This is a dump, given as the list by mistake.
with open("swapped", "wb") as file:
    file.truncate(450_000_000)
expect_too_large("swapped")

# A good list is refused just if it's over the limit, from a file or a pipe. Its marker comes last.
for size in [100_000_000, 100_000_001]:
    with open("list", "wb") as file:
        file.write(b"#")
        file.seek(size - len("\nheader 484452"))
        file.write(b"\nheader 484452")
    for markers, before in [("list", ""), ("/dev/stdin", "cat list |")]:
        if size > 100_000_000:
            expect_too_large(markers, before)
        else:
            code, printed, _ = census(markers, before)
            assert code == 0 and printed.endswith("total: 1 marker in 1 block\n  header 1\n")

# The tool doesn't wait for a pipe's end, so this one's writer is cut off.
expect_too_large("/dev/stdin", "(head -c 110000000 /dev/zero 2> /dev/null && touch ended) |")
assert not os.path.exists("ended")
