#!/usr/bin/env python3
# Gives the built program a file in each way that a shell can, and changes it during the scan.
import os
import subprocess

CENSUS = '"$PROGRAM" -d 512 -s 0 -p 1 -m markers'
SKIP = "dd bs=512 count=1 of=/dev/null 2> /dev/null"
BLOCKS = 1 << 17

# Each has the number of blocks that are read before the tool starts.
SOURCES = {
    f"{CENSUS} dump": 0,
    f"{CENSUS} /dev/stdin < dump": 0,
    f"{CENSUS} - < dump": 0,
    f"{CENSUS} - <> dump": 0,
    f"({SKIP}; {CENSUS} -) < dump": 1,
    f"({SKIP}; {CENSUS} -) <> dump": 1,
    f"(rm dump; {SKIP}; {CENSUS} -) < dump": 1,
}


def resize(file, size):
    file.truncate(size)
    os.utime(file.fileno(), (0, 0))


# The marker goes from the dump's start to its end, so a total of 2 would be true of neither dump.
def move_marker(file):
    os.pwrite(file.fileno(), bytes(4), 512)
    os.pwrite(file.fileno(), b"BLKH", BLOCKS * 512 - 4)


CHANGES = {
    "overwritten": lambda file: os.pwrite(file.fileno(), b"BLKH", BLOCKS * 512 - 4),
    "marker moved": move_marker,
    "touched": lambda file: os.utime(file.fileno(), ns=(0, 1)),
    "cut": lambda file: resize(file, BLOCKS * 256),
    "cut, with a new time": lambda file: file.truncate(BLOCKS * 256),
    "emptied": lambda file: resize(file, 0),
    "grown": lambda file: resize(file, BLOCKS * 512 + 1),
    # The tool mustn't go on to the new end, or it would chase a file that keeps growing for ever.
    "grown hugely": lambda file: resize(file, 1 << 40),
}

NOT_CHANGES = {
    "left alone": "",
    "renamed": "if [ -e dump ]; then mv dump other; fi",
    "removed": "rm -f dump",
    "replaced": "rm -f dump; echo new > dump",
}


# The tool can't get far while nobody reads its output, so it's in mid-scan when `act` is called.
def scan(script, act):
    with open("dump", "wb", buffering=0) as file:
        file.write(bytes(512) + b"BLKH")
        resize(file, BLOCKS * 512)
        pipes = {"stdout": subprocess.PIPE, "stderr": subprocess.PIPE}
        with subprocess.Popen(["sh", "-c", script], **pipes) as tool:
            printed = tool.stdout.readline()
            act(file)
            printed += tool.stdout.read(BLOCKS * 100)
            tool.stdout.close()
            return printed.decode(), tool.stderr.read().decode(), tool.wait()


with open("markers", "w") as markers:
    markers.write(f"header {b'BLKH'.hex()}\n")

wrong = []
for script, skipped in SOURCES.items():
    for name, change in CHANGES.items():
        printed, message, code = scan(script, change)
        if code != 2 or "total" in printed or "changed" not in message:
            wrong.append(f"{script}, {name}: exit code {code}, {message!r}")

    for name, command in NOT_CHANGES.items():
        printed, message, code = scan(script, lambda _: subprocess.run(["sh", "-c", command]))
        offset = f"\n  header 1: {hex(512 * (1 - skipped))}\n"
        totals = f"\ntotal: 1 marker in {BLOCKS - skipped} blocks\n  header 1\n"
        if code != 0 or offset not in printed or not printed.endswith(totals):
            wrong.append(f"{script}, {name}: exit code {code}, {message!r}")

assert not wrong, "\n".join(["", *wrong])
