#!/usr/bin/env python3
# Times the built program on tags with 4,080 open bytes, which mustn't depend on where those stand.
import os
import random
import subprocess

OPEN = ["??"] * 4080


# Returns the processor time, which other programs disturb less than the clock's.
def seconds_for(lines):
    with open("markers", "w") as file:
        file.writelines(f"m{i} {' '.join(line)}\n" for i, line in enumerate(lines))
    command = [os.environ["PROGRAM"], *"-d 4096 -s 224 -p 64 -m markers dump".split()]
    with open("census", "w") as out:
        _, status, usage = os.wait4(subprocess.Popen(command, stdout=out).pid, 0)
    assert status == 0
    return usage.ru_utime + usage.ru_stime


# A busy machine only adds time, so each list is judged by its best of up to five runs.
def slowdown(lines, at_end):
    times, end_times = [], []
    for _ in range(5):
        times.append(seconds_for(lines))
        end_times.append(seconds_for(at_end))
        if min(times) <= 2 * min(end_times):
            break
    return min(times) / min(end_times)


def inserted(tag, runs):
    line = [[byte] for byte in tag]
    for run in runs:
        line.insert(random.randint(0, len(line)), run)
    return sum(line, [])


PLACES = {
    "before the tag": lambda tag: OPEN + tag,
    "after its first byte": lambda tag: tag[:1] + OPEN + tag[1:],
    "on both sides": lambda tag: OPEN[: (count := random.randrange(4080))] + tag + OPEN[count:],
    "anywhere in one run": lambda tag: inserted(tag, [OPEN]),
    "anywhere in 40 runs": lambda tag: inserted(tag, [OPEN[:102]] * 40),
}


random.seed(1)
tags = [random.randbytes(random.randint(8, 16)).hex(" ").split() for _ in range(50)]

# Random bytes and erased flash rule out nearly every place at a glance, and near misses don't.
near_misses = (random.choice(tags)[1:-1] for _ in range(64 * 16))
BLOCKS = {
    "random bytes": random.randbytes(64 * 4320),
    "erased flash": b"\xff" * (64 * 4320),
    "near misses": b"".join(bytes.fromhex("".join(tag)).ljust(270, b"\0") for tag in near_misses),
}

slow = []
for kind, block in BLOCKS.items():
    with open("dump", "wb") as dump:
        dump.write(block * 256)
    for allowance in [[], ["~3"]]:
        at_end = [tag + OPEN + allowance for tag in tags]
        for name, place in PLACES.items():
            if (ratio := slowdown([place(tag) + allowance for tag in tags], at_end)) > 2:
                slow.append(f"{kind}, {' '.join([name, *allowance])}: {ratio:.1f} times as long")

assert not slow, "\n".join(["", *slow])
