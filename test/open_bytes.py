#!/usr/bin/env python3
# Times the built program on tags with 4,080 open bytes, which mustn't depend on where those stand.
import os
import random
import subprocess

OPEN = ["??"] * 4080


# Returns the processor time, which other programs disturb less than the clock's.
def seconds_for(lines):
    with open("markers", "w") as file:
        file.writelines(f"m{i} {' '.join(line)}\n" for i, line in enumerate(lines))
    command = [os.environ["PROGRAM"], *"-d 4096 -s 224 -p 64 -m markers dump".split()]
    with open("census", "w") as out:
        _, status, usage = os.wait4(subprocess.Popen(command, stdout=out).pid, 0)
    assert status == 0
    return usage.ru_utime + usage.ru_stime


# A busy machine only adds time, so each list is judged by its best of up to five runs.
def is_about_as_fast(lines, at_end):
    times, end_times = [], []
    for _ in range(5):
        times.append(seconds_for(lines))
        end_times.append(seconds_for(at_end))
        if min(times) <= 2 * min(end_times):
            return True
    print(f"{min(times):.2f} s against {min(end_times):.2f} s")
    return False


random.seed(1)
tags = [random.randbytes(random.randint(8, 16)).hex(" ").split() for _ in range(50)]
with open("dump", "wb") as dump:
    dump.write(random.randbytes(256 * 64 * 4320))

assert is_about_as_fast([OPEN + tag for tag in tags], [tag + OPEN for tag in tags])
