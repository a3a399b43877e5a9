#!/usr/bin/env python3
# Gives the built program marker lists that are too large.
import subprocess


# Returns the exit code, the output and the message.
def census(markers, before=""):
    script = f'{before} "$PROGRAM" -d 4 -s 0 -p 1 -m {markers} dump'
    result = subprocess.run(["sh", "-c", script], capture_output=True, text=True)
    return result.returncode, result.stdout, result.stderr


def expect_too_large(markers, before=""):
    result = census(markers, before)
    assert result == (2, "", f'census: "{markers}": it\'s too large\n'), result


with open("dump", "w") as file:
    file.write("HDR.")

# This is a dump, given as the list by mistake.
with open("swapped", "wb") as file:
    file.truncate(450_000_000)
expect_too_large("swapped")
