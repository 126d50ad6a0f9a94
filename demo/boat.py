#!/usr/bin/env python3
"""Plays a crew: streams 54 seconds of a buoy's light to the server, and prints the replies.

    boat.py HOST:PORT [RHYTHM]

The buoy is listed as three flashes every ten seconds, and shines as RHYTHM if that is given.
The samples have noise, a passing cloud, and a wave over the third cycle.
"""
import math
import random
import socket
import sys

LISTED = "0.5+(1)+0.5+(1)+0.5+(6.5)"
RATE = 50

# The noise is the same in every run, so that the replies are those that README.md shows.
NOISE = random.Random(1)


def is_lit(rhythm, time):
    lengths = [float(part.strip("()")) for part in rhythm.split("+")]
    time %= sum(lengths)
    for at, length in enumerate(lengths):
        if time < length:
            return at % 2 == 0
        time -= length
    return False


def brightness(rhythm, time):
    daylight = 3000 + 800 * math.sin(time / 8)
    is_behind_wave = 23.2 < time < 24.4
    light = 400 if is_lit(rhythm, time - 1.99) and not is_behind_wave else 0
    return round(daylight + light + NOISE.uniform(-30, 30))


def main():
    if len(sys.argv) not in (2, 3):
        sys.exit(__doc__)
    host, port = sys.argv[1].rsplit(":", 1)
    rhythm = sys.argv[2] if len(sys.argv) == 3 else LISTED

    with socket.create_connection((host, int(port))) as server, server.makefile("rw") as lines:
        lines.write(f"check rhythm={LISTED} timing=0.1 period=0.2 cycles=3 rate={RATE} contrast=auto\n")
        for second in range(54):
            print(*(brightness(rhythm, second + at / RATE) for at in range(RATE)), file=lines)
        lines.write("end\n")
        lines.flush()
        sys.stdout.writelines(lines)


main()
