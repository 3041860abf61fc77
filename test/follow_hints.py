#!/usr/bin/env python3
"""Plays the built game through its pipes, typing whatever each hint says, and expects to win."""
import os
import subprocess

SEEDS = [*range(200), -1, 2**63 - 1, -(2**63)]


def play(seed):
    """Returns the game's last line."""
    command = [os.environ["PROGRAM"], f"--seed={seed}"]
    pipe = subprocess.PIPE
    with subprocess.Popen(command, stdin=pipe, stdout=pipe, text=True, bufsize=1) as game:
        last = ""
        for line in game.stdout:
            assert len(line.rstrip("\n")) <= 78, f"seed {seed}: too wide: {line}"
            if line.startswith("Try: "):
                assert line != "Try: forecast\n", f"seed {seed}: the hints gave up"
                game.stdin.write(line.removeprefix("Try: "))
            elif line.startswith("[") and "wind from" in line:
                game.stdin.write("hint\n")
            last = line.strip() or last
    assert game.returncode == 0, f"seed {seed}: exit code {game.returncode}"
    return last


for seed in SEEDS:
    ending = play(seed)
    assert ending == "Happy couples: 4 of 4.", f"seed {seed}: {ending}"
