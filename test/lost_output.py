#!/usr/bin/env python3
"""Checks that an answer which couldn't be written is never passed off as one that was."""
import os
import random
import signal
import subprocess

import made_up

made_up.save(made_up.catalog(random.Random(3), programs=20, territories=4, days=24))
showings = [
    ["check", "-p", f"p{n}", "-t", "T0", "-o", "cinema", "-d", made_up.date(12)] for n in range(20)
]
# One showing that's cleared, and one that isn't.
verdicts = {made_up.attempt(*showing).returncode: showing for showing in showings}
assert verdicts.keys() == {0, 1}, verdicts

plan = ["plan", "--from", made_up.date(0), "--through", "forever"]
for command in [["windows"], ["compare"], plan, *verdicts.values()]:
    with open("/dev/full", "w") as full_disk:
        result = made_up.attempt(*command, stdout=full_disk)
    assert result.returncode == 3, result
    assert result.stderr == 'cleared: the output is incomplete: "standard output": the disk is full\n', result

    # The reader has gone, as after `| head`.
    reader, writer = os.pipe()
    os.close(reader)
    result = made_up.attempt(*command, stdout=writer)
    os.close(writer)
    assert (result.returncode, result.stderr) == (-signal.SIGPIPE, ""), result
