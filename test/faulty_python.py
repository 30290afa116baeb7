#!/usr/bin/env python3
"""Runs a copy of the built program whose old function goes wrong, in each way that Python allows.

A fake can't show these, since it has no process to lose and can only give answers of the right type.
"""
import glob
import os
import random
import shutil

import made_up

shutil.copy(os.environ["PROGRAM"], "main")
shutil.copytree(os.environ["PROGRAM"] + ".foreign", "main.foreign", symlinks=True)
os.environ["PROGRAM"] = os.path.abspath("main")
[old_function] = glob.glob("main.foreign/*/project/availability.py")
with open(old_function) as file:
    original = file.read()

made_up.save(made_up.catalog(random.Random(4), programs=3, territories=4, days=24))
first_report = made_up.run("compare", "-p", "p0")[:-1]

ENDINGS = ["1 / 0", "availability(contracts)", "sys.exit(0)", "os._exit(0)", "os.kill(os.getpid(), 9)"]
NOT_DATES = ["'2027-01-01'", "20270101", "datetime.datetime(2027, 1, 1, 12)", "[day]"]
NOT_WINDOWS = ["day", "False", "()", "(day,)", "(day, day, day)", "(None, None)", "(day, day.min)"]
NOT_WINDOWS += [window.format(each) for each in NOT_DATES for window in ["({}, None)", "(day, {})"]]

failures = []
for fault in ENDINGS + NOT_WINDOWS:
    shutil.rmtree(os.path.join(os.path.dirname(old_function), "__pycache__"), ignore_errors=True)
    os.remove(old_function)
    with open(old_function, "w") as file:
        # It answers for the first program, and goes wrong on the second.
        file.write(f"""{original}
import datetime, os, sys
day, answers = datetime.date(2027, 1, 1), [availability]
def availability(contracts):
    return answers.pop()(contracts) if answers else {fault}
""")
    result = made_up.attempt("compare")
    if not (
        result.returncode == 3
        and result.stdout.splitlines() == first_report
        and result.stderr.splitlines()[-1].startswith("cleared: the old check, on program p1: ")
    ):
        failures.append((fault, result.returncode))
assert not failures, failures
