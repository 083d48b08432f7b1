#!/usr/bin/env python3
"""Closes the window a second into a change that takes far longer, after one that wasn't saved. It
takes about a minute, so run it by hand, in an empty folder, with the built program in PROGRAM."""
import os
import sys
import time

sys.path.insert(0, os.path.join(os.path.dirname(os.path.abspath(__file__)), "../test"))
from driver import LONG_PATIENCE, Run, rents_in, until, write_slow_table

write_slow_table("big.json")
with Run("big.json", seconds_to_open=LONG_PATIENCE) as run:
    with open("big.json", "a") as file:
        file.write("\n")
    run.press("4200\r", "Not saved", seconds=LONG_PATIENCE)
    run.press("3333\r")
    time.sleep(1)
    run.close_window()
    until(run.has_ended, "the exit", LONG_PATIENCE)
assert rents_in("unsaved-decision-1.json") == [4200, 3333]
