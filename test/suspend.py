#!/usr/bin/env python3
"""Suspends the built program in the middle of an entry, and resumes it. That takes a real shell."""
import shutil

from driver import EXAMPLE, Run, rents_in, until


def type_for_shell(run, keys, expected):
    """Waits for the text itself, since `Run.screen` can't follow a shell's lines."""
    start = len(run.output())
    run.press(keys)
    until(lambda: expected in run.output()[start:], repr(expected))


shutil.copy(EXAMPLE, "office.json")
with Run("office.json", in_shell=True) as run:
    run.press("42", "Canal House, Rent (EUR): 42")
    type_for_shell(run, "\x1a", "$ ")

    run.written = b""  # The entry has to be drawn again.
    run.press("fg\r", "Canal House, Rent (EUR): 42")
    type_for_shell(run, "00\rq", "$ ")
    assert rents_in("office.json") == [4200, 3400]

    # The terminal echoes the command before the shell has read it.
    type_for_shell(run, "echo code $?", "echo code $?")
    type_for_shell(run, "\r", "code 0")
