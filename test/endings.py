#!/usr/bin/env python3
"""Ends the built program in each way, short of a kill, a second into a change that takes far
longer. A simulation can't show this, since computing takes no time there."""
import multiprocessing
import os
import signal
import tempfile
import time

from driver import LONG_PATIENCE, Run, rents_in, text_of, until, write_slow_table

TOP = os.getcwd()


def end_during_change(signals, is_file_changed):
    os.chdir(tempfile.mkdtemp(dir=TOP))
    write_slow_table("big.json", rent_limit={"at_most": 5})
    with Run("big.json") as run:
        if is_file_changed:
            with open("big.json", "a") as file:
                file.write("\n")
        run.press("3\r", "Not saved" if is_file_changed else "Rent for Office 2")
        run.press("kk", "Rent: ")
        run.press("\x7f")  # With the limit gone, every option is in the race.
        time.sleep(1)
        if not signals:
            run.close_window()
        for each in signals:
            os.kill(run.pid, each)
            time.sleep(0.5)
        until(run.has_ended, "the exit", LONG_PATIENCE)

    kept = "unsaved-decision-1.json" if is_file_changed else "big.json"
    assert rents_in(kept) == [3, 2] and "at_most" not in text_of(kept), signals


endings = [
    ([], False),
    ([signal.SIGTERM, signal.SIGHUP, signal.SIGQUIT], True),
    ([signal.SIGINT] * 3, True),
]
with multiprocessing.get_context("fork").Pool(len(endings)) as pool:
    pool.starmap(end_during_change, endings, chunksize=1)
