#!/usr/bin/env python3
"""Ends the built program in each way, short of a kill, during a slow change. A limit keeps the
table quick until that change, which takes the limit away."""
import multiprocessing
import signal

from driver import rents_in, text_of
from slow_change import end_during


def remove_limit(run):
    run.press("kk", "Rent: ")
    run.press("\x7f")


def check(signals, is_file_changed):
    kept = end_during(remove_limit, 3, {"at_most": 5}, signals, is_file_changed)
    assert rents_in(kept) == [3, 2] and "at_most" not in text_of(kept), signals


endings = [
    ([], False),
    ([signal.SIGTERM, signal.SIGHUP, signal.SIGQUIT], True),
    ([signal.SIGINT] * 3, True),
]
with multiprocessing.get_context("fork").Pool(len(endings)) as pool:
    pool.starmap(check, endings, chunksize=1)
