#!/usr/bin/env python3
"""Closes the window during a slow change, after another that wasn't saved. With no limit every step
is slow, so this takes about a minute. Run it by hand, in an empty folder, with the built program in
PROGRAM."""
import os
import sys

sys.path.insert(0, os.path.join(os.path.dirname(os.path.abspath(__file__)), "../test"))
from driver import rents_in
from slow_change import end_during

kept = end_during(
    lambda run: run.press("3333\r"), 4200, rent_limit={}, signals=[], is_file_changed=True
)
assert rents_in(kept) == [4200, 3333]
