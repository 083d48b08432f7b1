"""Ends the built program a second into a change that takes far longer. A simulation can't show
this, since computing takes no time there."""
import json
import os
import tempfile
import time

from driver import Run, until

LONG_PATIENCE = 300  # seconds, for a change to the slow table
TOP = os.getcwd()
FILE, COPY = "big.json", "unsaved-decision-1.json"


def write_slow_table(rent_limit):
    """A change takes about 20 seconds here, unless the limit rules most of the options out."""
    concerns = [
        {"name": "Rent", "weight": 60, "useful": {"worst": 20000, "best": 0}, "limit": rent_limit},
        {"name": "Size", "weight": 40, "useful": {"worst": 0, "best": 20000}},
    ]
    options = [{"name": f"Office {n}", "values": [n, n]} for n in range(1, 10001)]
    with open(FILE, "w") as file:
        json.dump({"concerns": concerns, "options": options}, file)


def end_during(begin_change, first_rent, rent_limit, signals, is_file_changed):
    """Enters the first rent, begins the slow change, and then sends the signals, or closes the
    window if there are none. Returns the name of the file that should have both changes."""
    os.chdir(tempfile.mkdtemp(dir=TOP))
    write_slow_table(rent_limit)
    with Run(FILE, seconds_to_open=LONG_PATIENCE) as run:
        if is_file_changed:
            with open(FILE, "a") as file:
                file.write("\n")
        answer = "Not saved" if is_file_changed else "Rent for Office 2"
        run.press(f"{first_rent}\r", answer, seconds=LONG_PATIENCE)
        begin_change(run)
        time.sleep(1)
        if not signals:
            run.close_window()
        for each in signals:
            os.kill(run.pid, each)
            time.sleep(0.5)
        until(run.has_ended, "the exit", LONG_PATIENCE)
    return COPY if is_file_changed else FILE
