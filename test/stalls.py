#!/usr/bin/env python3
"""Stalls each kind of system call that the built program makes on a file, since a simulated disk
can't hang in the middle of a write. The stall lasts until the test ends it."""
import multiprocessing
import os
import re
import shutil
import sys
import tempfile
import time
import traceback

from driver import EXAMPLE, Run, rents_in, text_of, until

TOP = os.getcwd()
FILE, COPY, EXPORT = "office.json", "unsaved-decision-1.json", "office.md"

NOT_SAVED = "Not saved: the disk isn't answering."
NOT_EXPORTED = "Not exported: the disk isn't answering."
STALE = "office.md is no longer kept up to date. Press e to export again."
AT_4200 = "Old Mill wins with 53.5, 1.0 ahead of Canal House."
AT_BOTH = "Old Mill wins with 55.2, 2.7 ahead of Canal House."


def start():
    os.chdir(tempfile.mkdtemp(dir=TOP))
    shutil.copy(EXAMPLE, FILE)
    return Run(FILE)


def calls_on(name):
    """The kinds of call that a change makes on a file, and its name and its temporary files'."""
    with start() as run:
        if name == EXPORT:
            run.press("e\r", "Exported to")
        with run.traced("-y", "-o", "trace"):
            run.press("4200\r", AT_4200)
    lines = [line for line in text_of("trace").splitlines() if name in line]
    calls = {found[1] for line in lines if (found := re.match(r"\d+ +(\w+)\(", line))}
    temporary = set(re.findall(rf"\.{name}\.[\w.]+~", "".join(lines)))
    assert temporary and any("rename" in call for call in calls)
    return sorted(calls - {"write"}), [name, *temporary]  # `write` draws the name on the screen.


def change_twice(run):
    run.press("4200\r", NOT_SAVED, AT_4200)
    run.press("3333\r", AT_BOTH)


def save_is_made_in_the_end(call, names):
    with start() as run:
        with run.stalled(call, names):
            change_twice(run)
            time.sleep(6)  # A later try has begun.
        until(lambda: rents_in(FILE) == [4200, 3333], "the save")
        run.press("q")
        assert run.exit_code() == 0 and rents_in(FILE) == [4200, 3333] and not os.path.exists(COPY)


def closing_leaves_a_copy(call, names):
    with start() as run, run.stalled(call, names):
        change_twice(run)
        run.close_window()
        until(run.has_ended, "the exit")
        assert rents_in(COPY) == [4200, 3333]


def colleagues_stall_leaves_a_copy(call, names):
    with start() as colleague, Run(FILE) as run, colleague.stalled(call, names):
        colleague.press("1\r")
        until(lambda: any(os.path.exists(name) for name in names[1:]), "their save")
        change_twice(run)
        run.close_window()
        until(run.has_ended, "the exit")
        assert rents_in(COPY) == [4200, 3333]


def update_holds_up_no_change(call, names):
    with start() as run:
        run.press("e\r", "Exported to")
        with run.stalled(call, names):
            run.press("4200\r3333\r", STALE, AT_BOTH)
            run.close_window()
            until(run.has_ended, "the exit")
        assert rents_in(FILE) == [4200, 3333] and not os.path.exists(COPY)


def export_over(run):
    """Exports, with leave to replace the file. Returns whether that worked."""
    run.press("e", "Export to:")
    run.press("\r")
    until(lambda: "already there" in run.screen() or NOT_EXPORTED in run.screen(), "an answer")
    if "already there" in run.screen():
        run.press("y")
    until(lambda: "Exported to" in run.screen() or NOT_EXPORTED in run.screen(), "an answer")
    return "Exported to" in run.screen()


def export_holds_up_no_change(call, names):
    with start() as run:
        with open(EXPORT, "w") as file:
            file.write("minutes")
        with run.stalled(call, names):
            assert not export_over(run)
            run.press("4200\r", AT_4200)
            assert rents_in(FILE) == [4200, 3400]
        time.sleep(1)
        run.press("3333\r", AT_BOTH)
        late = text_of(EXPORT)
        assert late == "minutes" or ("rename" in call and "Canal House wins with 57.5" in late)


def old_update_lands_on_no_newer_export(call, names):
    with start() as run:
        run.press("e\r", "Exported to")
        with run.stalled(call, names):
            run.press("4200\r3333\r", STALE, AT_BOTH)
            until(lambda: rents_in(FILE) == [4200, 3333], "the save")
            with Run(FILE) as colleague:
                is_newer_written = export_over(colleague)
        time.sleep(1)
        assert AT_BOTH in text_of(EXPORT) or not is_newer_written
        assert export_over(run) and AT_BOTH in text_of(EXPORT)


def stalled_copy_is_printed(call, names):
    with start() as run, run.stalled(call, names):
        with open(FILE, "a") as file:
            file.write("\n")
        run.press("4200\r", "Not saved")
        run.press("q")
        until(lambda: "printed above" in run.output() and run.has_ended(), "the exit")
        assert "4200.0" in run.output().split("\x1b[?1049l")[1]


def stalled_copy_is_waited_for_if_nobody_could_read_it(call, names):
    with start() as run:
        with run.stalled(call, names):
            with open(FILE, "a") as file:
                file.write("\n")
            run.press("4200\r", "Not saved")
            run.close_window()
            time.sleep(12)
            assert not run.has_ended()
        until(run.has_ended, "the exit")
        assert rents_in(COPY) == [4200, 3400]


def failure_of(case):
    test, call, names = case
    try:
        test(call, names)
    except Exception:
        return f"{test.__name__} with {call}: {traceback.format_exc()}"


def cases():
    calls, names = calls_on(FILE)
    for call in calls:
        yield save_is_made_in_the_end, call, names
        yield closing_leaves_a_copy, call, names
        if "rename" in call:
            yield colleagues_stall_leaves_a_copy, call, names

    calls, names = calls_on(EXPORT)
    for call in calls:
        yield update_holds_up_no_change, call, names
        yield export_holds_up_no_change, call, names
        yield old_update_lands_on_no_newer_export, call, names

    yield stalled_copy_is_printed, "renameat2", [COPY]
    for call in "newfstatat", "renameat2":
        yield stalled_copy_is_waited_for_if_nobody_could_read_it, call, [COPY]


try:
    all_cases = list(cases())
except (FileNotFoundError, PermissionError) as error:
    with open(os.environ["SKIP_FILE"], "w") as file:
        file.write(f"it needs a strace that works: {error}")
    sys.exit()

with multiprocessing.get_context("fork").Pool(32) as pool:
    failures = [failure for failure in pool.map(failure_of, all_cases, chunksize=1) if failure]
print(*failures, f"{len(failures)} of {len(all_cases)} cases failed", sep="\n")
sys.exit(1 if failures else 0)
