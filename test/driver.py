"""Runs the built program on a terminal of its own, and stalls its disk with strace."""
import contextlib
import fcntl
import functools
import json
import os
import pty
import re
import select
import struct
import subprocess
import termios
import time

PATIENCE = 30  # seconds, for what should come much sooner, even on a busy machine
EXAMPLE = os.path.join(os.path.dirname(os.path.abspath(__file__)), "../examples/office.json")


def until(test, what, seconds=PATIENCE):
    end = time.monotonic() + seconds
    while not test():
        assert time.monotonic() < end, f"waited in vain for {what}"
        time.sleep(0.02)


def text_of(name):
    with open(name, encoding="utf-8") as file:
        return file.read()


def rents_in(name):
    """The first two options' first values."""
    return [option["values"][0] for option in json.loads(text_of(name))["options"][:2]]


@functools.lru_cache(4)
def played(output, columns, rows):
    """What the output draws on a terminal that can only move its cursor and clear a row."""
    cells, row, column = {}, 1, 1
    for numbers, command, char in re.findall(r"\x1b\[([^A-Za-z]*)(.)|(.)", output):
        if command == "H":
            row, column = map(int, numbers.split(";"))
        elif command == "K":
            first = 1 if numbers == "2" else column
            cells.update({(row, x): " " for x in range(first, columns + 1)})
        elif char:
            cells[row, column] = char
            column += 1
    across, down = range(1, columns + 1), range(1, rows + 1)
    return "\n".join("".join(cells.get((y, x), " ") for x in across) for y in down)


class Run:
    def __init__(self, file, seconds_to_open=PATIENCE, in_shell=False, columns=80, rows=24):
        """With `in_shell`, the process is a shell whose prompt is "$ ", and the program its job."""
        program = os.environ["PROGRAM"]
        self.pid, self.terminal = pty.fork()
        if self.pid == 0:
            fcntl.ioctl(0, termios.TIOCSWINSZ, struct.pack("HHHH", rows, columns, 0, 0))
            if in_shell:
                variables = {"TERM": "xterm", "PS1": "$ ", "PROGRAM": program}
                os.execve("/bin/sh", ["sh", "-i"], variables)
            os.execve(program, ["howclose", file], {"TERM": "xterm"})
        self.written, self.size = b"", (columns, rows)
        self.press(f'"$PROGRAM" {file}\r' if in_shell else "", "q quit", seconds=seconds_to_open)

    def __enter__(self):
        return self

    def __exit__(self, *_):
        os.kill(self.pid, 9)

    def press(self, keys, *expected, seconds=PATIENCE):
        """Types the keys, and waits for the screen to show each text."""
        os.write(self.terminal, keys.encode())
        end = time.monotonic() + seconds
        while not all(text in self.screen() for text in expected):
            assert time.monotonic() < end, f"no {expected} in\n{self.screen()}"
            time.sleep(0.02)

    def output(self):
        """All that the program has written so far."""
        with contextlib.suppress(OSError):  # It has ended.
            while select.select([self.terminal], [], [], 0)[0]:
                self.written += os.read(self.terminal, 65536)
        return self.written.decode(errors="replace")

    def screen(self):
        return played(self.output(), *self.size)

    def has_ended(self):
        """It can't be waited for while strace holds one of its threads."""
        return text_of(f"/proc/{self.pid}/stat").rsplit(")")[-1].split()[0] == "Z"

    def exit_code(self):
        until(self.has_ended, "the exit")
        return os.waitid(os.P_PID, self.pid, os.WEXITED | os.WNOWAIT).si_status

    def close_window(self):
        os.close(self.terminal)

    @contextlib.contextmanager
    def traced(self, *options):
        strace = subprocess.Popen(
            ["strace", "-f", "-p", str(self.pid), *options], stderr=subprocess.PIPE, text=True
        )
        try:
            if not any(" attached" in line for line in strace.stderr):
                raise PermissionError("strace can't attach to the program")
            yield
        finally:
            strace.kill()  # Asked to stop, it would wait for the calls that it holds up.
            strace.wait()

    def stalled(self, call, names):
        """Holds up each system call of this kind on these files, until the block ends."""
        folders = ["", "./", "././", f"{os.getcwd()}/"]  # strace goes by a path's spelling.
        paths = [f"--trace-path={folder}{name}" for name in names for folder in folders]
        inject = f"inject={call}:delay_enter=600s"
        return self.traced("-o", os.devnull, *paths, "-e", f"trace={call}", "-e", inject)
