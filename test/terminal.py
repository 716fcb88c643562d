"""Runs the built program on a pseudo-terminal, for the scripts in this folder."""
import fcntl, os, pty, re, select, struct, subprocess, termios, time

ESCAPES = re.compile(rb"\x1b\[[0-9;?<>=]*[ -/]*[@-~]")
MOVES = re.compile(rb"\x1b\[[0-9]+;[0-9]+H")  # A plain space may be skipped by moving the cursor.


class Program:
    def __init__(self, *arguments):
        self.terminal, theirs = pty.openpty()
        fcntl.ioctl(theirs, termios.TIOCSWINSZ, struct.pack("HHHH", 40, 120, 0, 0))
        self.child = subprocess.Popen(
            [os.environ["PROGRAM"], *arguments],
            stdin=theirs, stdout=theirs, stderr=theirs,
            env={**os.environ, "TERM": "xterm-256color"},
        )
        os.close(theirs)

    def __enter__(self):
        return self

    def __exit__(self, *_):
        self.child.kill()
        self.child.wait()

    def read(self, deadline):
        ready, _, _ = select.select([self.terminal], [], [], max(deadline - time.monotonic(), 0))
        assert ready, "the program didn't answer in time"
        try:
            return os.read(self.terminal, 65536)
        except OSError:  # The program has closed its end.
            return b""

    def press(self, keys, until):
        """Types the keys, and waits for a text. Ctrl-L has the whole screen drawn again."""
        os.write(self.terminal, keys.encode() + b"\x0c" if keys else b"")
        output, deadline = b"", time.monotonic() + 60
        while until.encode() not in ESCAPES.sub(b"", MOVES.sub(b" ", output)):
            more = self.read(deadline)
            assert more, f"it ended without showing {until!r}: {output[-500:]!r}"
            output += more

    def quit(self):
        os.write(self.terminal, b"q")
        deadline = time.monotonic() + 60
        while self.read(deadline):
            pass
        assert self.child.wait(60) == 0


def time_steps(path, steps):
    """Opens a file in 2020, and prints how long each step takes. A step has a name, the keys to type,
    and a text to wait for. The first one's time includes starting the program."""
    started = time.monotonic()
    with Program(path, "--on", "2020-01-01") as program:
        for name, keys, until in steps:
            program.press(keys, until)
            print(f"{name}: {time.monotonic() - started:.2f} s")
            started = time.monotonic()
        program.quit()
