"""Runs the built program on a pseudo-terminal, for the scripts in this folder."""
import fcntl, os, pty, re, select, struct, subprocess, termios, time

ESCAPES = re.compile(r"\x1b\[[0-9;?<>= ]*[A-Za-z]")
TIME_LIMIT = 30  # seconds


class Program:
    def __init__(self, *arguments):
        self.terminal, far_end = pty.openpty()
        fcntl.ioctl(far_end, termios.TIOCSWINSZ, struct.pack("HHHH", 30, 120, 0, 0))
        self.started = time.monotonic()
        self.process = subprocess.Popen(
            [os.environ["PROGRAM"], *arguments],
            stdin=far_end, stdout=far_end, env={**os.environ, "TERM": "xterm"})
        os.close(far_end)

    def __enter__(self):
        return self

    def __exit__(self, *_):
        self.process.kill()
        self.process.wait()

    def wait_for(self, *texts):
        output, shown, deadline = b"", "", time.monotonic() + TIME_LIMIT
        while not all(text in shown for text in texts):
            left = deadline - time.monotonic()
            is_ready = left > 0 and select.select([self.terminal], [], [], left)[0]
            assert is_ready, f"expected {texts} in {shown}"
            output += os.read(self.terminal, 65536)
            shown = ESCAPES.sub("", output.decode(errors="replace"))

    def press(self, keys, *texts):
        # Only changed cells are sent, so Ctrl-L asks for the whole screen.
        os.write(self.terminal, keys.encode() + b"\x0c")
        self.wait_for(*texts)

    def timed(self, keys, *texts, within=TIME_LIMIT):
        """This is `press`, and prints how many seconds it took."""
        start = time.monotonic()
        self.press(keys, *texts)
        taken = time.monotonic() - start
        print(f"{keys!r} took {taken:.2f} s")
        assert taken < within

    def wait_until_loaded(self):
        self.wait_for("Find a colleague")
        print(f"loading took {time.monotonic() - self.started:.2f} s")

    def quit(self):
        os.write(self.terminal, b"\x11")
        try:
            while select.select([self.terminal], [], [], TIME_LIMIT)[0] and os.read(self.terminal, 65536):
                pass
        except OSError:
            pass  # Linux reports a closed terminal as an error.
        assert self.process.wait(TIME_LIMIT) == 0
