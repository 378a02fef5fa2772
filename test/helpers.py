# Helpers for the Python scripts, which run the built program, $PROGRAM, each in a folder of its own.
import contextlib
import os
import signal
import subprocess
import time

COMMAND = [os.environ["PROGRAM"], "--spool", "spool"]

# It's jammed while there's a file named jam.
PRINTER = """[ "$SPOOL_NAME" = big ] || cat >> "paper/$SPOOL_NAME"
    while [ -e jam ]; do sleep 0.05; done"""

with open("/proc/sys/fs/inotify/max_queued_events") as setting:
    QUEUE_SIZE = int(setting.read())


class Spooler:
    def __init__(self, folder, wrapper):
        self.folder = folder
        self.wrapper = wrapper
        os.makedirs(f"{folder}/paper")

    def launch(self, script):
        printer = ["--printer", "sh", "--", "-c", script]
        self.process = subprocess.Popen(
            [*self.wrapper, *COMMAND, "run", *printer],
            cwd=self.folder,
            stderr=open(f"{self.folder}/log", "a"),
            # A script that's run in the background passes on an ignored Ctrl-C.
            preexec_fn=lambda: signal.signal(signal.SIGINT, signal.SIG_DFL),
        )
        self.wait_until("it's set up", lambda: os.path.isdir(self.incoming("")))

    def start(self):
        self.launch(PRINTER)
        self.settle()

    def stop(self):
        self.process.terminate()
        assert self.process.wait(120) == 0

    def incoming(self, name):
        return f"{self.folder}/spool/incoming/{name}"

    def log(self):
        with open(f"{self.folder}/log") as log:
            return log.read()

    def outcome(self, name):
        history = subprocess.check_output([*COMMAND, "history"], cwd=self.folder, text=True)
        rows = [line.split(maxsplit=5) for line in history.splitlines()]
        return next((row[5] for row in rows if row[4] == name), None)

    def wait_until(self, what, is_done, seconds=120):
        deadline = time.monotonic() + seconds
        while not is_done():
            assert self.process.poll() is None, f"it exited: {self.log()[-300:]}"
            assert time.monotonic() < deadline, f"timed out waiting until {what}"
            time.sleep(0.005)

    def write(self, name, contents):
        with open(self.incoming(name), "w") as file:
            file.write(contents)

    def submit(self, name, contents):
        self.write("draft.tmp", contents)
        os.rename(self.incoming("draft.tmp"), self.incoming(name))

    @contextlib.contextmanager
    def jammed(self):
        """The next job to be sent doesn't end meanwhile."""
        open(f"{self.folder}/jam", "w").close()
        try:
            yield
        finally:
            os.remove(f"{self.folder}/jam")

    def keep_busy(self):
        with open(self.incoming("big.tmp"), "w") as file:
            for _ in range(100):
                file.write("line\n" * 1_000_000)
        os.rename(self.incoming("big.tmp"), self.incoming("big"))
        self.wait_until("it's being counted", lambda: not os.path.exists(self.incoming("big")))

    def make_changes(self, count):
        """Adds that many to Linux's queue of changes."""
        with open(self.incoming("noise.tmp"), "wb", buffering=0) as noise:
            for _ in range(count // 2):  # Linux would merge two of a kind.
                noise.write(b"x")
                os.utime(noise.fileno())

    def overflow(self):
        """The changes that follow are lost, if the spooler is suspended."""
        self.make_changes(QUEUE_SIZE * 2)

    def wait_for_paper(self, count, seconds=120):
        """Waits until that many names have been sent. Unlike `settle`, it doesn't wake the spooler."""
        paper = f"{self.folder}/paper"
        self.wait_until(f"{count} are sent", lambda: len(os.listdir(paper)) >= count, seconds)

    def settle(self):
        """Waits until it has read every change, and printed all that it's going to."""
        self.submit("last", "last")
        self.wait_until("a new job is sent", lambda: os.path.exists(f"{self.folder}/paper/last"))
        jobs = f"{self.folder}/spool/state/jobs"
        self.wait_until("every job has ended", lambda: not any(files for _, _, files in os.walk(jobs)))
        os.remove(f"{self.folder}/paper/last")

    def printed(self):
        """Returns all that has been sent under each name."""
        self.settle()
        paper = f"{self.folder}/paper"
        return {name: open(f"{paper}/{name}").read() for name in os.listdir(paper)}

    @contextlib.contextmanager
    def suspended(self):
        """Stands for a spooler that's too busy to read any changes."""
        self.process.send_signal(signal.SIGSTOP)
        os.waitid(os.P_PID, self.process.pid, os.WSTOPPED)
        yield
        self.process.send_signal(signal.SIGCONT)


@contextlib.contextmanager
def running(folder, wrapper=()):
    spooler = Spooler(folder, wrapper)
    try:
        spooler.start()
        yield spooler
        spooler.stop()
    finally:
        spooler.process.kill()
