#!/usr/bin/env python3
# Checks that what users do to their own files can't stop or hold up the built program, $PROGRAM.
#
# A user who keeps a file open, even just for reading, can still reach it after it has been taken.
import contextlib
import fcntl
import os
import random
import signal
import subprocess
import time

PROGRAM = os.environ["PROGRAM"]
PRINTER = "cat; while [ -e jam ]; do sleep 0.05; done"


class Spooler:
    def __init__(self, folder):
        self.folder = folder
        self.process = subprocess.Popen(
            [PROGRAM, "--spool", folder, "run", "--printer", "sh", "--", "-c", PRINTER],
            stdout=subprocess.DEVNULL,
            stderr=open(f"{folder}.log", "w"),
        )

    def incoming(self, name):
        return f"{self.folder}/incoming/{name}"

    def wait_until(self, what, is_done, seconds=120):
        deadline = time.monotonic() + seconds
        while not is_done():
            assert self.process.poll() is None, f"it exited: {self.log()[-300:]}"
            assert time.monotonic() < deadline, f"timed out waiting until {what}"
            time.sleep(0.001)

    def log(self):
        with open(f"{self.folder}.log") as log:
            return log.read()

    def outcome(self, name):
        history = subprocess.check_output([PROGRAM, "--spool", self.folder, "history"], text=True)
        rows = [line.split(maxsplit=5) for line in history.splitlines()]
        return next((row[5] for row in rows if row[4] == name), None)

    def submit(self, name, contents="hello\n"):
        """Returns a descriptor that has the file open for reading."""
        draft = self.incoming("draft.tmp")
        with open(draft, "w") as file:
            file.write(contents)
        kept = os.open(draft, os.O_RDONLY)
        os.rename(draft, self.incoming(name))
        return kept

    def check_prints(self, name):
        os.close(self.submit(name))
        self.wait_until(f"{name} is printed", lambda: self.outcome(name) == "printed")


@contextlib.contextmanager
def running(folder):
    spooler = Spooler(folder)
    try:
        spooler.wait_until("it's set up", lambda: os.path.isdir(spooler.incoming("")))
        spooler.check_prints("first")
        yield spooler
        spooler.process.terminate()
        assert spooler.process.wait(60) == 0
    finally:
        spooler.process.kill()


def cut_short_while_counted(spooler):
    def bytes_read():
        with open(f"/proc/{spooler.process.pid}/io") as counts:
            return int(counts.readline().split()[1])

    before = bytes_read()
    kept = spooler.submit("essay", "line\n" * 20_000_000)
    spooler.wait_until("it's being counted", lambda: bytes_read() > before + 1_000_000)
    os.truncate(f"/proc/self/fd/{kept}", 5)
    spooler.check_prints("next")
    spooler.wait_until("it has an outcome", lambda: spooler.outcome("essay"))


def lease(kept):
    """Makes anyone else's open of the file wait, as Samba does for a client that has gone quiet."""
    signal.signal(signal.SIGIO, signal.SIG_IGN)
    fcntl.fcntl(kept, fcntl.F_SETLEASE, fcntl.F_WRLCK)


def check_prints_promptly(spooler, name):
    start = time.monotonic()
    spooler.check_prints(name)
    seconds = time.monotonic() - start
    assert seconds < 20, f"a lease held up another job for {seconds:.0f} s"


def leased_in_incoming(spooler):
    spooler.process.send_signal(signal.SIGSTOP)
    os.waitid(os.P_PID, spooler.process.pid, os.WSTOPPED)
    renamed = spooler.submit("renamed")
    in_place = os.open(spooler.incoming("in-place"), os.O_RDONLY | os.O_CREAT)
    lease(renamed)
    lease(in_place)
    spooler.process.send_signal(signal.SIGCONT)
    check_prints_promptly(spooler, "next")
    os.close(renamed)
    spooler.wait_until("it's printed after all", lambda: spooler.outcome("renamed") == "printed")


def leased_while_queued(spooler):
    open("jam", "w").close()
    os.close(spooler.submit("jammed"))
    kept = spooler.submit("essay")
    os.close(spooler.submit("behind"))
    spooler.wait_until("all are taken", lambda: not os.listdir(spooler.incoming("")))
    lease(kept)
    os.remove("jam")
    check_prints_promptly(spooler, "next")
    assert spooler.outcome("essay") == "failed: can't read its file: it's busy"


def random_meddling(spooler):
    chance = random.Random(1)
    kept = [spooler.submit("a")]

    def path():
        return spooler.incoming(chance.choice(["a", "b", "c.tmp"]))

    def submit():
        kept.append(spooler.submit(chance.choice("ab"), "x" * chance.choice([0, 1, 1_000_000])))
        if len(kept) > 4:
            os.close(kept.pop(0))

    def rename_in(make):
        make(spooler.incoming("odd.tmp"))
        try:
            os.rename(spooler.incoming("odd.tmp"), path())
        except IsADirectoryError:
            os.remove(spooler.incoming("odd.tmp"))

    def reach():
        return f"/proc/self/fd/{chance.choice(kept)}"

    actions = [
        submit,
        submit,
        lambda: os.rename(path(), path()),
        lambda: os.remove(path()),
        lambda: os.mkdir(path()),
        lambda: os.rmdir(path()),
        lambda: os.link(path(), path(), follow_symlinks=False),
        lambda: open(path(), "x").close(),
        lambda: rename_in(os.mkfifo),
        lambda: rename_in(lambda at: os.symlink(chance.choice(["a", "b", "../state"]), at)),
        lambda: os.truncate(reach(), chance.choice([0, 5, 2_000_000])),
        lambda: os.chmod(reach(), chance.choice([0, 0o644])),
        lambda: os.utime(reach(), (0, chance.choice([-(2**31), 2**33]))),
        lambda: open(reach(), "a").close(),
        lambda: time.sleep(chance.random() / 200),
    ]

    for _ in range(10_000):
        with contextlib.suppress(OSError):  # Many don't fit what's in the folder just then.
            chance.choice(actions)()

    spooler.check_prints("next")


for case in [cut_short_while_counted, leased_in_incoming, leased_while_queued, random_meddling]:
    with running(case.__name__) as spooler:
        case(spooler)
