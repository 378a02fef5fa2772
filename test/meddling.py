#!/usr/bin/env python3
# Checks that what users do to their own files can't stop or hold up the built program, $PROGRAM.
#
# A user who keeps a file open, even just for reading, can still reach it after it has been taken.
import contextlib
import fcntl
import os
import random
import signal
import sys
import time

sys.dont_write_bytecode = True
from helpers import running


def submit_and_keep(spooler, name, contents="hello\n"):
    """Returns a descriptor that has the file open for reading."""
    spooler.write("draft.tmp", contents)
    kept = os.open(spooler.incoming("draft.tmp"), os.O_RDONLY)
    os.rename(spooler.incoming("draft.tmp"), spooler.incoming(name))
    return kept


def check_prints(spooler, name):
    spooler.submit(name, "hello\n")
    spooler.wait_until(f"{name} is printed", lambda: spooler.outcome(name) == "printed")


def cut_short_while_counted(spooler):
    def bytes_read():
        with open(f"/proc/{spooler.process.pid}/io") as counts:
            return int(counts.readline().split()[1])

    before = bytes_read()
    kept = submit_and_keep(spooler, "essay", "line\n" * 20_000_000)
    spooler.wait_until("it's being counted", lambda: bytes_read() > before + 1_000_000)
    os.truncate(f"/proc/self/fd/{kept}", 5)
    check_prints(spooler, "next")
    spooler.wait_until("it has an outcome", lambda: spooler.outcome("essay"))


def lease(kept):
    """Makes anyone else's open of the file wait, as Samba does for a client that has gone quiet."""
    signal.signal(signal.SIGIO, signal.SIG_IGN)
    fcntl.fcntl(kept, fcntl.F_SETLEASE, fcntl.F_WRLCK)


def check_prints_promptly(spooler, name):
    start = time.monotonic()
    check_prints(spooler, name)
    seconds = time.monotonic() - start
    assert seconds < 20, f"a lease held up another job for {seconds:.0f} s"


def leased_in_incoming(spooler):
    with spooler.suspended():
        renamed = submit_and_keep(spooler, "renamed")
        in_place = os.open(spooler.incoming("in-place"), os.O_RDONLY | os.O_CREAT)
        lease(renamed)
        lease(in_place)
    check_prints_promptly(spooler, "next")
    os.close(renamed)
    spooler.wait_until("it's printed after all", lambda: spooler.outcome("renamed") == "printed")


def leased_while_queued(spooler):
    with spooler.jammed():
        spooler.submit("jammed", "hello\n")
        kept = submit_and_keep(spooler, "essay")
        spooler.submit("behind", "hello\n")
        spooler.wait_until("all are taken", lambda: not os.listdir(spooler.incoming("")))
        lease(kept)
    check_prints_promptly(spooler, "next")
    assert spooler.outcome("essay") == "failed: can't read its file: it's busy"


def random_meddling(spooler):
    chance = random.Random(1)
    kept = [submit_and_keep(spooler, "a")]

    def path():
        return spooler.incoming(chance.choice(["a", "b", "c.tmp"]))

    def submit():
        name, size = chance.choice("ab"), chance.choice([0, 1, 1_000_000])
        kept.append(submit_and_keep(spooler, name, "x" * size))
        if len(kept) > 4:
            os.close(kept.pop(0))

    def rename_in(make):
        make(spooler.incoming("odd.tmp"))
        try:
            os.rename(spooler.incoming("odd.tmp"), path())
        except IsADirectoryError:
            os.remove(spooler.incoming("odd.tmp"))

    def reach():
        return f"/proc/self/fd/{chance.choice(kept)}"

    actions = [
        submit,
        submit,
        lambda: os.rename(path(), path()),
        lambda: os.remove(path()),
        lambda: os.mkdir(path()),
        lambda: os.rmdir(path()),
        lambda: os.link(path(), path(), follow_symlinks=False),
        lambda: open(path(), "x").close(),
        lambda: rename_in(os.mkfifo),
        lambda: rename_in(lambda at: os.symlink(chance.choice(["a", "b", "../state"]), at)),
        lambda: os.truncate(reach(), chance.choice([0, 5, 2_000_000])),
        lambda: os.chmod(reach(), chance.choice([0, 0o644])),
        lambda: os.utime(reach(), (0, chance.choice([-(2**31), 2**33]))),
        lambda: open(reach(), "a").close(),
        lambda: time.sleep(chance.random() / 200),
    ]

    for _ in range(10_000):
        with contextlib.suppress(OSError):  # Many don't fit what's in the folder just then.
            chance.choice(actions)()

    check_prints(spooler, "next")


for case in [cut_short_while_counted, leased_in_incoming, leased_while_queued, random_meddling]:
    with running(case.__name__) as spooler:
        case(spooler)
