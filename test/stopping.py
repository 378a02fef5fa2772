#!/usr/bin/env python3
# Stops the built program with all kinds of changes unread. The next run has to print the files that
# were renamed into place, and none that was written in place before the signal.
import contextlib
import os
import random
import signal
import sys
import threading
import time

sys.dont_write_bytecode = True
from helpers import QUEUE_SIZE, running


def fill_queue(spooler, chance):
    """Makes nearly as many changes as Linux can queue, and returns the files that are complete."""
    complete = {}
    room = min(QUEUE_SIZE, 16384) - 1000
    while room > 0:
        name = f"{room}".ljust(chance.choice([1, 255]), "x")
        step = chance.choices(["in place", "mended", "submitted", "folders"], [500, 3, 3, 1])[0]
        if step in ["in place", "mended"]:
            spooler.write(name, "half")
            room -= 3
        if step in ["mended", "submitted"]:
            spooler.submit(name, "whole")
            complete[name] = "whole"
            room -= 5
        if step == "folders":  # These fill a read of the queue, but aren't reported to the spooler.
            for _ in range(min(room, 300)):
                os.mkdir(spooler.incoming("folder"))
                os.rmdir(spooler.incoming("folder"))
            room -= 600
    return complete


@contextlib.contextmanager
def writing(spooler, pause):
    """Keeps writing new files in place, and then clears them away."""
    names, is_done = [], threading.Event()

    def write():
        while not is_done.wait(pause):
            names.append(f"late{len(names) % 2000}")
            with contextlib.suppress(FileNotFoundError):
                os.remove(spooler.incoming(names[-1]))
            spooler.write(names[-1], "half")

    writer = threading.Thread(target=write)
    writer.start()
    try:
        yield
    finally:
        is_done.set()
        writer.join()
    for name in set(names):
        os.remove(spooler.incoming(name))


cases = [(signal.SIGINT, 600), (signal.SIGTERM, 0.002), (signal.SIGTERM, 0)]
for seed, (first_signal, pause) in enumerate(cases):
    with running(f"case{seed}") as spooler:
        with spooler.suspended():
            complete = fill_queue(spooler, random.Random(seed))
            spooler.process.send_signal(first_signal)

        with writing(spooler, pause):
            deadline = time.monotonic() + 240
            while spooler.process.poll() is None:
                assert time.monotonic() < deadline, "a writer kept it from stopping"
                time.sleep(0.5)

        assert spooler.process.returncode == 0
        spooler.start()
        printed = spooler.printed()
        assert printed == complete, f"case {seed}: it printed {len(printed)}, not {len(complete)}"
