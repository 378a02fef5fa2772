#!/usr/bin/env python3
# Drops more files than Linux has room to report, and checks that each is printed once.
import os
import sys

sys.dont_write_bytecode = True
from helpers import QUEUE_SIZE, running

USERS = 40
JOBS_EACH = int(os.environ.get("JOBS_EACH", 10))

with running("flood") as spooler:
    # A file is renamed into place, and then replaced by one that's written in place. Thousands of
    # other changes come in between, and the spooler has to read them all before it takes the file.
    with spooler.suspended():
        spooler.submit("replaced", "renamed")
        spooler.make_changes(QUEUE_SIZE * 2 // 3)
        os.remove(spooler.incoming("replaced"))
        spooler.write("replaced", "in place")
    assert spooler.printed() == {}

    # It never hears of these renames.
    names = [f"user{user}@{job}" for user in range(USERS) for job in range(JOBS_EACH)]
    with spooler.suspended():
        spooler.overflow()
        for name in names:
            spooler.submit(name, name)

    spooler.wait_for_paper(len(names), seconds=300)
    assert spooler.printed() == {name: name for name in names}
    assert sorted(os.listdir(spooler.incoming(""))) == ["noise.tmp", "replaced"]

assert os.listdir("flood/spool/state/jobs") == []
