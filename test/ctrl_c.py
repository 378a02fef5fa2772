#!/usr/bin/env python3
# Presses Ctrl-C twice during a job. A terminal sends that to the spooler's whole process group.
import os
import signal
import sys
import time

sys.dont_write_bytecode = True
from helpers import Spooler

SLOW_PRINTER = 'echo "began $SPOOL_JOB" >> paper/a; sleep 6; echo finished >> paper/a'

spooler = Spooler("twice", wrapper=["setsid"])
try:
    spooler.launch(SLOW_PRINTER)
    spooler.submit("a", "whole")
    spooler.wait_for_paper(1)
    os.killpg(spooler.process.pid, signal.SIGINT)
    time.sleep(1)
    assert spooler.process.poll() is None, "it didn't wait for the job"
    os.killpg(spooler.process.pid, signal.SIGINT)
    assert spooler.process.wait(3) == -signal.SIGINT

    time.sleep(6)  # The command would have finished by now.
    spooler.launch(SLOW_PRINTER)
    spooler.wait_until("it has an outcome", lambda: spooler.outcome("a"))
    assert spooler.outcome("a") == "interrupted: it may have printed"
    time.sleep(1)
    spooler.stop()
    with open("twice/paper/a") as paper:
        assert paper.read() == "began 1\n"
finally:
    spooler.process.kill()
