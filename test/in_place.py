#!/usr/bin/env python3
# Tries files that were written in place against what the simulated machine lacks: reused inode
# numbers, times of creation, and a queue of changes that overflows.
import os
import pathlib
import subprocess
import sys
import time

sys.dont_write_bytecode = True
from helpers import QUEUE_SIZE, running


def same_chmod(spooler):
    report = spooler.incoming("report")
    os.chmod(report, os.stat(report).st_mode)


def chmod_during_overflow(spooler):
    with spooler.suspended():
        spooler.overflow()
        same_chmod(spooler)
    assert spooler.printed() == {}
    assert pathlib.Path(spooler.incoming("report")).read_text() == "half"


def replaced_during_overflow(spooler):
    """The spooler hears of the chmod when the name is the new file's, and never of the rename."""
    with spooler.suspended():
        same_chmod(spooler)
        spooler.overflow()
        spooler.submit("report", "whole")
    spooler.wait_for_paper(1)
    assert spooler.printed() == {"report": "whole"}


def removed_and_replaced_while_stopped(spooler):
    """The new file may get the old one's inode number, and then only its time of creation differs."""
    if int(subprocess.check_output(["stat", "-c", "%W", spooler.incoming("report")])) == 0:
        return
    spooler.stop()
    os.remove(spooler.incoming("report"))
    spooler.submit("report", "whole")
    spooler.start()
    assert spooler.printed() == {"report": "whole"}


def copy_batch(spooler, count):
    os.mkdir(f"{spooler.folder}/many")
    for number in range(count):
        pathlib.Path(f"{spooler.folder}/many/{number}").write_text(f"{number}")
    subprocess.run("cp many/* spool/incoming/", shell=True, cwd=spooler.folder, check=True)
    spooler.write("ann@half", "half")


def check_batch_is_ignored(spooler):
    spooler.start()
    assert spooler.printed() == {}
    os.rename(spooler.incoming("ann@half"), spooler.incoming("ann@whole"))
    spooler.wait_for_paper(1)
    assert spooler.printed() == {"ann@whole": "half"}


def stopped_after_big_copy(spooler):
    copy_batch(spooler, 3000)
    time.sleep(0.5)
    spooler.stop()
    check_batch_is_ignored(spooler)


def stopped_with_full_queue(spooler):
    """However quick the disk is, this spooler has read none of the changes when it's told to stop."""
    with spooler.suspended():
        copy_batch(spooler, QUEUE_SIZE // 3 - 100)
        spooler.process.terminate()
    assert spooler.process.wait() == 0
    check_batch_is_ignored(spooler)


for case in [
    chmod_during_overflow,
    replaced_during_overflow,
    removed_and_replaced_while_stopped,
    stopped_after_big_copy,
    stopped_with_full_queue,
]:
    with running(case.__name__) as spooler:
        spooler.write("report", "half")
        assert spooler.printed() == {} and "ignoring report" in spooler.log()
        case(spooler)
