#!/usr/bin/env python3
# Overflows Linux's queue of changes while a file is open, for a spooler that can't ask whether it is.
import itertools
import os
import shutil
import subprocess
import sys
import time

sys.dont_write_bytecode = True
from helpers import running

UNPRIVILEGED = ["setpriv", "--bounding-set=-all", "--inh-caps=-all"]
NOBODY = 65534

if os.geteuid() != 0 or not shutil.which("setpriv"):
    with open(os.environ["SKIP_FILE"], "w") as reason:
        reason.write("it needs root and setpriv, to make a file that the spooler can't ask about")
    sys.exit()


def begin(path):
    file = open(path, "wb", buffering=0)
    os.chown(path, NOBODY, -1)
    os.chmod(path, 0o644)
    file.write(b"half ")
    return file


def is_logged_as_waiting(spooler, name):
    return any("waiting" in line and name in line for line in spooler.log().splitlines())


def among_uploads():
    with running("uploads", UNPRIVILEGED) as spooler:
        file = begin(spooler.incoming("letter.tmp"))
        os.rename(spooler.incoming("letter.tmp"), spooler.incoming("letter"))
        time.sleep(2)
        spooler.keep_busy()
        upload = "dd if=/dev/zero of=$i.tmp bs=512 count=100000 status=none"
        uploads = f"for i in a b; do {upload} & done; wait"
        subprocess.run(uploads, shell=True, cwd=spooler.incoming(""), check=True)
        assert spooler.printed() == {}, "it printed a file that was open"
        file.write(b"whole")
        file.close()
        assert spooler.printed() == {"letter": "half whole"}


def through_overflow(spooler, name, origin, unseen, seen):
    """A file is open under its final name, and then its user acts during an overflow and after."""
    path = spooler.incoming(name)
    draft = spooler.incoming("letter.tmp") if origin == "incoming" else "elsewhere"
    with spooler.suspended():
        file = begin(draft)
        os.rename(draft, path)
        if origin == "elsewhere":
            file.write(b"and ")  # Only this shows the spooler that it's open.
    assert name not in spooler.printed()

    with spooler.suspended():
        spooler.overflow()
        if unseen == "write":
            file.write(b"more ")
        if unseen == "close":
            file.close()
        if unseen == "replace":
            begin("replacement").close()
            os.rename("replacement", path)

    if unseen == "replace":
        assert spooler.printed().get(name) == "half ", "a complete file was left"
        return
    assert name not in spooler.printed(), "it printed a file that may have been open"
    assert is_logged_as_waiting(spooler, name)

    # README.md says that a file that was begun elsewhere isn't followed through a rename.
    if seen == "write and rename" and not file.closed and origin == "incoming":
        file.write(b"more ")
        os.rename(path, path + "2")
        name, path = name + "2", path + "2"
        assert name not in spooler.printed(), "it printed a file that it knew was open"

    with open(path) as document:
        whole = document.read()
    if not file.closed:
        file.close()
    elif seen == "close":
        open(path, "a").close()
    else:
        os.rename(path, path + "2")
        name += "2"
    assert spooler.printed().get(name) == whole, "it didn't print the whole file once"


among_uploads()
with running("overflows", UNPRIVILEGED) as spooler:
    origins = ["incoming", "elsewhere"]
    unseen_steps = ["nothing", "write", "close", "replace"]
    for case in itertools.product(origins, unseen_steps, ["close", "write and rename"]):
        through_overflow(spooler, "-".join(case).replace(" ", "-"), *case)
