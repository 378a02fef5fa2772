#!/usr/bin/env python3
# Overflows Linux's queue of changes while a file is open, for a spooler that can't ask whether it is.
import os
import shutil
import subprocess
import sys
import time

sys.dont_write_bytecode = True
from watched import running

UNPRIVILEGED = ["setpriv", "--bounding-set=-all", "--inh-caps=-all"]
NOBODY = 65534

if os.geteuid() != 0 or not shutil.which("setpriv"):
    with open(os.environ["SKIP_FILE"], "w") as reason:
        reason.write("it needs root and setpriv, to make a file that the spooler can't ask about")
    sys.exit()


def begin(path):
    file = open(path, "wb", buffering=0)
    os.chown(path, NOBODY, -1)
    os.chmod(path, 0o644)
    file.write(b"half ")
    return file


def is_logged_as_waiting(spooler, name):
    return f"{name} is waiting" in spooler.log()


def among_uploads():
    with running("uploads", UNPRIVILEGED) as spooler:
        file = begin(spooler.incoming("letter.tmp"))
        os.rename(spooler.incoming("letter.tmp"), spooler.incoming("letter"))
        time.sleep(2)
        spooler.keep_busy()
        upload = "dd if=/dev/zero of=$i.tmp bs=512 count=100000 status=none"
        uploads = f"for i in a b; do {upload} & done; wait"
        subprocess.run(uploads, shell=True, cwd=spooler.incoming(""), check=True)
        assert spooler.printed() == {}, "it printed a file that was open"
        file.write(b"whole")
        file.close()
        assert spooler.printed() == {"letter": "half whole"}


among_uploads()
