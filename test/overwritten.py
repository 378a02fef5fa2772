#!/usr/bin/env python3
# Checks what Linux really reports of an overwritten file, and that an overflow doesn't confuse it.
import os
import subprocess
import sys

sys.dont_write_bytecode = True
from helpers import running

with running("busy") as spooler:
    with spooler.suspended():
        spooler.submit("ann@letter", "whole")
        spooler.write("ann@letter", "half")
        spooler.submit("a", "whole")
        subprocess.run("chmod 644 a && touch a", shell=True, cwd=spooler.incoming(""), check=True)
        with open(spooler.incoming("b.tmp"), "wb", buffering=0) as file:
            file.write(b"half ")
            os.rename(spooler.incoming("b.tmp"), spooler.incoming("b"))
            file.write(b"whole")

    others = {"a": "whole", "b": "half whole"}
    assert spooler.printed() == others and 'ignoring "ann@letter"' in spooler.log()
    spooler.stop()
    spooler.start()
    assert spooler.printed() == others
    spooler.submit("ann@letter", "mended")
    assert spooler.printed() == {**others, "ann@letter": "mended"}

with running("overflow") as spooler:
    # These are opened again, only so that they stay in incoming/.
    with spooler.suspended():
        for name in ["kept", "replaced"]:
            spooler.submit(name, "whole")
        kept, replaced = [open(spooler.incoming(name), "a") for name in ["kept", "replaced"]]
    assert spooler.printed() == {}

    with spooler.suspended():
        spooler.overflow()
        early = open(spooler.incoming("early.tmp"), "w")
        os.rename(spooler.incoming("early.tmp"), spooler.incoming("replaced"))
    assert spooler.printed() == {}

    for file in [kept, early]:
        file.write("late")
        file.close()
    assert spooler.printed() == {"replaced": "late"} and "ignoring kept" in spooler.log()

# Linux reports a new modification time alone as a write.
with running("touched") as spooler:
    with spooler.suspended():
        spooler.submit("a", "whole")
        subprocess.run(["touch", "-m", spooler.incoming("a")], check=True)
    assert spooler.printed() == {} and "ignoring a until it's renamed" in spooler.log()
    os.rename(spooler.incoming("a"), spooler.incoming("b"))
    assert spooler.printed() == {"b": "whole"}
