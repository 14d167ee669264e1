#!/usr/bin/env python3
"""Stops the built program while it's saving, and checks that it leaves only whole pictures."""
import glob
import os
import signal
import subprocess
import sys
import time

top = os.path.join(os.path.dirname(os.path.abspath(__file__)), "..")
subprocess.run([sys.executable, f"{top}/bench/city.py", "maps", "200"], check=True)
maps = sorted(glob.glob("maps/*.map"))

for stop in [signal.SIGINT, signal.SIGTERM, signal.SIGHUP, signal.SIGPIPE]:
    os.mkdir(stop.name)
    run = subprocess.Popen(
        [os.environ["PROGRAM"], *maps, "-w", "16", "-o", stop.name],
        stdout=subprocess.PIPE,
        stderr=subprocess.PIPE,
        preexec_fn=lambda: signal.signal(stop, signal.SIG_DFL),  # This script may be ignoring it.
    )
    while not glob.glob(f"{stop.name}/.*") and run.poll() is None:
        time.sleep(0.001)

    if stop == signal.SIGPIPE:
        run.stdout.close()
    else:
        run.send_signal(stop)

    ending = (run.stderr.read(), run.wait())
    assert ending == (b"", -stop), (stop, ending)
    names = os.listdir(stop.name)
    assert len(names) < len(maps) and all(name.endswith(".png") for name in names), (stop, names)
    for name in names:
        with open(f"{stop.name}/{name}", "rb") as file:
            assert file.read()[-8:-4] == b"IEND", (stop, name)
