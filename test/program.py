"""Runs the built program, for the scripts beside this file. Each starts in an empty folder."""
import json
import os
import subprocess


def run(venue, out=None, timeout=None):
    """Returns the venue's report, and saves its files in the folder `out`, if that's given."""
    with open("venue.json", "w") as file:
        json.dump(venue, file)
    options = ["-o", out] if out else []
    return subprocess.check_output([os.environ["PROGRAM"], "venue.json", *options], text=True, timeout=timeout)
