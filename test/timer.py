"""Times the built program."""
import os
import resource
import subprocess


def run_timed(*arguments):
    """Returns the finished process and its processor time, which other scripts don't add to."""
    before = resource.getrusage(resource.RUSAGE_CHILDREN).ru_utime
    result = subprocess.run([os.environ["PROGRAM"], *arguments], capture_output=True, text=True)
    return result, resource.getrusage(resource.RUSAGE_CHILDREN).ru_utime - before
