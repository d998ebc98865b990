# Runs the built program for the scripts here.
import os
import resource
import subprocess


def seconds_used():
    usage = resource.getrusage(resource.RUSAGE_CHILDREN)
    return usage.ru_utime + usage.ru_stime


# Returns the processor time, which other work on the machine hardly changes, and what was printed.
def timed(lines, *args):
    start = seconds_used()
    printed = subprocess.run(
        [os.environ["PROGRAM"], *args], input="\n".join(lines), capture_output=True, text=True, check=True
    ).stdout
    return seconds_used() - start, printed
