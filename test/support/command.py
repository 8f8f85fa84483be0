"""Runs the built program, which $PROGRAM names. The scripts start in an empty folder."""
import csv
import os
import resource
import shlex
import subprocess


def run(arguments, exits, seconds=None, cpu_seconds=None, **streams):
    """Runs the program with a line of arguments, and returns what it printed.

    It has to exit with one of the codes in `exits`, within any limit on the clock or on its own
    processor time. `stdout` or `stderr` may be a file to write to.
    """

    def limit_cpu():
        if cpu_seconds:
            resource.setrlimit(resource.RLIMIT_CPU, (cpu_seconds, cpu_seconds))

    command = [os.environ["PROGRAM"], *shlex.split(arguments)]
    streams = {"stdout": subprocess.PIPE, "stderr": subprocess.PIPE, **streams}
    done = subprocess.run(command, text=True, timeout=seconds, preexec_fn=limit_cpu, **streams)
    assert done.returncode in exits, f"{arguments}: exited with {done.returncode}: {done.stderr}"
    return done


def rows_in(table):
    """Returns the rows of a table that was printed with --csv."""
    return list(csv.DictReader(table.splitlines()))
