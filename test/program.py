"""Runs the built program for this folder's scripts. It has no #! line, so it isn't run as one."""
import os
import subprocess


def write(path, header, rows):
    with open(path, "w") as file:
        print(header, *rows, sep="\n", file=file)


def run(arguments, exit_code):
    """Returns each section of the output, as rows of words."""
    done = subprocess.run([os.environ["PROGRAM"], *arguments.split()], capture_output=True, text=True)
    assert done.returncode == exit_code, done.stderr
    return [[line.split() for line in section.splitlines()] for section in done.stdout.split("\n\n")]
