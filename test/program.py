"""Runs the built program for symbols.py and dashes.py."""
import os
import subprocess


def run(source):
    """Gives it a lesson on standard input, and returns how it ended."""
    command = [os.environ["PROGRAM"]]
    return subprocess.run(command, input=source, capture_output=True, encoding="utf-8")
