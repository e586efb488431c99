"""How the scripts run the built program. This has no #! line, so it isn't run as one of them."""
import os
import subprocess

PROGRAM = os.environ["PROGRAM"]


def rollups(arguments, stdin=None):
    """Runs a command that has to succeed within 30 seconds, and returns what it printed."""
    return subprocess.check_output([PROGRAM, *arguments.split()], input=stdin, text=True, timeout=30)
