"""Runs the built program, $PROGRAM, for the scripts in this folder."""
import os
import subprocess


def run(command, input="", stdout=subprocess.PIPE, stderr=subprocess.PIPE, launcher=()):
    """Splits the command at its spaces. A launcher is another command that starts the program."""
    return subprocess.run([*launcher, os.environ["PROGRAM"], *command.split()], input=input,
                          stdout=stdout, stderr=stderr, text=True, timeout=120)
