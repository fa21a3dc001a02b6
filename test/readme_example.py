#!/usr/bin/env python3
"""Runs the commands of README.md's first audit as they're shown, and compares the reply."""
import json
import os
import pathlib
import re
import subprocess

from harness import PROJECT, run

# The program has been built already, and the server has to stop even if a command fails.
SETUP = "set -e\nstet() { :; }\ntrap 'kill $!; wait' EXIT\n"


def in_order(text):
    """Keeps the order of the fields, and each number's decimal places."""
    return json.loads(text, object_pairs_hook=list, parse_float=str)


def main():
    section = (PROJECT / "README.md").read_text().split("\n## A first audit\n")[1].split("\n## ")[0]
    commands = "".join(re.findall(r"```sh\n(.*?)```", section, re.DOTALL))
    [shown] = re.findall(r"```json\n(.*?)```", section, re.DOTALL)

    os.mkdir("tmp")
    pathlib.Path("tmp/main").symlink_to(os.environ["PROGRAM"])
    printed = subprocess.check_output(["sh", "-c", SETUP + commands], text=True)
    assert in_order(printed.splitlines()[-1]) == in_order(shown), printed


if __name__ == "__main__":
    run(main)
