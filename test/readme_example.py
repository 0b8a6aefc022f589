#!/usr/bin/env python3
"""Runs README.md's example just as it's shown, and checks that it prints the answers that are shown."""
import contextlib
import json
import os
import pathlib
import re
import shutil
import signal
import subprocess
import sys
import tempfile

README = (pathlib.Path(__file__).resolve().parent.parent / "README.md").read_text()
EXAMPLE = README.split("## Trying it\n")[1].split("\n## ")[0]


def blocks_in(language):
    return re.findall(f"```{language}\n(.*?)```", EXAMPLE, re.DOTALL)


if not (shutil.which("curl") and shutil.which("jq")):
    pathlib.Path(os.environ["SKIP_FILE"]).write_text("the example needs curl and jq")
    sys.exit()

with tempfile.TemporaryDirectory() as folder:
    os.mkdir(f"{folder}/tmp")
    os.symlink(os.path.abspath(os.environ["PROGRAM"]), f"{folder}/tmp/main")
    os.environ.pop("DATA", None)
    commands = "".join(blocks_in("sh")) + "wait"
    shell = subprocess.Popen(["sh", "-ec", commands], cwd=folder, stdout=subprocess.PIPE, start_new_session=True)
    try:
        printed = shell.communicate(timeout=90)[0].decode()
    finally:
        with contextlib.suppress(ProcessLookupError):  # The server is still there only if a command failed.
            os.killpg(shell.pid, signal.SIGKILL)

assert shell.returncode == 0
history, report = [json.dumps(json.loads(block), separators=(",", ":")) for block in blocks_in("json")]
assert printed.endswith(history + report), printed
