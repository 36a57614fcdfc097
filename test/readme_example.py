#!/usr/bin/env python3
"""Runs README.md's first count on an empty database, and then again on the one that it has used."""
import os
import re
import shutil
import subprocess
import sys
from pathlib import Path

from service import ADMIN_TOKEN, running

README = (Path(__file__).parent.parent / "README.md").read_text()


def block(language):
    [found] = re.findall(f"^```{language}\n(.*?)^```", README, re.MULTILINE | re.DOTALL)
    return found


if not all(shutil.which(tool) for tool in ["curl", "jq", "openssl"]):
    Path(os.environ["SKIP_FILE"]).write_text("it needs curl, jq and openssl")
    sys.exit()

with running():
    settings = {**os.environ, "ADMIN_TOKEN": ADMIN_TOKEN}
    for _ in range(2):
        printed = subprocess.check_output(["sh", "-e", "-c", block("sh")], env=settings, text=True)
        assert printed == block("text"), printed
