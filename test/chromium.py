"""Finds and starts Chromium."""
import os
import shutil
import subprocess
import sys
from pathlib import Path

BROWSER = shutil.which("chromium")


def skip_if_missing():
    if not BROWSER:
        Path(os.environ["SKIP_FILE"]).write_text("chromium isn't installed")
        sys.exit()


def open_file(name, *flags):
    """Opens a file with no window, and returns what the browser printed."""
    command = [BROWSER, "--headless", "--no-sandbox", "--user-data-dir=profile", *flags, Path(name).resolve().as_uri()]
    return subprocess.run(command, check=True, capture_output=True, timeout=120).stdout.decode()
