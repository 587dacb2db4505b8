#!/usr/bin/env python3
"""The built server refuses a short word, and with a good one it draws the form for joining without
giving the word away. Scenes can't see a page that the server has drawn."""
import os
import subprocess

from built_server import PROGRAM, URL, new_browser, running_server

short_word = {**os.environ, "JOIN_WORD": "pickles"}
refused = subprocess.run([PROGRAM], env=short_word, capture_output=True, text=True, timeout=20)
assert refused.returncode != 0
assert "JOIN_WORD: must have at least 12 characters" in refused.stderr, refused.stderr

with running_server(JOIN_WORD="back-seat-pickles"), new_browser().open(URL, timeout=5) as reply:
    page = reply.read().decode()
assert "Get a bus pass" in page and "pickles" not in page
