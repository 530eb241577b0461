#!/usr/bin/env python3
"""Browses the sample directory with the built program."""
from pathlib import Path
from pty_program import Program

sample = Path(__file__).resolve().parent.parent / "sample.json"
with Program(str(sample)) as program:
    program.wait_for("Who are you?")
    program.press("preeya\r", "Find a colleague")
    program.press("shivawn", "Siobhán O'Connor", "sounds like")
    program.quit()
