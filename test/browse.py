#!/usr/bin/env python3
"""Browses the sample directory with the built program."""
from pathlib import Path
from pty_program import Program

sample = Path(__file__).resolve().parent.parent / "sample.json"
with Program(str(sample), "--day", "2027-01-06") as program:
    program.wait_for("Who are you?")
    program.press("preeya\r", "Find a colleague")
    program.press("shivawn", "Siobhán O'Connor", "sounds like")
    program.press("\r", "Ask Nguyễn Thị Linh, who is covering.")
    program.press("c", "Both at work 09:00–12:00")
    program.press("/shivawn\ra", "On the call", "Next: Mon 18 Jan 2027 09:00–17:00")
    program.press("d2037-01-05\rp", "Mon 5 Jan 2037 09:00–17:00")
    program.quit()
