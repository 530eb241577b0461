#!/usr/bin/env python3
"""Browses 100,000 people who form one reporting line and one circle of absent substitutes."""
import random
from directory_file import in_line_and_circle, write_directory
from pty_program import Program

COUNT = 100_000
SYLLABLES = [c + v for c in "b ch d f g j k l m n p r s sh t v z".split() for v in "aéiou"]
rng = random.Random(1)


def word(syllables):
    return "".join(rng.choices(SYLLABLES, k=syllables)).title()


for_good = [{"from": "2027-01-01", "to": "9999-12-31"}]
people = [{"id": "0", "name": "Top Boss", "team": "All"}] + [
    in_line_and_circle(n, COUNT, name=f"{word(2)} {word(3)}", absences=for_good)
    for n in range(1, COUNT)
]
people[-1]["name"] = "Siobhán Wright"
write_directory("large.json", people)

with Program("large.json", "--me", "500", "--day", "2027-01-06") as program:
    program.wait_until_loaded()
    program.timed("shivawn rite", "shivawn rite", "Siobhán Wright")
    program.timed("\r", "lead in a circle", "Ask Top Boss")
    # The spaces tell the Match column from the hint in the empty search box.
    program.timed("/all", "team  ")
    program.timed("\x15shivawn rite all", "shivawn rite all", "Siobhán Wright")
    program.timed("\x15ri te shi va wn all", "ri te shi va wn all", "Siobhán Wright")
    program.quit()
