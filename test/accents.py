#!/usr/bin/env python3
"""Finds accented names by typing them plainly. What counts as an accent comes from the names that
Unicode gives its characters, and not from any list in the program."""
import re, unicodedata
from collections import defaultdict
from directory_file import write_directory
from pty_program import Program

BASE_LETTERS = "abcdefghijklmnopqrstuvwxyzþŋɔəɛʃʒабвгдежзийклмнопрстуфхцчшщыэюяүһ"
BASES = {unicodedata.name(letter): letter for letter in BASE_LETTERS}

# The voicing marks of Japanese and the signs of Devanagari belong to the spelling.
ACCENT = re.compile(r"^(COMBINING|HEBREW|ARABIC|SYRIAC) (?!KATAKANA|DEVANAGARI)|NUKTA")
APOSTROPHE = re.compile(r"APOSTROPHE$|GERESH|SALTILLO|SINGLE (.*9 )?QUOTATION MARK")

# This maps what's typed to all the characters that it should find.
accented = defaultdict(list)
for char in map(chr, range(0x10000)):
    name = unicodedata.name(char, "")
    base, has_accent, _ = name.replace("CAPITAL", "SMALL").partition(" WITH ")
    if has_accent and base in BASES and "WITH SMALL LETTER" not in name:
        accented[BASES[base]].append(char)
    elif unicodedata.category(char) in ("Mn", "Me") and ACCENT.search(name):
        accented["ka"].append(f"k{char}a")
    elif APOSTROPHE.search(name) and "LETTER N" not in name:
        accented["on"].append(f"o{char}n")

for plain, variants in accented.items():
    # It's all one word, so it can't be exact until every letter has been typed.
    people = [{"id": "me", "name": "".join(variants), "team": "All"}]
    write_directory("accents.json", people, hours=[])

    print(f"typing {plain}")
    with Program("accents.json", "--me", "me") as program:
        program.wait_for("Find a colleague")
        program.press(f"\x1b[200~{plain * len(variants)}\x1b[201~", "exact")
        program.quit()
