#!/usr/bin/env python3
"""Asks what to draw for a Greek family, when the catalog is full of languages that share the Latin letters."""
import random, string
from service import ask, call, running

QUERY = "max_characters=100&" + "&".join(f"style=style{n}" for n in range(20))
ACCENTED = [chr(code) for code in range(0xE0, 0x240)]

with running():
    draw = random.Random(1)
    assert call("PUT", "/families/birch/fonts/style0", {"characters": ["U+03B1-03C9"]})[0] == 204
    for n in range(2000):
        letters = list(string.ascii_letters) + draw.sample(ACCENTED, draw.randint(1, 12))
        assert call("PUT", f"/languages/l{n}", {"name": "Latin", "letters": letters})[0] == 204

    assert len(ask("suggestions", "GET", f"/families/birch/suggestions?{QUERY}")["suggestions"]) == 20
