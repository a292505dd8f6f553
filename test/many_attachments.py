#!/usr/bin/env python3
"""However fonts group their attachments, each question gets the same answer, within the server's time limit."""
import random
from service import ask, put_font, put_language, running

STYLES = [f"style{n}" for n in range(20)]
BASES = [*range(0x61, 0x7B), *range(0x100, 0x240), *range(0x400, 0x480)]
MARKS = list(range(0x300, 0x330))


def labels(codes):
    return [f"U+{code:04X}" for code in codes]


def groupings(draw, pairs):
    singly = [([base], [mark]) for base, mark in sorted(pairs)]
    yield "by mark", [([base for base in BASES if (base, mark) in pairs], [mark]) for mark in MARKS]
    yield "by base", [([base], [mark for mark in MARKS if (base, mark) in pairs]) for base in BASES]
    yield "by pair", singly
    yield "by pair, shuffled", draw.sample(singly, len(singly))


with running():
    draw = random.Random(1)
    every_pair = [(base, mark) for base in BASES for mark in MARKS]
    wanted = draw.sample(every_pair, 15_000)
    floating = wanted[-500:]  # They come last, so no question can stop early.
    letters = [chr(base) + chr(mark) for base, mark in wanted]
    put_language("xx", letters)

    request = {"styles": STYLES, "samples": [{"text": "".join(letters)}]}

    # A recommendation's samples may only have 8,000 marks, so it asks for the rest by their language.
    within_limit = {"styles": STYLES, "languages": ["xx"], "samples": [{"text": "".join(letters[-8_000:])}]}
    query = "&".join(f"style={style}" for style in STYLES)
    missing = {"characters": [], "attachments": [dict(zip(["base", "mark"], labels(pair))) for pair in floating]}
    for how, groups in groupings(draw, set(every_pair) - set(floating)):
        attachments = [(labels(bases), labels(marks)) for bases, marks in groups]
        for style in STYLES:
            put_font("alder", style, labels(BASES + MARKS), attachments)

        assert ask(f"check, {how}", "POST", "/families/alder/check", request)["missing"] == missing

        answer = ask(f"recommendation, {how}", "POST", "/recommendations", within_limit)
        assert answer["missing"] == {"letters": [labels(pair) for pair in floating], "characters": []}

        advice = ask(f"suggestions, {how}", "GET", f"/families/alder/suggestions?{query}")
        assert advice["unsupported"] == [{"tag": "xx", "missing": missing}]
