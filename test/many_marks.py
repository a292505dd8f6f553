#!/usr/bin/env python3
"""However a sample arranges its marks, a recommendation is refused or comes within the server's time limit."""
import os
from service import ask, call, in_parallel, put_font, running

FONTS = int(os.environ.get("FONTS", 1000))
MARKS = [chr(code) for code in range(0x300, 0x370)]
BASES = [chr(0x4E00 + n) for n in range(12_000)]


def arrangements(count):
    """Each has that many marks in its different letters, and every font attaches them all."""
    marks = [MARKS[n % len(MARKS)] for n in range(count)]
    yield "one mark, stacked", ["a" + "\u0301" * count]
    yield "many marks, stacked", ["a" + "".join(marks)]
    yield "one on each letter", ["".join(base + mark for base, mark in zip(BASES, marks))]
    yield "spread over samples", [BASES[n] + "".join(marks[n::100]) for n in range(100)]


with running():
    bases, marks = ["U+0061", "U+4E00-9FFF"], ["U+0300-036F"]
    in_parallel(lambda n: put_font(f"f{n}", "regular", bases + marks, [(bases, marks)]), range(FONTS))

    request = lambda texts: {"styles": ["regular"], "samples": [{"text": text} for text in texts]}
    for how, texts in arrangements(8_000):
        assert len(ask(how, "POST", "/recommendations", request(texts))["covering_families"]) == FONTS

    for how, texts in arrangements(8_001):
        status, answer = call("POST", "/recommendations", request(texts))
        assert (status, answer.get("code")) == (422, "too_many_marks"), (how, status)
