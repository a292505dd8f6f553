#!/usr/bin/env python3
"""Asks about a long sample in a family whose fonts have as many groups of attachments as will fit."""
import random, time
from service import call, running

STYLES = [f"style{n}" for n in range(20)]
BASES = [*range(0x61, 0x7B), *range(0x100, 0x240), *range(0x400, 0x480)]
MARKS = list(range(0x300, 0x330))


def labels(codes):
    return [f"U+{code:04X}" for code in codes]


def record(groups):
    attachments = [{"bases": labels(bases), "marks": labels(marks)} for bases, marks in groups]
    font = {"characters": labels(BASES + MARKS), "attachments": attachments}
    for style in STYLES:
        assert call("PUT", f"/families/alder/fonts/{style}", font)[0] == 204


def ask(what, method, path, body=None):
    began = time.time()
    status, answer = call(method, path, body)
    print(f"{what}: {status} in {time.time() - began:.1f} s", flush=True)
    assert status == 200, answer
    return answer


with running():
    draw = random.Random(1)
    record(([base], [mark]) for base in BASES for mark in MARKS)
    text = "".join(chr(draw.choice(BASES)) + chr(draw.choice(MARKS)) for _ in range(15_000))
    request = {"styles": STYLES, "samples": [{"text": text}]}
    assert ask("check", "POST", "/families/alder/check", request)["is_covered"]
