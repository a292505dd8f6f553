#!/usr/bin/env python3
"""A letter counts once toward a recommendation's limit, however many ways its languages spell it."""
import os, random, unicodedata
from concurrent.futures import ThreadPoolExecutor
from service import ask, call, running

FONTS = int(os.environ.get("FONTS", 300))
HANGUL = [chr(code) for code in range(0xAC00, 0xD7A4)]
HAN = [chr(code) for code in range(0x4E00, 0xA000)]


def record(tag, letters, equivalents=()):
    assert call("PUT", f"/languages/{tag}", {"name": tag, "letters": letters, "equivalents": equivalents})[0] == 204


with running():
    assert call("PUT", "/families/alder/fonts/regular", {"characters": ["U+4E00-9FFF", "U+AC00-D7A3"]})[0] == 204
    record("ko", HANGUL, [[letter, unicodedata.normalize("NFD", letter)] for letter in HANGUL])
    record("ko-kp", HANGUL)
    request = {"styles": ["regular"], "languages": ["ko", "ko-kp", "zh"]}
    for count in [8_105, 18_828]:
        record("zh", HAN[:count])
        answer = ask(f"{len(HANGUL) + count} letters", "POST", "/recommendations", request)
        assert answer["fallback"] == ["alder"] and answer["is_covered"]

    record("zh", HAN[:18_829])
    status, answer = call("POST", "/recommendations", request)
    assert (status, answer["code"]) == (422, "too_many_letters")

    # A hundred languages fill their quota, and each gives every letter seven equivalents of its own.
    for path in ["/languages/ko", "/languages/ko-kp", "/languages/zh", "/families/alder/fonts/regular"]:
        assert call("DELETE", path)[0] == 204
    draw, tags = random.Random(1), [f"l{n}" for n in range(100)]
    for tag in tags:
        letters = draw.sample(HAN[:2_896], 2_896)
        record(tag, letters, [letters[at:at + 8] for at in range(0, len(letters), 8)])

    # One font in ten has a stretch of those letters, and it would take over twelve to have them all.
    first = lambda n: 0x4E00 + n * 2_800 // FONTS
    ranges = lambda n: [f"U+{first(n):X}-{first(n) + 96:X}"] if n % 10 == 0 else ["U+0020-007E"]
    with ThreadPoolExecutor(4) as clients:
        assert set(clients.map(lambda n: call("PUT", f"/families/f{n}/fonts/regular", {"characters": ranges(n)})[0], range(FONTS))) == {204}

    answer = ask("a hundred lists of equivalents", "POST", "/recommendations?max_families=12", {**request, "languages": tags, "samples": [{"text": "a"}]})
    assert len(answer["fallback"]) == 12 and not answer["is_covered"]
