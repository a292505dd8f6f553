#!/usr/bin/env python3
"""A letter counts once toward a recommendation's limit, however many ways its languages spell it."""
import os, random, unicodedata
from service import ask, call, delete_font, delete_language, in_parallel, put_font, put_language, running

FONTS = int(os.environ.get("FONTS", 300))
HANGUL = [chr(code) for code in range(0xAC00, 0xD7A4)]
HAN = [chr(code) for code in range(0x4E00, 0xA000)]


with running():
    put_font("alder", "regular", ["U+4E00-9FFF", "U+AC00-D7A3"])
    put_language("ko", HANGUL, [[letter, unicodedata.normalize("NFD", letter)] for letter in HANGUL])
    put_language("ko-kp", HANGUL)
    request = {"styles": ["regular"], "languages": ["ko", "ko-kp", "zh"]}
    for count in [8_105, 18_828]:
        put_language("zh", HAN[:count])
        answer = ask(f"{len(HANGUL) + count} letters", "POST", "/recommendations", request)
        assert answer["fallback"] == ["alder"] and answer["is_covered"]

    put_language("zh", HAN[:18_829])
    status, answer = call("POST", "/recommendations", request)
    assert (status, answer["code"]) == (422, "too_many_letters")

    # A hundred languages fill their quota, and each gives every letter seven equivalents of its own.
    for tag in request["languages"]:
        delete_language(tag)
    delete_font("alder", "regular")
    draw, tags = random.Random(1), [f"l{n}" for n in range(100)]
    for tag in tags:
        letters = draw.sample(HAN[:2_896], 2_896)
        put_language(tag, letters, [letters[at:at + 8] for at in range(0, len(letters), 8)])

    # One font in ten has a stretch of those letters, and it would take over twelve to have them all.
    first = lambda n: 0x4E00 + n * 2_800 // FONTS
    ranges = lambda n: [f"U+{first(n):X}-{first(n) + 96:X}"] if n % 10 == 0 else ["U+0020-007E"]
    in_parallel(lambda n: put_font(f"f{n}", "regular", ranges(n)), range(FONTS))

    answer = ask("a hundred lists of equivalents", "POST", "/recommendations?max_families=12", {**request, "languages": tags, "samples": [{"text": "a"}]})
    assert len(answer["fallback"]) == 12 and not answer["is_covered"]
