#!/usr/bin/env python3
"""A letter counts once toward a recommendation's limit, however many ways its languages spell it."""
import unicodedata
from service import ask, call, running

HANGUL = [chr(code) for code in range(0xAC00, 0xD7A4)]
HAN = [chr(code) for code in range(0x4E00, 0xA000)]


def record(tag, letters, equivalents=()):
    assert call("PUT", f"/languages/{tag}", {"name": tag, "letters": letters, "equivalents": equivalents})[0] == 204


with running():
    assert call("PUT", "/families/alder/fonts/regular", {"characters": ["U+4E00-9FFF", "U+AC00-D7A3"]})[0] == 204
    record("ko", HANGUL, [[letter, unicodedata.normalize("NFD", letter)] for letter in HANGUL])
    record("ko-kp", HANGUL)
    request = {"styles": ["regular"], "languages": ["ko", "ko-kp", "zh"]}
    for count in [8_105, 18_828]:
        record("zh", HAN[:count])
        answer = ask(f"{len(HANGUL) + count} letters", "POST", "/recommendations", request)
        assert answer["fallback"] == ["alder"] and answer["is_covered"]

    record("zh", HAN[:18_829])
    status, answer = call("POST", "/recommendations", request)
    assert (status, answer["code"]) == (422, "too_many_letters")
