#!/usr/bin/env python3
"""Fills the catalog to its quotas, from several clients at once, and asks the largest questions."""
import os, random
from service import ask, call, in_parallel, put_font, put_language, running

FONTS = int(os.environ.get("FONTS", 1000))  # The quota of bytes is shared among this many.
STYLES = ["regular", "bold"]
HAN = [chr(0x20000 + n) for n in range(30_000)]


def scattered_characters(family):
    """ASCII and about half of HAN, with no pattern for the search to make use of."""
    ranges = ((64 << 20) // FONTS - 60) // len('"U+20000-20001",')
    ends = sorted(random.Random(family).sample(range(len(HAN)), 2 * ranges))
    pairs = zip(ends[::2], ends[1::2])
    return ["U+0020-007E"] + [f"U+{0x20000 + a:X}-{0x20000 + b - 1:X}" for a, b in pairs]


def fill_fonts():
    in_parallel(lambda n: put_font(f"f{n // 2}", STYLES[n % 2], scattered_characters(n // 2)), range(FONTS))
    largest = {"characters": [f"U+{0x10000 + 2 * n:X}" for n in range(100_000)]}
    for n in range(64):
        status, answer = call("PUT", f"/families/large{n}/fonts/regular", largest)
        if status != 204:
            break
    assert status == 409 and answer["code"] == "catalog_full", (status, answer)
    assert call("GET", f"/families/large{n}/fonts/regular")[0] == 404


def fill_languages():
    draw = random.Random(1)
    small = [draw.sample(HAN, 30) for _ in range(1974)]
    in_parallel(lambda n: put_language(f"large{n}", HAN[n * 400:][:20_000], name="Large"), range(26))
    in_parallel(lambda n: put_language(f"small{n}", small[n], name="Small"), range(len(small)))
    assert call("PUT", "/languages/extra", {"name": "Extra", "letters": ["a"]})[0] == 409


def ask_the_largest():
    tags = [f"large{n}" for n in range(26)] + [f"small{n}" for n in range(74)]
    many_styles = STYLES + [f"style{n}" for n in range(18)]
    request = {"styles": STYLES, "languages": tags, "samples": [{"text": "".join(HAN[:15_000]), "language": "large0"}]}

    report = ask("check", "POST", "/families/f0/check", {**request, "styles": many_styles})
    assert report["missing"]["characters"] == [f"U+{ord(letter):X}" for letter in HAN]

    answer = ask("recommendation", "POST", "/recommendations?max_families=12", request)
    assert answer["search"] == "cut_short" and 1 <= len(answer["fallback"]) <= 12
    assert "".join(run["text"] for run in answer["samples"][0]["lines"][0]) == request["samples"][0]["text"]

    # Each of these languages gets a nearest family, and each sample names a different one.
    leads, excluded = [f"f{n}" for n in range(10)], [f"f{n}" for n in range(10, 110)]
    samples = [{"text": "".join(HAN[n * 120:][:120]), "language": tag} for n, tag in enumerate(tags)]
    wishes = {**request, "samples": samples, "lead": leads, "exclude": excluded, "keep_whole": True}
    answer = ask("every wish", "POST", "/recommendations?max_families=12", wishes)
    assert answer["fallback"][:10] == leads and not answer["is_covered"]
    assert all(language["nearest"]["family"] not in excluded for language in answer["languages"] if not language["family"])

    too_many = {**request, "samples": [{"text": "a"}]}
    assert call("POST", "/recommendations", too_many)[1]["code"] == "too_many_letters"

    twelve = {"styles": STYLES, "languages": tags[-12:]}
    answers = in_parallel(lambda _: ask("twelve languages", "POST", "/recommendations", twelve), range(3))
    assert all(other == answers[0] for other in answers)

    stacked = {"styles": many_styles, "samples": [{"text": "e" + "\u0301" * 32_000}]}
    assert ask("a stack of marks", "POST", "/families/f0/check", stacked)["missing"]["characters"] == ["U+0065", "U+0301"]

    breaks = {"styles": STYLES, "samples": [{"text": "a" + "\x85" * 32_000}]}
    assert len(ask("line breaks", "POST", "/recommendations", breaks)["samples"][0]["lines"]) == 32_000

    # No family has U+00E9, so the longest of these is tried as each kind of stretch in turn.
    for what, text in [
        ("soft hyphens between words", "a\xad" * 21_000 + "\xe9"),
        ("one word that no family draws", "a" * 64_000 + "\xe9"),
        ("invisible characters after a letter", "a" + "\xad" * 32_000 + "b"),
        ("lines of invisible characters", "a" + "\x85\xad" * 16_000),
    ]:
        pasted = {"styles": STYLES, "samples": [{"text": text}]}
        assert ask(what, "POST", "/families/f0/check", pasted)["is_covered"] == ("\xe9" not in text)
        lines = ask(what, "POST", "/recommendations?max_families=12", {**pasted, "lead": [f"f{n}" for n in range(12)]})["samples"][0]["lines"]
        assert ["".join(run["text"] for run in line) for line in lines] == text.split("\x85")

    styles = "".join(f"&style={style}" for style in many_styles)
    advice = ask("suggestions", "GET", f"/families/f0/suggestions?max_characters=100&limit=100{styles}")
    assert len(advice["unsupported"]) == 2000 and len(advice["suggestions"]) == 100 and advice["search"] == "cut_short"


with running():
    fill_fonts()
    fill_languages()
    ask_the_largest()
