#!/usr/bin/env python3
"""Compares the built server with a plain reading of the brief, for twelve languages in two styles."""
import itertools, random, unicodedata
from service import call, running

STYLES = ["regular", "bold"]
ALPHABETS = {
    "cs": "aáčěř", "de": "aäöüß", "el": "αάβ", "es": "aáñé", "fr": "aéèç", "pl": "aąłż",
    "pt": "aãçé", "ru": "жйё", "sv": "aåäö", "tr": "aışğ", "uk": "жйї", "vi": "aệơ",
}


def spellings(letter):
    return list(dict.fromkeys([letter, unicodedata.normalize("NFD", letter)]))


def label(character):
    return f"U+{ord(character):04X}"


def random_font(draw, tags):
    """A set of characters and (base, mark) pairs, which has most of what these languages need."""
    chosen = [draw.choice(spellings(letter)) for tag in tags for letter in ALPHABETS[tag]]
    characters = {c for spelling in chosen for c in spelling if draw.random() < 0.98}
    pairs = {(s[0], mark) for s in chosen for mark in s[1:] if draw.random() < 0.9}
    return characters | {pair for pair in pairs if set(pair) <= characters}


def upload(family, style, font):
    body = {
        "characters": [label(c) for c in font if isinstance(c, str)],
        "attachments": [{"bases": [label(p[0])], "marks": [label(p[1])]} for p in font if isinstance(p, tuple)],
    }
    assert call("PUT", f"/families/{family}/fonts/{style}", body)[0] == 204


def font_draws(font, letter):
    return any(set(s) <= font and all((s[0], mark) in font for mark in s[1:]) for s in spellings(letter))


def draws(fonts, letter):
    return all(font_draws(font, letter) for font in fonts)


def compare_check(name, fonts, tags, letters):
    report = call("POST", f"/families/{name}/check", {"styles": STYLES, "languages": tags})[1]
    supported = [all(draws(fonts, letter) for letter in ALPHABETS[tag]) for tag in tags]
    assert [language["is_supported"] for language in report["languages"]] == supported
    assert report["missing"]["characters"] == [label(c) for c in letters if not draws(fonts, c)]


def compare_recommendation(catalog, tags, letters):
    drawn = {name: {c for c in letters if draws(fonts, c)} for name, fonts in catalog.items()}
    together = lambda names: set().union(*(drawn[name] for name in names))
    lists = (names for size in range(len(drawn) + 1) for names in itertools.combinations(drawn, size))
    fewest = next(len(names) for names in lists if together(names) == together(drawn))

    answer = call("POST", "/recommendations", {"styles": STYLES, "languages": tags})[1]
    assert answer["covering_families"] == [name for name in drawn if drawn[name] == set(letters)]
    assert answer["search"] == ("shortest" if fewest <= 4 else "over_limit")
    assert len(answer["fallback"]) == min(fewest, 4)
    left = [c for c in letters if c not in together(answer["fallback"])]
    assert answer["missing"]["letters"] == [[label(c)] for c in left] and answer["is_covered"] == (not left)
    if fewest <= 4:
        assert together(answer["fallback"]) == together(drawn)
    return answer["search"], answer["is_covered"], len(answer["fallback"]) > 1


def with_drawn(font, characters):
    """The designer draws those that the font lacks, each with its attachments."""
    new = set(characters) - font
    needed = {(s[0], mark) for letter in "".join(ALPHABETS.values()) for s in spellings(letter) for mark in s[1:]}
    return font | new | {pair for pair in needed if set(pair) & new and set(pair) <= font | new}


def compare_suggestions(name, fonts):
    supported = lambda faces: {tag for tag in ALPHABETS if all(draws(faces, letter) for letter in ALPHABETS[tag])}
    gained = lambda characters: sorted(supported([with_drawn(font, characters) for font in fonts]) - supported(fonts))
    text = lambda tags: "".join(s for tag in tags for letter in ALPHABETS[tag] for s in spellings(letter))

    advice = call("GET", f"/families/{name}/suggestions?style=regular&style=bold&limit=100")[1]
    offered = [([chr(int(c[2:], 16)) for c in s["characters"]], s["completes"]) for s in advice["suggestions"]]
    for characters, completes in offered:
        assert completes and completes == gained(characters)
        assert all(gained(set(characters) - {c}) != completes for c in characters)
        assert characters == sorted(set(characters), key=text(completes).index)
    assert len({frozenset(characters) for characters, _ in offered}) == len(offered)
    assert offered == sorted(offered, key=lambda s: (-len(s[1]), len(s[0])))
    assert {s[0][0] for s in offered if len(s[0]) == 1} == {c for c in set(text(ALPHABETS)) if gained(c)}


with running():
    for tag, letters in ALPHABETS.items():
        equivalents = [spellings(letter) for letter in letters if len(spellings(letter)) > 1]
        body = {"name": tag, "letters": list(letters), "equivalents": equivalents}
        assert call("PUT", f"/languages/{tag}", body)[0] == 204

    outcomes = set()
    for seed in range(60):
        draw = random.Random(seed)
        catalog = {}
        for name in "abcdefgh":
            meant_for = draw.sample(list(ALPHABETS), draw.randint(2, 9))
            catalog[name] = [random_font(draw, meant_for) for _ in STYLES]
            for style, font in zip(STYLES, catalog[name]):
                upload(name, style, font)

        tags = draw.sample(list(ALPHABETS), draw.choice([1, 3, 12]))
        letters = list(dict.fromkeys("".join(ALPHABETS[tag] for tag in tags)))
        compare_check("a", catalog["a"], tags, letters)
        compare_suggestions("a", catalog["a"])
        outcomes.add(compare_recommendation(catalog, tags, letters))

    # The catalogs have to reach each kind of answer, or agreeing would show little.
    kinds = {("shortest", True, False), ("shortest", True, True), ("shortest", False, True), ("over_limit", False, True)}
    assert outcomes >= kinds, outcomes
