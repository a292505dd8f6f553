#!/usr/bin/env python3
"""However much a full catalog's languages overlap, suggestions come within the server's time limit."""
import random, string, unicodedata
from service import ask, put_font, put_language, running

QUERY = "max_characters=100&" + "&".join(f"style=style{n}" for n in range(20))
RARE = [chr(code) for code in range(0xE0, 0x240)]
COMMON = list("àáâãäåçèéêëìíîïñòóôõöùúûüčšžāēīōū")


def decomposed(letter):
    return unicodedata.normalize("NFD", letter)


with running():
    draw = random.Random(1)
    put_font("birch", "style0", ["U+03B1-03C9"])
    for overlap, accented, has_equivalents in [
        ("only in a to z", RARE, False),
        ("so that one's letters often complete another", COMMON[:12], False),
        ("in the marks of their equivalents", COMMON, True),
    ]:
        spellings = {}
        for n in range(2000):
            own = draw.sample(accented, draw.randint(1, 12))
            letters = list(string.ascii_letters) + own
            equivalents = [[letter, decomposed(letter)] for letter in own if has_equivalents]
            spellings[f"l{n}"] = [{letter, decomposed(letter)} if has_equivalents else {letter} for letter in letters]
            put_language(f"l{n}", letters, equivalents)

        offered = ask(f"they overlap {overlap}", "GET", f"/families/birch/suggestions?{QUERY}")["suggestions"]
        assert len(offered) == 20
        for suggestion in offered:
            drawn = {chr(int(label[2:], 16)) for label in suggestion["characters"]}
            is_drawn = lambda letter: any(drawn.issuperset(spelling) for spelling in letter)
            assert suggestion["completes"] == sorted(tag for tag, letters in spellings.items() if all(map(is_drawn, letters)))
