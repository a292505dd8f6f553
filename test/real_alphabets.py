#!/usr/bin/env python3
"""With a few hundred alphabets, a Latin-1 family's first suggestion is the best, and is known to be."""
import string, unicodedata
from service import ask, call, put_font, put_language, running

# The small letters and marks that these languages need beyond Latin-1.
REAL = dict(entry.split(":") for entry in """
    af:ŉ ak:ĩũɔɛ\u0303\u0306\u0329ẽỹ ast:ḥḷ az-az:ğışə ber-dz:čǧɛɣḍḥṣṭẓ bin:\u0300\u0301ẹọ bm:ŋɔɛɲ bs:ćčđšž ca:ŀ
    co:œ crh:ğış cs:čďěňřšťůž csb:ąłńż cy:ŵŷẁẃẅỳ eo:ĉĝĥĵŝŭ et:šž fat:ĩũɔɛ\u0303\u0306\u0329ẽỹ ff:ŋƴɓɗɲ fi:šž fr:œ
    ga:ċġḃḋḟṁṗṡṫ gn:ĩũẽỹ ha:ƙƴɓɗ haw:āēīōūʻ hr:ćčđšž hsb:ćčěłńřšźž hu:őű hz:\u032fḓṋ ig:ịọụ kab:čǧɛɣḍḥṣṭẓ ki:ĩũ
    kl:ĩĸũ kr:ǝɍ ku-tr:ş kw:āēīōūȳ la:āēīĭōŏūŭ lg:ŋ ln:ěɔɛ\u0301\u0302\u030c lt:ąčėęįšūųž lv:āčēģīķļņōŗšūž
    mh:āļņōū mi:āēīōūḵ mt:ċġħż na:ũ nso:š nv:ąęįłǫʼ\u0301 ny:ŵ pl:ąćęłńśźż qu:ˈ quz:ˈ ro:ășț sco:ȝʒ se:čđŋšŧž
    shs:\u0313 sk:čďĺľňŕšťž sl:ćčđšž sm:ʻ smn:čđŋšž sms:čđŋšžǥǧǩǯʒ tk:ňşž tn:š to:ʻ tr:ğış
    tw:ĩũɔɛ\u0303\u0306\u0329ẽỹ ty:āēīōūʼ ve:ḓḽṅṋṱ vot:šž wen:ćčěłńŕřśšźž wo:ŋ
""".split())


def with_capitals(letters):
    return list(dict.fromkeys(c for letter in letters for c in [letter, letter.upper()] if len(c) == 1))


def best_of_all(lacking, most):
    """Tries every union of what the languages lack. Returns the most that one completes, and its least size."""
    unions = {frozenset()}
    for own in lacking:
        unions |= {union | own for union in unions if len(union | own) <= most}
    count, size = max((sum(own <= union for own in lacking), -len(union)) for union in unions)
    return count, -size


def put_alphabets(alphabets, has_equivalents):
    for tag, letters in alphabets.items():
        spellings = [[letter, unicodedata.normalize("NFD", letter)] for letter in letters if has_equivalents]
        put_language(tag, letters, [pair for pair in spellings if pair[0] != pair[1]])


def first_suggestion(what, most):
    path = f"/families/birch/suggestions?style=regular&style=bold&max_characters={most}"
    advice = ask(f"{what}, {most} characters", "GET", path)
    assert advice["search"] == "best" and advice == call("GET", path)[1]
    first = advice["suggestions"][0]
    return len(first["completes"]), len(first["characters"])


with running():
    for style in ["regular", "bold"]:
        put_font("birch", style, ["U+0020-00FF"])

    for what, cased, sizes in [("small letters", list, [4, 6]), ("both cases", with_capitals, [8, 10])]:
        # Each is recorded for three regions, so that there are a few hundred.
        alphabets = {f"{tag}-{n}": cased(string.ascii_lowercase + own) for tag, own in REAL.items() for n in range(3)}
        put_alphabets(alphabets, has_equivalents=False)
        lacking = [frozenset(c for c in cased(own) if ord(c) > 0xFF) for own in REAL.values()]
        for most in sizes:
            count, size = best_of_all(lacking, most)
            assert first_suggestion(what, most) == (3 * count, size)

        plain = first_suggestion(what, 10)
        put_alphabets(alphabets, has_equivalents=True)
        assert first_suggestion(f"{what} with equivalents", 10)[0] > plain[0]
