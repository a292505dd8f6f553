#!/usr/bin/env python3
"""Compares the built server with a plain reading of the brief, for up to twelve languages in two styles.

A letter is a tuple of its spellings, with the written one first. A font is a set of characters and
(base, mark) pairs, and a family maps each of its styles to a font.
"""
import functools, itertools, random, re, unicodedata
from service import call, delete_font, put_font, put_language, running

STYLES = ["regular", "bold"]
ALPHABETS = {
    "cs": "a á č ě ř ch", "de": "a ä ö ü ß", "el": "α ά β", "es": "a á ñ é", "fr": "a é è ç", "ln": "a ɛ ɛ\u0301 ɛ\u0302 é",
    "pl": "a ą ł ż", "pt": "a ã ç é", "ru": "ж й ё", "sv": "a å ä ö", "tr": "a ı ş ğ", "uk": "ж й ї", "vi": "a ệ ơ",
    "yo": "a ẹ ẹ\u0301 ẹ\u0300", "hi": "क म \u093f \u0902", "mr": "क ळ \u093f", "yi": "א \u05b7 \u0301 a",
    "ja": "葛 葛\U000e0100 ®\ufe0f", "fa": "م ی ه\u200c",
}
BREAKS = ["\n", "\v", "\f", "\r", "\r\n", "\x85", "\u2028", "\u2029"]
SELECTORS = {chr(c) for c in [0x180B, 0x180C, 0x180D, 0x180F, *range(0xFE00, 0xFE10), *range(0xE0100, 0xE01F0)]}
INVISIBLE = [chr(c) for c in [0xAD, 0x61C, 0x200B, 0x200C, 0x200E, 0x200F, *range(0x202A, 0x202F), 0x2060, *range(0x2066, 0x206A), 0xFEFF]]
reached = set()  # The kinds of answer that have been compared.


def once_each(items):
    return list(dict.fromkeys(items))


def is_mark(character):
    return unicodedata.category(character).startswith("M")


def visible(text):
    return "".join(c for c in text if c not in INVISIBLE)


def required(tag):
    return [tuple(once_each([written, unicodedata.normalize("NFD", written)])) for written in ALPHABETS[tag].split()]


REQUIRED = {tag: required(tag) for tag in ALPHABETS}


@functools.cache
def pairs(spelling):
    base = lambda at: next((c for c in reversed(spelling[:at]) if not is_mark(c)), None)
    return [(base(at), c) for at, c in enumerate(spelling) if is_mark(c) and base(at) and c not in SELECTORS]


def label(character):
    return f"U+{ord(character):04X}"


def labels(characters):
    return [label(c) for c in characters]


def random_font(draw, tags):
    """It has most of what these languages need."""
    chosen = [draw.choice(letter) for tag in tags for letter in REQUIRED[tag]] + [" "]
    characters = {c for spelling in chosen for c in spelling if draw.random() < 0.98}
    attached = {pair for spelling in chosen for pair in pairs(spelling) if draw.random() < 0.9}
    return characters | {pair for pair in attached if set(pair) <= characters}


def random_sample(draw, tags):
    """Returns what's sent, and the letters of each of its lines."""
    language = draw.choice(tags + [None, draw.choice(list(ALPHABETS))])
    spellings = [s for tag in tags for letter in REQUIRED[tag] for s in letter]
    pieces = spellings * 4 + [" ", "\t"] * 3 + ["\u0301", "\u0323", "\ufe0f", "\U0001f600"]
    lines = [draw.choice(spellings) if n == 0 else "" for n in range(draw.randint(1, 3))]
    lines = [line + "".join(draw.choices(pieces, k=draw.randint(0, 5))) for line in lines]

    text = draw.choice(["", "\ufeff"])
    for at, line in enumerate(lines):
        text += line
        if at < len(lines) - 1 or not line or draw.random() < 0.3:
            text += draw.choice(BREAKS[1:] if text.endswith("\r") else BREAKS)
    text = with_invisible(draw, text)
    return {"text": text, "language": language}, [split(visible(line), language) for line in lines_of(text)]


def with_invisible(draw, text):
    """They may come anywhere, even inside a letter or a CR LF."""
    share = draw.choice([0, 0.2, 0.5])
    some = lambda: "".join(draw.choices(INVISIBLE + ["\u200c"] * 8, k=draw.choice([1, 1, 2]))) if draw.random() < share else ""
    return "".join(some() + c for c in text) + some()


def lines_of(text):
    lines = re.split("|".join(["\r\n"] + BREAKS), text.removeprefix("\ufeff").replace("\t", " "))
    return lines if lines[-1] else lines[:-1]


def split(line, tag):
    known = {s: (s,) + tuple(other for other in letter if other != s) for letter in REQUIRED.get(tag, []) for s in letter}
    letters = []
    while line:
        ends = [end for end in range(1, len(line) + 1) if end == len(line) or not is_mark(line[end])]
        end = max((end for end in ends if line[:end] in known), default=ends[0])
        letters.append(known.get(line[:end], (line[:end],)))
        line = line[end:]
    return letters


def as_recorded(font):
    """Returns the font's characters and its attachments, as put_font takes them."""
    attached = sorted(pair for pair in font if isinstance(pair, tuple))
    return sorted(label(c) for c in font if isinstance(c, str)), [([label(b)], [label(m)]) for b, m in attached]


def faces(family):
    return [family.get(style, set()) for style in STYLES]


def can_spell(font, spelling):
    return font >= {*spelling, *pairs(spelling)}


def font_draws(font, letter):
    return any(can_spell(font, spelling) for spelling in letter)


def supports(family, letters):
    return all(font_draws(font, letter) for font in faces(family) for letter in letters)


def gaps(family, letters):
    def lacking(parts):
        absent = {part for font in faces(family) for letter in letters if not font_draws(font, letter) for part in parts(letter[0]) if part not in font}
        return [part for part in once_each(part for letter in letters for part in parts(letter[0])) if part in absent]

    return {"characters": labels(lacking(list)), "attachments": [{"base": label(b), "mark": label(m)} for b, m in lacking(pairs)]}


def verdict(family, letters):
    failing = [style for style, font in zip(STYLES, faces(family)) if not all(font_draws(font, letter) for letter in letters)]
    return {"is_supported": not failing, "failing_styles": failing, "missing": gaps(family, letters)}


def same(answer, expected):
    assert answer == expected, f"\n  server: {answer}\n  model:  {expected}"


def compare_check(name, family, request, samples, letters):
    report = call("POST", f"/families/{name}/check", request)[1]
    same(report, {
        "family": name,
        "is_covered": supports(family, letters),
        "missing_styles": [style for style in STYLES if style not in family],
        "missing": gaps(family, letters),
        "languages": [{"tag": tag, **verdict(family, REQUIRED[tag])} for tag in request["languages"]],
        "samples": [verdict(family, sum(lines, [])) for lines in samples],
    })

    reached.update(("sample's failing styles", len(sample["failing_styles"])) for sample in report["samples"])
    reached.add(("missing attachments", min(len(report["missing"]["attachments"]), 2)))
    reached.add(("missing styles", len(report["missing_styles"])))


def language_needs(tag, keep_whole):
    """Each letter, with what a family has to support to draw it. For a lone mark, or with keep_whole, that's its whole language."""
    return [(letter, tuple(REQUIRED[tag]) if keep_whole or is_mark(letter[0][0]) else (letter,)) for letter in REQUIRED[tag]]


def sample_needs(letters):
    return [(letter, (letter,)) for letter in letters]


def compare_recommendation(catalog, request, samples, letters, most):
    tags, leads = request["languages"], request.get("lead", [])
    catalog = {name: family for name, family in catalog.items() if name not in request.get("exclude", [])}
    needs_of = lambda tag: language_needs(tag, request.get("keep_whole"))
    needs = sum(map(needs_of, tags), []) + sample_needs(sum(sum(samples, []), []))
    drawn = {name: {need for need in needs if supports(family, need[1])} for name, family in catalog.items()}
    together = lambda names: set().union(*(drawn[name] for name in names))
    letter_count = lambda names: len({letter[0] for letter, _ in together(names)})
    others = sorted(set(catalog) - set(leads))
    lists = (leads + list(names) for size in range(len(others) + 1) for names in itertools.combinations(others, size))
    fewest = next(len(names) for names in lists if together(names) == together(drawn))

    # Several lists may be as short, so the model checks the server's and goes on with that one.
    answer = call("POST", f"/recommendations?max_families={most}", request)[1]
    chosen = answer["fallback"]
    assert len(set(chosen)) == min(fewest, most)
    if fewest <= most:
        assert together(chosen) == together(drawn)
        given_a_family = lambda names: {tag for tag in tags for name in names if supports(catalog[name], REQUIRED[tag])}
        as_short = [leads + list(names) for names in itertools.combinations(others, fewest - len(leads))]
        unsplit = [given_a_family(names) == given_a_family(catalog) for names in as_short if together(names) == together(drawn)]
        assert (given_a_family(chosen) == given_a_family(catalog)) == any(unsplit)
        reached.add(("some shortest lists are unsplit, and all", any(unsplit), all(unsplit)))
    elif len(leads) < most:
        worth = lambda names: (sum(set(needs_of(tag)) <= together(names) for tag in tags), letter_count(names))
        one_more = max((leads + [name] for name in others if drawn[name] - together(leads)), key=worth)
        assert chosen == one_more if len(one_more) == most else worth(chosen) >= worth(one_more)
        assert worth(chosen)[0] == max(worth(leads + list(names))[0] for names in itertools.combinations(others, most - len(leads)))

    drawer = lambda need: next((name for name in chosen if need in drawn[name]), None)
    is_covered = lambda some: set(some) <= together(chosen)
    left = [need[0][0] for need in needs if not drawer(need)]
    is_in_list = lambda c: any(all(c in font for font in faces(catalog[name])) for name in chosen)
    absent = {c for c in "".join(left) if not is_in_list(c)}
    supporters = lambda tag: [name for name in chosen if supports(catalog[name], REQUIRED[tag])]

    def nearest(tag):
        count = lambda name: sum(supports(catalog[name], [letter]) for letter in REQUIRED[tag])
        name = max(chosen + sorted(catalog), key=count)
        reached.add(("nearest is listed", name in chosen if count(name) else None))
        return {"family": name, "missing": gaps(catalog[name], REQUIRED[tag])} if count(name) else None

    def language(tag):
        family = next(iter(supporters(tag)), None)
        return {
            "tag": tag,
            "is_covered": is_covered(needs_of(tag)),
            "family": family,
            "drawn_by": [family] if family else [name for name in chosen if name in map(drawer, needs_of(tag))],
            "supported_by": supporters(tag),
            "nearest": None if family else nearest(tag),
        }

    def place(line, text, tried):
        """Returns each letter with its family. `text` is the line as it was pasted."""
        first_with = lambda some: next((name for name in tried if supports(catalog[name], some)), None)
        is_in_words = lambda letter: unicodedata.category(letter[0][0])[0] in "LM"
        after_each_character = re.split(f"[^{''.join(INVISIBLE)}]", text)
        gaps_before = [after_each_character[sum(len(letter[0]) for letter in line[:at])] for at in range(len(line))]

        def around(at, may_cross):
            joins = lambda n: 0 < n < len(line) and is_in_words(line[n - 1]) and is_in_words(line[n]) and set(gaps_before[n]) <= set(may_cross)
            start = max(n for n in range(at + 1) if not joins(n))
            return line[start:min(n for n in range(at + 1, len(line) + 1) if not joins(n))]

        placed = []
        for at, letter in enumerate(line):
            together, word, part, alone = map(first_with, [around(at, INVISIBLE), around(at, "\u200c"), around(at, ""), [letter]])
            placed.append((letter, together or word or part or alone))
            reached.add(("words go together to a later family", bool(together) and together != word))
            reached.add(("a word takes a letter to a later family, though no family has its neighbors too", not together and bool(word) and word != alone))
            reached.add(("a word takes a letter to a later family", bool(word) and word != alone))
            reached.add(("so does a part of one", not word and bool(part) and part != alone))
        return placed

    def runs(text, placed, tried):
        waiting = [name for letter, name in placed for _ in letter[0]]
        name, names = next(iter(waiting + tried), None), []
        for character in text:
            name = name if character in INVISIBLE else waiting.pop(0)
            names.append(name)
        reached.add(("a line has only invisible characters", bool(text) and not placed))
        return [{"family": name, "text": "".join(c for c, _ in run)} for name, run in itertools.groupby(zip(text, names), lambda one: one[1])]

    def respellings(placed):
        return [
            {"family": name, "style": style, "written": labels(letter[0]), "drawn_as": labels(next(s for s in letter if can_spell(font, s)))}
            for letter, name in once_each(placed) if name
            for style, font in zip(STYLES, faces(catalog[name])) if not can_spell(font, letter[0])
        ]

    def setting(lines, texts, tag):
        tried = (supporters(tag)[:1] if tag else []) + chosen
        reached.add(("a later family is tried first, for a requested language", tag in tags if tried[:1] != chosen[:1] else None))
        placed = [place(line, text, tried) for line, text in zip(lines, texts)]
        return {"is_covered": is_covered(sample_needs(sum(lines, []))), "lines": [runs(text, line, tried) for text, line in zip(texts, placed)], "respellings": respellings(sum(placed, []))}

    same(answer, {
        "covering_families": [name for name in sorted(catalog) if supports(catalog[name], letters)],
        "fallback": leads + sorted(set(chosen) - set(leads), key=lambda name: (-sum(supports(catalog[name], REQUIRED[tag]) for tag in tags), -letter_count([name]), name)),
        "is_covered": not left,
        "search": "shortest" if fewest <= most else "over_limit",
        "missing": {
            "letters": [labels(written) for written in once_each(left)],
            "characters": labels(c for c in once_each("".join(letter[0] for letter in letters)) if c in absent),
        },
        "languages": [language(tag) for tag in tags],
        "samples": [setting(lines, lines_of(given["text"]), given["language"]) for lines, given in zip(samples, request["samples"])],
    })

    # Of several lists that are as good, the same one is chosen without the invisible characters.
    bare = {**request, "samples": [{**given, "text": visible(given["text"])} for given in request["samples"]]}
    if bare != request:
        same({**call("POST", f"/recommendations?max_families={most}", bare)[1], "samples": None}, {**answer, "samples": None})

    # Nor does the last sample cost a language.
    if tags and samples:
        fewer = call("POST", f"/recommendations?max_families={most}", {**request, "samples": request["samples"][:-1]})[1]
        assert sum(is_covered(needs_of(tag)) for tag in tags) >= sum(told["is_covered"] for told in fewer["languages"])

    reached.add((answer["search"], answer["is_covered"], len(chosen) > 1))
    reached.add((answer["search"], "room after the leads", min(most - len(leads), 2) if leads else None))
    reached.add(("a lone mark that the list has is undrawn", any(is_mark(s[0]) and is_in_list(s[0]) for s in left)))
    reached.add((answer["search"], answer["is_covered"], "kept whole" if tags and request.get("keep_whole") else None))
    for sample in answer["samples"]:
        reached.add(("respellings", bool(sample["respellings"])))
        reached.update(("runs in a line", min(len(line), 3)) for line in sample["lines"])


def with_drawn(font, characters):
    """The designer draws those that the font lacks, each with its attachments."""
    new = set(characters) - font
    return font | new | {pair for pair in NEEDED_PAIRS if set(pair) & new and set(pair) <= font | new}


NEEDED_PAIRS = {pair for letters in REQUIRED.values() for letter in letters for s in letter for pair in pairs(s)}


def compare_suggestions(name, family):
    supported = lambda some: {tag for tag in ALPHABETS if supports(some, REQUIRED[tag])}
    redrawn = lambda characters: {style: with_drawn(font, characters) for style, font in zip(STYLES, faces(family))}
    gained = lambda characters: sorted(supported(redrawn(characters)) - supported(family))
    text = lambda tags: "".join(s for tag in tags for letter in REQUIRED[tag] for s in letter)

    advice = call("GET", f"/families/{name}/suggestions?style=regular&style=bold&limit=100")[1]
    offered = [([chr(int(c[2:], 16)) for c in s["characters"]], s["completes"]) for s in advice["suggestions"]]
    for characters, completes in offered:
        assert completes and completes == gained(characters) and len(characters) <= 10
        assert all(gained(set(characters) - {c}) != completes for c in characters)
        assert characters == sorted(set(characters), key=text(completes).index)
    assert len({frozenset(characters) for characters, _ in offered}) == len(offered)
    assert offered == sorted(offered, key=lambda s: (-len(s[1]), len(s[0])))
    assert {s[0][0] for s in offered if len(s[0]) == 1} == {c for c in set(text(ALPHABETS)) if gained(c)}

    pool = [c for c in sorted(set(text(ALPHABETS))) if not all(c in font for font in faces(family))]
    count, size = max((len(gained(rival)), -n) for n in range(3) for rival in itertools.combinations(pool, n))
    two = call("GET", f"/families/{name}/suggestions?style=regular&style=bold&max_characters=2&limit=1")[1]
    same([(len(s["completes"]), len(s["characters"])) for s in two["suggestions"]], [(count, -size)] if count else [])
    assert advice["search"] == two["search"] == "best"

    unsupported = [{"tag": tag, "missing": gaps(family, REQUIRED[tag])} for tag in sorted(set(ALPHABETS) - supported(family))]
    same(advice["supported"], sorted(supported(family)))
    same(advice["unsupported"], sorted(unsupported, key=lambda language: len(language["missing"]["characters"])))


def random_wishes(draw, catalog, most):
    """Returns the fields that only a recommendation has."""
    exclude = draw.sample(list(catalog), draw.choice([0, 1, 3]))
    may_lead = [name for name, family in catalog.items() if name not in exclude and len(family) == len(STYLES)]
    leads = draw.sample(may_lead, draw.randint(0, min(most, 2, len(may_lead))))
    return {"exclude": exclude, "lead": leads, "keep_whole": draw.random() < 0.5}


def record_catalog(draw):
    """Now and then a family lacks a style."""
    catalog = {}
    for name in "abcdefgh":
        meant_for = draw.sample(list(ALPHABETS), draw.randint(2, 10))
        catalog[name] = {style: random_font(draw, meant_for) for style in STYLES}
        for style, font in catalog[name].items():
            put_font(name, style, *as_recorded(font))
        if draw.random() < 0.1:
            style = draw.choice(STYLES)
            del catalog[name][style]
            delete_font(name, style)
    return catalog


with running():
    for tag, letters in REQUIRED.items():
        put_language(tag, [letter[0] for letter in letters], [letter for letter in letters if len(letter) > 1])

    for seed in range(60):
        draw = random.Random(seed)
        catalog = record_catalog(draw)
        compare_suggestions("a", catalog["a"])
        wish = random.Random(f"wishes {seed}")
        for sample_count in range(4):
            tags = draw.sample(list(ALPHABETS), draw.choice([1, 3, 12]))
            given = [random_sample(draw, tags) for _ in range(sample_count)]
            if given and draw.random() < 0.2:
                tags = []

            request = {"styles": STYLES, "languages": tags, "samples": [sent for sent, _ in given]}
            samples = [lines for _, lines in given]
            letters = sum([REQUIRED[tag] for tag in tags] + sum(samples, []), [])
            name = draw.choice(list(catalog))
            compare_check(name, catalog[name], request, samples, letters)
            for most in [1, 2, 4]:
                compare_recommendation(catalog, request, samples, letters, most)
                compare_recommendation(catalog, {**request, **random_wishes(wish, catalog, most)}, samples, letters, most)

    # The catalogs have to reach each kind of answer, or agreeing would show little.
    kinds = {("shortest", True, False), ("shortest", True, True), ("shortest", False, True), ("over_limit", False, True)}
    kinds |= {("sample's failing styles", n) for n in range(3)} | {("missing attachments", n) for n in range(3)}
    kinds |= {("runs in a line", n) for n in range(4)} | {("respellings", True), ("missing styles", 1)}
    kinds |= {("a lone mark that the list has is undrawn", True)}
    kinds |= {(search, "room after the leads", n) for search in ["shortest", "over_limit"] for n in range(3)}
    kinds |= {("shortest", True, "kept whole"), ("shortest", False, "kept whole"), ("over_limit", False, "kept whole")}
    kinds |= {("nearest is listed", is_listed) for is_listed in [True, False, None]}
    kinds |= {("a word takes a letter to a later family", True), ("so does a part of one", True)}
    kinds |= {("a word takes a letter to a later family, though no family has its neighbors too", True)}
    kinds |= {("words go together to a later family", True), ("a line has only invisible characters", True)}
    kinds |= {("a later family is tried first, for a requested language", is_requested) for is_requested in [True, False]}
    kinds |= {("some shortest lists are unsplit, and all", *kind) for kind in [(False, False), (True, False), (True, True)]}
    assert reached >= kinds, kinds - reached
