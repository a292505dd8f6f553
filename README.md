# Fonts That Cover a Language

This service tells a type foundry's customers which of its typefaces can set their languages. A customer names some languages and styles, and may add sample text. The service finds the families that cover all of it, or combines a few into a short fallback list, and says exactly which characters are still missing.

The answers come from a catalog that's kept in Postgres. Staff record each font's characters and the marks that it can attach to them, and language specialists record each language's letters and their equivalent spellings. Designers can ask which new characters would complete the most languages.

## Getting a recommendation
You need Stet, Postgres 14 or later, and curl. This starts the server on a development database, at http://127.0.0.1:8080:

    export ADMIN_TOKEN=a-token-for-trying-it-out
    stet run

In a second shell, record two languages and two families. Alder has Latin letters, though its bold can only make é by attaching an accent to e. Birch has Greek.

    export ADMIN_TOKEN=a-token-for-trying-it-out
    api() { curl -s -X "$1" "127.0.0.1:${PORT:-8080}$2" -H "Authorization: Bearer $ADMIN_TOKEN" ${3:+--json} ${3:+"$3"}; echo; }

    api PUT /languages/fr '{"name":"French","letters":["a","é"],"equivalents":[["é","e\u0301"]]}'
    api PUT /languages/el '{"name":"Greek","letters":["α","β"]}'
    api PUT /families/alder/fonts/regular '{"characters":["U+0020-007E","U+00E9"]}'
    api PUT /families/alder/fonts/bold '{"characters":["U+0020-007E","U+0301"],
      "attachments":[{"bases":["U+0061","U+0065"],"marks":["U+0301"]}]}'
    api PUT /families/birch/fonts/regular '{"characters":["U+03B1-03C9"]}'
    api PUT /families/birch/fonts/bold '{"characters":["U+03B1-03C9"]}'

Then ask for both languages in regular and bold, with a line of sample text:

    api POST /recommendations '{"styles":["regular","bold"],"languages":["fr","el"],
      "samples":[{"text":"thé αβ","language":"fr"}]}'

This is the reply, with line breaks added:

```json
{
  "covering_families": [],
  "fallback": ["alder", "birch"],
  "is_covered": true,
  "search": "shortest",
  "missing": {"letters": [], "characters": []},
  "languages": [
    {"tag": "fr", "is_covered": true, "family": "alder", "drawn_by": ["alder"], "supported_by": ["alder"], "nearest": null},
    {"tag": "el", "is_covered": true, "family": "birch", "drawn_by": ["birch"], "supported_by": ["birch"], "nearest": null}
  ],
  "samples": [{
    "is_covered": true,
    "lines": [[{"family": "alder", "text": "thé "}, {"family": "birch", "text": "αβ"}]],
    "respellings": [{"family": "alder", "style": "bold", "written": ["U+00E9"], "drawn_as": ["U+0065", "U+0301"]}]
  }]
}
```

- `covering_families` lists the families that would be enough alone. Here there are none.
- `fallback` is the list to use: Alder, and then Birch. `is_covered` says that it draws the whole request, and `search` says that no shorter list would.
- `missing` would have each letter that the list can't draw, and those of its characters that no listed family has in every style, as code points.
- Each of the `languages` has the `family` to set it in. `supported_by` has all the listed families that could set it alone. If there were none, `drawn_by` would show which families share its letters, and `nearest` would name the catalog's closest family.
- Each of the `samples` comes back as `lines`, which are cut into runs wherever the family changes. Its `respellings` say that Alder's bold has to be given é as e and U+0301.

The same catalog answers the other two questions:

    # Alder supports French, and lacks U+03B1 and U+03B2 for Greek.
    api POST /families/alder/check '{"styles":["regular","bold"],"languages":["fr","el"]}'

    # Drawing those two characters would complete Greek.
    api GET '/families/alder/suggestions?style=regular&style=bold'

To let a customer in, add an account, and use the `id` in the reply to get their token:

    api POST /accounts '{"name":"Ann","role":"customer"}'
    api POST /accounts/2/token

For real use, `stet release` builds the server into out/. It runs on the database that `DATABASE_URL` names, and listens at `HOST` and `PORT`. Give it a secret `ADMIN_TOKEN` of at least 16 bytes.

## Routes
Every route but `GET /healthz` needs a bearer token. The roles are `customer`, `designer`, `specialist` and `staff`, who may use every route. `ADMIN_TOKEN` signs in as staff.

| Route | Who | What it does |
|-|-|-|
| `PUT`, `DELETE /families/:family/fonts/:style` | staff | Records, replaces or removes a font. In each of its `attachments`, any of the `marks` attaches to any of the `bases` |
| `PUT`, `DELETE /languages/:tag` | specialist | Records, replaces or removes a language. In each of its `equivalents`, any spelling may stand for another |
| `GET` of either, `GET /families`, `GET /languages` | any role | Shows what's recorded. A list takes `limit`, and `after` with the last page's `next` |
| `POST /families/:family/check` | any role | Says whether the family covers a request, and what's `missing` in all, for each language and for each sample |
| `POST /recommendations?max_families=4` | any role | Lists the `covering_families`, each enough alone, and a `fallback` list of up to that many (at most 12) |
| `GET /families/:family/suggestions?style=…&max_characters=10&limit=20` | designer | Ranks sets of up to that many characters by the languages that each `completes`, once it's drawn in the styles that lack it |
| `POST /accounts`, `POST /accounts/:id/token` | staff | Adds an account, or gives it a token and ends its last one |

A check, a recommendation or a request for suggestions gets 400 for a query parameter that isn't shown here, with its name as the error's `field`. Other routes ignore one.

The body of a check or a recommendation has `styles`, and `languages` or `samples` or both.

## How the answers are worked out
A font *draws* a letter if, in one of the letter's spellings, it has every character and can attach each mark. A family draws a letter if all of the requested styles do, so that bold always matches regular. It *supports* a language if it draws every letter.

### How good the answer is
A recommendation's `search` is one of these:
- `shortest`: the list draws every letter that any family could, and no shorter list would. If a list that's as short, with the same leads, would also give a `family` to every requested language that some family supports, it's such a list. Words in samples don't count toward that. Looking for one has its own limit of work, past which the list is still `shortest`, but may split a language.
- `over_limit`: that would take more than `max_families`, so the list is a best effort, and may not be the best possible.
- `cut_short`: the search reached its limit of work, so the list is a best effort, and a better one may exist.

A best effort goes first for the most requested languages covered, and then for the most different letters drawn. With room for one family it's exactly the best, with ties going by name. With more room, it covers the most languages that any list could, unless the search for those reaches a limit of work, which the reply doesn't show. Even then it covers at least as many as any one family supports, and as a list chosen by the languages' letters alone would. It doesn't try to give each language a `family`.

Whatever its `search`, a list covers just as many of the requested languages as the same request would get without its samples.

Suggestions have a `search` too, which is about the first one:
- `best`: no set within `max_characters` completes more languages, and no smaller set completes as many. If none is offered, no such set completes any.
- `cut_short`: the search reached its limit of work, so a better set may exist.

### Choosing the families
A recommendation's request may also have these fields, which a check refuses:
- `exclude` names up to 100 families. The reply is as if they weren't in the catalog.
- `lead` names families that have every requested style. They begin the list in that order, even if they draw nothing, and count toward `max_families`. `shortest` and `over_limit` are then about lists that have every lead. With room for one more family, a best effort adds exactly the best, and with more room it's no worse.
- `keep_whole`, when it's true, has a family draw any letter of a requested language only if it supports that language. So a language that no family supports adds nothing to the list, and all of its letters are `missing`. Samples still count letter by letter.

### Which family sets what
Each of a recommendation's `languages` has a `family`: the first in the list that supports it, or null. That family sets all of it, and is its whole `drawn_by`. Without one, each drawn letter goes to the first family that draws it.

A language with no `family` has a `nearest`, unless no family draws any of its letters. That's the `family` in the catalog that draws the most of them as a check judges it, whatever lone marks or `keep_whole` ask. It comes with what that check would find `missing`. Ties go by the list's order, with unlisted families last, and then by name.

A sample first tries the first listed family that supports the language that it names, requested or not, and then the others in order. That never changes which families are chosen.

A word is a longest stretch of a line's letters that each begin, as written, with a character of Unicode's category L or M, so an apostrophe ends one. It goes whole to the first family tried that draws all of it. If none does, each of its letters goes to the first tried that draws it, as a space or a digit does. A respelling comes once for each `family` and style that needs it.

### Invisible characters
Checks and recommendations judge a sample as if it had no U+00AD, U+061C, U+200B, U+200C, U+200E, U+200F, U+202A to U+202E, U+2060, U+2066 to U+2069 or U+FEFF, and one that would then be blank gets 400. Spaces, U+200D and the other format characters still have to be in the font. So does every character of a language's recorded letters and equivalents.

The runs keep them, apart from an opening byte order mark. Each is in the run of the character before it, and those that begin a line are in the run of its first letter. A line with nothing else is one run, in the first family tried, or with no family if the list is empty.

Words with only invisible characters between them go together to the first family tried that draws them all. If none does, each is set as any other word. An invisible character between two letters ends a word, apart from U+200C, which only divides it into parts. If no family draws such a word, its parts are tried whole before its letters are.

### Marks that a language lists alone
A language may list a mark with no base, as Hindi does its vowel signs. A fallback list only covers such a language if one of its families supports it alone. Otherwise those marks are `missing` letters.

## Limits that you can run into
- **A missing attachment is never suggested.** If a font has ẹ and U+0301 but can't attach them, one attachment might complete Yoruba. Its designer gets no suggestion for that, even when `search` is `best`. It only shows under `unsupported`.
- **Allowing more characters can give a worse first suggestion,** because the larger search may run out of work. The reply then says `cut_short`, and a smaller `max_characters` is worth trying.
- **A language can be supported though its marks can't be attached.** A lone mark needs no attachment, since nothing says which letters take it. So a font that has क and U+093F supports a language of just those two, even if it can't set कि. Specialists should list such pairs too.
- **An equivalent only respells a whole letter.** If ž may be z and U+030C, that stops applying to a sample's dž once the language lists dž as a letter. Nor does an equivalent of U+0958 apply when a vowel sign follows it. The specialist has to give each longer spelling its own equivalent.
- **U+034F, the combining grapheme joiner, needs an attachment** like any other mark, though it has no shape.
- **The typeface can change inside a word,** though another list that's just as short would keep the word whole. `keep_whole` only keeps languages whole.
- **A very large question can fail.** One that's still computing after 60 s in all gets 500, and one that needs too much memory gets 507. Nothing limits the marks or the equivalents that a request's languages bring. On 10,000 fonts, a Hindi of 20,000 pairs and conjuncts has taken from 12 s to over a minute. A hundred languages that each gave 2,896 letters their own equivalents took 10 s on 1,000 fonts, and got 507 on 10,000.
- **A few large questions can shut out small ones.** Checks, recommendations and suggestions take turns, and one that has waited for 30 s gets 503.

NOTES.md has the fixed limits on the size of a request and of the catalog, and the finer rules.

## What's proved, and what's only tested
What's proved holds for every input, and what's tested holds for those that were tried. `stet prove --thorough` checks the proofs, and `stet test --thorough --scripts` runs the tests.

The proofs begin once a request, its fonts and its languages have been read, and end before the reply is written as JSON. They say nothing about time or memory. Splitting a request into letters, applying its leads and exclusions, and answering it are proved separately. Handing each step's result to the next is only tested.

### Letters and samples
It's proved that a letter has just the equivalents that its own language records, that a sample loses no character of its lines, and that a mark is never parted from its base. Changing one kind of line break for another doesn't change a sample's letters, unless it joins a CR to an LF. Nor do invisible characters within its lines.

It's only tested which samples are refused, where a letter ends when no mark decides it, as with Czech's ch, and that an invisible character changes nothing where it adds a line. Which characters are marks, variation selectors or invisible is tested on every code point, and so are the `U+` labels.

### Checks
It's proved that a check's verdicts and failing styles are right, for each language, each sample and the whole request. Each `missing` has just the characters and attachments that are lacking, once each, in order of first appearance. The contents of `missing_styles` are only tested.

### Recommendations
These things are proved:
- The reply says that the request, a language or a sample is covered just when the list draws it. A language that has lone marks, or is to be kept whole, is only covered if one listed family supports it.
- The list is within `max_families` and begins with the leads, and an excluded family is nowhere in the reply.
- `shortest` and `over_limit` are true, among the lists that have every lead. Unless the search was cut short, the request is covered whenever such a list within the limit could cover it.
- `covering_families`, `missing`, and each language's `family`, `drawn_by` and `supported_by` have just what they should. A `nearest` family draws some of its language, and comes with just what it lacks.
- A sample's runs spell its lines exactly, and each character goes to the family that's described above. A letter is never split between families, and nor is a word if one listed family draws all of it. There's a respelling just where a style needs one.
- A request is refused for having too many letters or marks just when it's over those limits. Its leads and excluded families are refused just when they break their rules.

These are only tested:
- A best effort is as good as described above, and counts a letter once. The tests compare it with every other list, on small catalogs.
- Samples never change how many languages are covered, and invisible characters never change which list is chosen.
- A shortest list gives each supported language a family, if one that's as short can. The search for that list is proved, but its use isn't.
- The families after the leads are in the right order, and so are the respellings, which come once each. The `nearest` family draws the most letters, and its ties go as described.
- The right letters make up a word, and the styles that a lead lacks are found.
- The search usually ends without being cut short.

### Suggestions
It's proved that drawing a suggestion's characters gains just the languages that it names and loses none, and that every one of them is needed. This supposes that each new character comes with its attachments, and that no other attachment changes. The characters are within `max_characters`, and come once each, in order of first appearance. `best` is true whenever the reply says it, and `supported` has just the right languages. Each entry of `unsupported` is a language that the family doesn't support, with what a check would find missing.

It's only tested that the suggestions and `unsupported` are in the right order, that no set is listed twice, and that each language is offered with as few characters as it needs. The search for those has its own limit of work, and later suggestions for several languages are chosen by a rule of thumb. Tests also show that the search ends `best` on real alphabets with ten characters, and that fonts can be redrawn as the proof supposes.

### Roles, storage and the server
It's proved that only specialists and staff pass as a specialist, that only designers and staff pass as a designer, and that the route for recording a language never saves one with a line break in it. The compiler checks that SQL reaches a table only through src/access.stet.

Everything else is only tested. That includes signing in, that each route asks for the right role, reading requests and their query parameters, storing the catalog, writers that act at once, and a database that's down or has a damaged row. test/against_model.py compares the built server's replies with those of a plain model, and the other scripts in test/ ask very large questions. Sizes, roles and the catalog's quotas are checked on every request that they apply to. The 503 after a 30 s wait has no test.
