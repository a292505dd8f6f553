# Fonts That Cover a Language

An HTTP service on Postgres for a type foundry. Staff record each font's characters and the marks that it attaches, and specialists record each language's letters and their equivalent spellings. Customers check a family against languages and sample text, or get a short fallback list. Designers see which characters would complete the most languages.

## Running it
Postgres 14 or later has to be installed. `stet release` builds the server into out/, and it runs on the database that `DATABASE_URL` names, at `HOST` and `PORT`. To try it on a development database, at http://127.0.0.1:8080:

    export ADMIN_TOKEN=$(openssl rand -hex 16)
    stet run

Then, in a shell that has the same `ADMIN_TOKEN`:

    api() { curl -s -X "$1" "127.0.0.1:${PORT:-8080}$2" -H "Authorization: Bearer $ADMIN_TOKEN" ${3:+--json} ${3:+"$3"}; echo; }

    api PUT /languages/fr '{"name":"French","letters":["a","é"],"equivalents":[["é","e\u0301"]]}'
    api PUT /languages/el '{"name":"Greek","letters":["α","β"]}'
    api PUT /families/alder/fonts/regular '{"characters":["U+0020-007E","U+00E9"]}'
    api PUT /families/alder/fonts/bold '{"characters":["U+0020-007E","U+0301"],
      "attachments":[{"bases":["U+0061","U+0065"],"marks":["U+0301"]}]}'
    api PUT /families/birch/fonts/regular '{"characters":["U+03B1-03C9"]}'
    api PUT /families/birch/fonts/bold '{"characters":["U+03B1-03C9"]}'

    # Alder supports French, and lacks U+03B1 and U+03B2 for Greek.
    api POST /families/alder/check '{"styles":["regular","bold"],"languages":["fr","el"]}'

    # No family is enough alone, so the fallback list is alder and then birch.
    api POST /recommendations '{"styles":["regular","bold"],"languages":["fr","el"],
      "samples":[{"text":"thé αβ","language":"fr"}]}'

    # Drawing those two characters would complete Greek.
    api GET '/families/alder/suggestions?style=regular&style=bold'

    # Add a customer, and get their token.
    api POST /accounts '{"name":"Ann","role":"customer"}'
    api POST /accounts/2/token

## Routes
Each but `GET /healthz` needs a bearer token. The roles are `customer`, `designer`, `specialist` and `staff`, who may use every route. `ADMIN_TOKEN` is staff.

| Route | Who | What it does |
|-|-|-|
| `PUT`, `DELETE /families/:family/fonts/:style` | staff | Records, replaces or removes a font. In each of its `attachments`, any of the `marks` attaches to any of the `bases` |
| `PUT`, `DELETE /languages/:tag` | specialist | The same for a language. In each of its `equivalents`, any spelling may stand for another |
| `GET` of either, `GET /families`, `GET /languages` | any role | Shows what's recorded. A list takes `limit`, and `after` with the last page's `next` |
| `POST /families/:family/check` | any role | Says whether the family covers a request, and what's `missing` in all, for each language and for each sample |
| `POST /recommendations?max_families=4` | any role | Lists the `covering_families`, each enough alone, and a `fallback` list of up to that many (at most 12) |
| `GET /families/:family/suggestions?style=…&max_characters=10&limit=20` | designer | Ranks sets of up to that many characters by the languages that each `completes`, once it's drawn in the styles that lack it |
| `POST /accounts`, `POST /accounts/:id/token` | staff | Adds an account, or gives it a token and ends its last one |

A check, a recommendation or a request for suggestions gets 400 for a query parameter that isn't shown here, with its name as the error's `field`. Other routes ignore one.

A request has `styles`, and `languages` or `samples` or both. In a recommendation, `is_covered` says whether the fallback list draws all of it, and `missing` has what's left. Each sample comes back as `lines` of runs, with the family of each, and with the `respellings` that a style needs. `search` is one of these:
- `shortest`: the list draws every letter that any family could, and no shorter list would. If a list that's as short, with the same leads, would also give a `family` to every requested language that some family supports, it's such a list. Words in samples don't count toward that. Looking for one has its own limit of work, past which the list is still `shortest`, but may split a language.
- `over_limit`: that would take more than `max_families`, so the list is a best effort, and may not be the best possible.
- `cut_short`: the search reached its limit of work, so the list is a best effort, and a better one may exist.

A best effort goes first for the most requested languages covered, and then for the most different letters drawn. With room for one family it's exactly the best, with ties going by name. With more room, it covers the most languages that any list could, unless the search for those reaches a limit of work, which the reply doesn't show. Even then it covers at least as many as any one family supports, and as a list chosen by the languages' letters alone would. Whatever its `search`, a list covers just as many of the requested languages as the same request would get without its samples.

Suggestions have a `search` too, which is about the first one:
- `best`: no set within `max_characters` completes more languages, and no smaller set completes as many. If none is offered, no such set completes any.
- `cut_short`: the search reached its limit of work, so a better set may exist.

### Choosing the families
A recommendation's request may also have these fields, which a check refuses:
- `exclude` names up to 100 families. The reply is as if they weren't in the catalog.
- `lead` names families that have every requested style. They begin the list in that order, even if they draw nothing, and count toward `max_families`. `shortest` and `over_limit` are then about lists that have every lead. With room for one more family, a best effort adds exactly the best, and with more room it's no worse.
- `keep_whole`, when it's true, has a family draw any letter of a requested language only if it supports that language. So a language that no family supports adds nothing to the list, and all of its letters are `missing`. Samples still count letter by letter.

### Which family sets what
Each of a recommendation's `languages` has a `family`: the first in the list that supports it, or null. That family sets all of it, and is its whole `drawn_by`. Without one, each drawn letter goes to the first family that draws it.

A language with no `family` has a `nearest`, unless no family draws any of its letters. That's the `family` in the catalog that draws the most of them in every style, with what a check of it would find `missing`. Ties go by the list's order, with unlisted families last, and then by name.

A sample first tries the first listed family that supports the language that it names, requested or not, and then the others in order. A word is a longest stretch of a line's letters that each begin with a character of Unicode's category L or M. It goes whole to the first family tried that draws all of it. If none does, each of its letters goes to the first tried that draws it, as a space or a digit does. A respelling comes once for each `family` and style that needs it.

### Invisible characters
Checks and recommendations judge a sample as if it had no U+00AD, U+061C, U+200B, U+200C, U+200E, U+200F, U+202A to U+202E, U+2060, U+2066 to U+2069 or U+FEFF, and one that would then be blank gets 400. U+200D still has to be in the font. So does every character of a language's recorded letters and equivalents.

The runs keep them, apart from an opening byte order mark. Each is in the run of the character before it, and those that begin a line are in the run of its first letter. A line with nothing else is one run, in the first family tried, or with no family if the list is empty.

Words with only invisible characters between them go together to the first family tried that draws them all. If none does, each is set as any other word. U+200C doesn't end a word, but if no family draws a word that has one, its parts are tried whole before its letters are.

### Marks that a language lists alone
A language may list a mark with no base, as Hindi does its vowel signs. A fallback list only covers such a language if one of its families supports it alone. Otherwise those marks are `missing` letters.

A lone mark needs no attachment, since nothing says which letters take it. So a font that has क and U+093F supports a language of just those two, even if it can't attach one to the other. **Specialists should list the pairs too,** such as कि, so that their attachments are checked.

## What's proved
The proofs begin with a request, fonts and languages that have been read, and end with the record that's then written as JSON. They're about calls that return, so not about time or memory. Reading a request as letters, applying its leads and exclusions, and answering it are proved separately, and handing each step's result to the next is only tested. The numbers are those of the rules in NOTES.md.

**A request**
- It's turned into letters whenever it asks for something and its languages are known. Each language has just its recorded letters, in order. Each letter has just the equivalents that its language records, and has none in a sample that names no language.
- A sample keeps every character of every line, invisible ones included (14), with a tab as a space and without an opening byte order mark. A mark is never parted from its base (1).
- A sample's letters leave out its invisible characters. Two samples whose lines differ only in those have the same letters and equivalents, and coverage is judged by these alone (13).
- Changing one kind of line break for another doesn't change the lines and letters that a sample is read as (7), unless that joins a CR to an LF.

**Fonts and families**
- A font has just the characters of its ranges, and the attachments of its groups. It draws a letter just when, in one of its spellings, it has each character and can attach each mark to its base (1). A variation selector needs no attachment, and none is reported missing for it.
- A family supports a language just when every requested style is recorded and draws every letter (2).

**A check**
- Its verdicts and failing styles, for each language and each sample, say just that, and so does its verdict on the whole request (2).
- Each `missing` has just the characters and attachments that some style lacks in a letter that it can't draw, once each, in order of first appearance (3). The request's is empty just when it's covered.

**A recommendation**
- Its leads and excluded families are accepted just when each is known, none is both, and the leads have every requested style and are within the limit. Finding which styles a lead lacks is only tested.
- It's refused as too large just when the request has over 30,000 different letters, or its samples' different letters have over 8,000 marks. Letters that are written alike count once, whatever their equivalents (15).
- The leads begin the list in their order, and an excluded family is nowhere in the reply (12). Below, the catalog is just the families that aren't excluded.
- `covering_families` has just the families that draw every letter.
- The fallback list is within the limit, and the reply says that it covers the request, or a language or a sample, just when it does (4).
- If it says that a language with lone marks is covered, one of the list's families supports that language (8). Throughout, a language's lone mark is only drawn by such a family.
- With `keep_whole`, that goes for every letter of a requested language. If the reply says that the request is covered, each language has a listed family that draws all of it, in every style (10).
- `shortest` and `over_limit` are true of it, among the lists that have every lead (4). Unless the search was cut short, the request is covered whenever such a list within the limit could cover it.
- The search for a list that's as short, draws as much and has a family for each supported language finds one just when there is one, unless it reaches its limit of work. That the reply then has that list is only tested.
- `missing` has just the letters that the list doesn't draw, and those of their characters that none of its families has in every style, once each, in order of first appearance (3). Each language's `family`, `drawn_by` and `supported_by` name just the right families.
- A language has a `nearest` just when it has no `family` and some family draws any of its letters. That's such a family, with what a check of it finds missing. That it draws the most is only tested.
- A sample's runs spell each of its lines exactly (14), and give each letter, whole, to a listed family that draws it in every style, or to none if none does (1).
- A sample first tries the first listed family that supports its language, and then the others in order. Each letter goes to the first that draws the widest stretch around it that any can. From the widest, the stretches are words with only invisible characters between them, one word, a part of a word between non-joiners, and the letter alone.
- An invisible character is in the run of the character before it, or else of its line's first letter, or else of the first family tried.
- A word is never split between families if one in the list draws all of it (11), and nor are words with only invisible characters between them, if one draws them all. Which letters make up words, and which invisible characters divide them, is only tested.
- There's a respelling just where a style of a letter's family needs one, and that font can draw it.

**Suggestions**
- Drawing a suggestion's characters in the styles that lack them gains just the languages that it names, which are at least one, and loses none. Leaving out any character gains fewer (5). This supposes that each new character comes with its attachments, and that no other attachment changes.
- Its characters come once each, in order of first appearance (3), and are within `max_characters`.
- When `search` is `best`, no set within `max_characters` gains more languages than the first suggestion, and no smaller set gains as many. If there's no suggestion, no such set gains any (9).
- `supported` has just the languages that the family supports. Each entry of `unsupported` is a language that it doesn't, with what a check would find missing.

**Languages**
- The route that records a language never writes one with any of a sample's line breaks in its name, letters or equivalents (17).

**Roles**
- Only specialists and staff pass as a specialist, and only designers and staff as a designer. The compiler also checks that SQL reaches a table only through src/access.stet. That each table and route asks for the right role is only tested (6).

## What's only tested
- All that's outside those proofs: reading requests and ranges, storing and loading the catalog, the routes' passing the right rows and limits to the rules, and writing JSON. test/against_model.py compares the built server's whole replies to checks and recommendations with a plain model's, with samples, invisible characters, attachments, lone marks, missing styles, leads, excluded families and whole languages, and does the same for what suggestions promise.
- That a `U+` label is its character's code point, that fonts and letters agree on which characters are marks, which marks are variation selectors, and which characters are invisible. Each is tried on every code point.
- That invisible characters don't change which list is chosen, where several are as good or it's a best effort, and that they change no letter where they add a line, as after the last line break (13).
- Which samples are refused, whatever their line breaks. Also where a letter ends when no mark decides it, as with Czech's ch or a flag.
- `missing_styles`, the order of the families in each list of a recommendation, apart from its leads, and the order of `unsupported`. How ties for `nearest` go, and that respellings come once each, in order.
- That the search for a fallback list usually ends without being cut short, and how good a best-effort list is. Its languages are compared with those of every list, on small catalogs, and its letters with every single family after the leads and with a list chosen by letters. Those tests give each language and sample its own equivalents, and count a letter once, there and in the list's order (15).
- That samples never change how many requested languages are covered (16), wherever a search runs out of work.
- That a question refuses the query parameters that it doesn't take, and that a language stored with U+2028 or U+2029 still reads and answers.
- That the search for the first suggestion ends `best` on small catalogs, and on real alphabets with ten characters.
- That a language is offered with as few characters as any set needs, that each suggestion is listed once, and their ranking. Every single character is tried. The search for each language's smallest set has a limit of work, and later suggestions for several languages are chosen by a heuristic. The first is no worse than any of those, even when it's `cut_short`. A `tested claim` checks that fonts can be redrawn as the proof supposes.
- That a token signs in with its own role, and that no route lets another role change fonts, languages or accounts (6). That test finds the routes by itself.
- Writers that act at once, and the limits on a request's lists, on spellings and on the catalog. That a database that's down gives 503, and a damaged row 500.
- Time. The scripts in test/ ask large questions of a full catalog, of fonts with thousands of groups of attachments, of languages that overlap, of a hundred languages that each give the same letters other equivalents, and of samples with the most marks allowed, and each takes some seconds. The marks of the requested languages have no limit of their own, nor do those of a language that a sample names, so a question with very many of those could use up its 60 s and get 500. Nor is there a limit on the lists of equivalents that a request gives its letters. With the 290,000 that the catalog has room for, a recommendation took 10 s on 1,000 fonts, and got 507 on 10,000, for lack of memory.

## What's checked at run time
The sizes and forms of what's sent, a font's and a language's flaws, the caller's role and the catalog's quotas are checked on every request that they apply to. A stored font or language that can't be read fails the request with 500. The 503 after a 30 s wait has no test.

NOTES.md has the rules, the limits and how the brief was read.
