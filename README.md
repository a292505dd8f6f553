# Fonts That Cover a Language

An HTTP service on Postgres for a type foundry. Staff record each font's characters and the marks that it attaches, and specialists record each language's letters and their equivalent spellings. Customers check a family against languages and sample text, or get a short fallback list. Designers see which characters would complete the most languages.

## Running it
Postgres 14 or later has to be installed. `stet release` builds the server into out/, and it runs on the database that `DATABASE_URL` names, at `HOST` and `PORT`. To try it on a development database, at http://127.0.0.1:8080:

    export ADMIN_TOKEN=$(openssl rand -hex 16)
    stet run

Then, in a shell that has the same `ADMIN_TOKEN`:

    api() { curl -s -X "$1" "127.0.0.1:${PORT:-8080}$2" -H "Authorization: Bearer $ADMIN_TOKEN" ${3:+--json} ${3:+"$3"}; echo; }

    api PUT /languages/fr '{"name":"French","letters":["a","é"],"equivalents":[["é","e\u0301"]]}'
    api PUT /languages/el '{"name":"Greek","letters":["α","β"]}'
    api PUT /families/alder/fonts/regular '{"characters":["U+0020-007E","U+00E9"]}'
    api PUT /families/alder/fonts/bold '{"characters":["U+0020-007E","U+0301"],
      "attachments":[{"bases":["U+0061","U+0065"],"marks":["U+0301"]}]}'
    api PUT /families/birch/fonts/regular '{"characters":["U+03B1-03C9"]}'
    api PUT /families/birch/fonts/bold '{"characters":["U+03B1-03C9"]}'

    # Alder supports French, and lacks U+03B1 and U+03B2 for Greek.
    api POST /families/alder/check '{"styles":["regular","bold"],"languages":["fr","el"]}'

    # No family is enough alone, so the fallback list is alder and then birch.
    api POST /recommendations '{"styles":["regular","bold"],"languages":["fr","el"],
      "samples":[{"text":"thé αβ","language":"fr"}]}'

    # Drawing those two characters would complete Greek.
    api GET '/families/alder/suggestions?style=regular&style=bold'

    # Add a customer, and get their token.
    api POST /accounts '{"name":"Ann","role":"customer"}'
    api POST /accounts/2/token

## Routes
Each but `GET /healthz` needs a bearer token. The roles are `customer`, `designer`, `specialist` and `staff`, who may use every route. `ADMIN_TOKEN` is staff.

| Route | Who | What it does |
|-|-|-|
| `PUT`, `DELETE /families/:family/fonts/:style` | staff | Records, replaces or removes a font. In each of its `attachments`, any of the `marks` attaches to any of the `bases` |
| `PUT`, `DELETE /languages/:tag` | specialist | The same for a language. In each of its `equivalents`, any spelling may stand for another |
| `GET` of either, `GET /families`, `GET /languages` | any role | Shows what's recorded. A list takes `limit`, and `after` with the last page's `next` |
| `POST /families/:family/check` | any role | Says whether the family covers a request, and what's `missing` in all, for each language and for each sample |
| `POST /recommendations?max_families=4` | any role | Lists the `covering_families`, each enough alone, and a `fallback` list of up to that many (at most 12) |
| `GET /families/:family/suggestions?style=…&max_characters=10&limit=20` | designer | Ranks sets of up to that many characters by the languages that each `completes`, once it's drawn in the styles that lack it |
| `POST /accounts`, `POST /accounts/:id/token` | staff | Adds an account, or gives it a token and ends its last one |

A request has `styles`, and `languages` or `samples` or both. In a recommendation, `is_covered` says whether the fallback list draws all of it, and `missing` has what's left. Each sample comes back as `lines` of runs, with the family of each, and with the `respellings` that a style needs. `search` is one of these:
- `shortest`: the list draws every letter that any family could, and no shorter list would.
- `over_limit`: that would take more than `max_families`, so the list is a best effort.
- `cut_short`: the search reached its limit of work, so the list is a best effort, and a better one may exist.

## What's proved
These are about fonts, languages and letters once they've been read, and calls that return.
- Splitting a line of text into letters loses nothing, and never parts a mark from the character before it.
- A font draws a spelling just when it has each character and can attach each mark to its base. A fallback list gives a whole letter to the first family that draws it in every style.
- A family supports a language just when every requested style is recorded and draws every letter. A check's verdicts on its languages, and on the whole request, say just that.
- The missing characters that are worked out for a family are just those that some style lacks in a letter that it can't draw, once each, in order of first appearance. No character or attachment is missing just when the family supports the letters.
- If a recommendation says that it covers the request, each letter is drawn by a family in its list, and the list is within the limit.
- When the search ends with `shortest` or `over_limit`, that's true of the families that it chose.

## What's only tested
- Storing and loading the catalog, reading ranges, telling which characters are marks, finding a letter's equivalents, splitting a sample into lines, and writing answers as JSON with `U+` labels.
- That a recommendation passes on the search's list, and says that it covers the request whenever it does. Also the list of covering families, the order of a fallback list, best-effort lists, what a list leaves missing, and a sample's runs. test/against_model.py compares checks, recommendations and suggestions with a plain model.
- That the kind of line break in a sample never changes the answer.
- Designers' suggestions, against models that draw the characters in the styles that lack them and ask again: a set completes just the languages that it names, needs each of its characters, has them in order of first appearance, and is listed once. Every single character is tried, but larger sets are chosen by a heuristic, so a better one may exist.
- Roles, quotas and writers that act at once. test/full_catalog.py fills the catalog and asks the largest questions, which take some seconds each.

NOTES.md has the rules, the limits and how the brief was read.
