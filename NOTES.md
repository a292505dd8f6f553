# Notes

## Rules that must always hold
1. A letter and its attached marks always come from the same font, and that font can attach each that isn't a variation selector.
2. A family supports a language only if every style that I asked for does.
3. Missing characters, and a suggestion's characters, are reported as exact code points, once each, in order of first appearance.
4. If I'm told that a fallback list covers my request, it does. If I'm told that it's the shortest, no fewer families would do, in a list that has all of my leads.
5. If I draw a suggestion's characters in the styles that lack them, I gain exactly the languages that it named, and I needed every one of those characters.
6. Only foundry staff change fonts, and only specialists and staff change languages.
7. The kind of line break in my sample never changes the answer.
8. If I'm told that a list covers a language with lone marks, one of its families has all of that language, in every style that I asked for.
9. If I'm told that a suggestion is the best, no set within my limit completes more languages.
10. If I ask to keep languages whole and am told that I'm covered, each has one listed family that draws all of it, in every style that I asked for.
11. A word in my sample is never split between families if one in my list can draw all of it.
12. My leads always begin the list, and a family that I exclude is nowhere in the reply.
13. Invisible characters in my sample never change whether it's covered, what's missing or which families are listed.
14. My runs spell each line exactly, invisible characters included.
15. A letter counts once, however many of my languages and samples have it.
16. Adding a sample neither lowers nor raises the number of my languages that are covered.
17. No language can be recorded with a line break in its name, its letters or its equivalents.

## Other rules
- A language is set wholly in the first listed family that supports it. If none does, it may be split among the list's families, letter by letter. Each letter still comes from one family in every requested style, so that bold matches regular.
- A `shortest` list only changes to give languages a `family` if it can give one to all that some family supports. A best effort doesn't look for that.
- A lone mark is a letter in a language's list whose written spelling has a mark with no base. In a recommendation, a family draws it for that language only if it supports the whole language. `missing`, `search`, `drawn_by` and the list's order go by that. Samples, checks and suggestions take it as any other letter.
- With `keep_whole`, every letter of a requested language is drawn as a lone mark is. Samples still count letter by letter, even in a requested language.
- Letters that are written alike are one letter, whatever equivalents the request's languages and samples give them. Each of those draws it by its own equivalents. It counts for a list that draws it for any of them, and it's missing if it's undrawn for any. Where a best effort can gain no language or letter, it still takes a family that draws a letter for one more of them.
- Unicode's own equivalence isn't used. "é" and "e" + U+0301 are the same letter only in a language whose specialist says so. A sample uses the equivalents of the one language that it names, so Romanian's ş for ș never reaches a Turkish text.
- An equivalent respells only a whole letter, so a specialist lists any longer spelling. If U+0958 may be क + U+093C, that says nothing of U+0958 with a vowel sign after it.
- The characters that are reported as missing are those of the spelling that was written, in the language's letters or in the sample.
- A second mark attaches to the letter, like the first. Attaching a mark to a mark isn't recorded.
- A designer draws a suggested character only in the requested styles that lack it, and only there does it come with its attachments: a new mark is attached to the letters that need it, and a new letter takes its marks. A style that already has it gains nothing, and an attachment that's lacking there shows under `unsupported`.
- A family, a style or a language is named by 1 to 64 ASCII letters, digits or hyphens, and case is ignored. A family exists for as long as it has a font.
- A style that a family lacks draws nothing, so it's listed in `missing_styles` and every character is missing from it.
- A mark is a character of Unicode's category M. Its base is the nearest character before it in its letter that's neither a mark nor a format character, such as a joiner. A mark with no base only has to be in the font.
- A variation selector is any of U+180B to U+180D, U+180F, U+FE00 to U+FE0F and U+E0100 to U+E01EF. It never needs an attachment, though a font may record one. In every other way it's a mark.
- A font's attachments may only name its own characters, with marks as `marks` and none as `bases`.
- A font that has a letter and a mark but can't attach them lacks an attachment, and not a character.
- A language gets 400 if it has a control character, U+2028 or U+2029 in its letters, its equivalents or its name. One that's already stored with U+2028 or U+2029 is still read, and needs them as it does any character.
- Nothing is implied about case, so a specialist lists capitals too. A language can't list a letter twice, or a spelling twice among its equivalents.
- The invisible characters are U+00AD, U+061C, U+200B, U+200C, U+200E, U+200F, U+202A to U+202E, U+2060, U+2066 to U+2069 and U+FEFF. A sample's lines are split into letters as if they weren't there, so they're in no respelling's `written`, and don't count toward the limits on letters and marks. A language's recorded letters and equivalents need every character, invisible or not.
- In a sample, a letter is the longest spelling that its language knows, or else a grapheme with any marks that follow, even past a format character. Spaces, U+200D and the format characters that aren't listed as invisible have to be in the font.
- An invisible character goes in the run of the character before it, even a run with no family. Those that begin a line go in the run of its first other character. A line with nothing else is one run, in the first family tried, or with no family if the list is empty.
- In a sample, a line break is any of U+000A, U+000B, U+000C, U+000D, U+0085, U+2028 and U+2029, and U+000D followed by U+000A is one break. A break at the very end doesn't begin another line. Lines are found with the invisible characters still in, so one between U+000D and U+000A is a line of its own.
- A line break needs no glyph, an opening byte order mark is dropped, a tab is set as a space, and other control characters are refused. So is a sample that's blank without its invisible characters.
- First appearance goes by the request: its languages in order, each in the order of its letters, and then its samples.
- For a suggestion, first appearance goes by the languages that it completes, in order of tag, each in the order of all its letters. A letter is read as its written spelling and then its equivalents, in the order recorded.
- A fallback list leaves a character missing if it's in an undrawn letter, and none of the list's families has it in every style. So a letter can be undrawn with no character missing.
- A fallback list begins with the leads, in the order given, even if they draw nothing. The rest go by the most languages supported, then by the most letters, and by name, whatever the leads draw. Covering families are in order of name.
- A language's `nearest` goes by the letters that a family draws in every style, as a check judges them, so neither lone marks nor `keep_whole` change the count. Ties go by the list's order, with unlisted families last, and then by name.
- A sample tries the first listed family that supports the language that it names, requested or not, and then the others in the list's order. That never changes which families are chosen.
- A word is a longest stretch of a line's letters that each begin, as written, with a character of Unicode's category L or M. So an apostrophe ends one. So does an invisible character between two letters, apart from U+200C, which only divides a word into parts.
- Words with only invisible characters between them go together to the first family tried that draws them all. Failing that, each word goes whole to the first tried that draws it, and failing that, each of its parts does. Any other letter goes to the first tried that draws it.
- A sample's respellings come once for each letter, family and style. They go by where the letter is first set in that family, and then by the request's order of styles.
- Suggestions that complete as many languages go by the fewest characters, and no set is listed twice. The same question of the same catalog gets the same reply. Samples and answers aren't saved.
- A question's first unknown query parameter is reported before any fault in its other parameters or its body. Parameters' names are case-sensitive.
- An unknown language gets 422, and so does a recommendation for over 30,000 different letters, as they're written.
- A recommendation gets 422 if a family that it names is unknown, is both a lead and excluded, or leads without every requested style, or if it has more leads than `max_families`. A family with none of the requested styles is still known, so it can be excluded. A repeat within `lead` or `exclude` gets 400.
- A recommendation also gets 422 if its samples have over 8,000 marks, as written, counting each different letter once. Letters that are written alike are the same for this, whatever their samples' languages. Requested languages don't count, and checks have no such limit.
- A request has up to 20 styles, 100 languages, 100 samples and 100 excluded families, in 64 KiB. A font or a language is sent in up to 1 MiB. A language has up to 20,000 letters, a spelling 32 characters, and a group of equivalents 8 spellings.
- The catalog holds up to 10,000 fonts in 64 MiB, and 2,000 languages in 4 MiB. A write past that gets 409.
- Checks, recommendations and suggestions take turns. One that has waited for 30 s gets 503, and one that's still computing after 60 s in all gets 500.
