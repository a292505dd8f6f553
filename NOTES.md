# Notes

## Rules that must always hold
1. A letter and its attached marks always come from the same font, and that font can attach each that isn't a variation selector.
2. A family supports a language only if every style that I asked for does.
3. Missing characters, and a suggestion's characters, are reported as exact code points, once each, in order of first appearance.
4. If I'm told that a fallback list covers my request, it does. If I'm told that it's the shortest, no fewer families would do, in a list that has all of my leads.
5. If I draw a suggestion's characters in the styles that lack them, I gain exactly the languages that it named, and I needed every one of those characters.
6. Only foundry staff change fonts, and only specialists and staff change languages.
7. The kind of line break in my sample never changes the answer.
8. If I'm told that a list covers a language that has lone marks, or that I asked to keep whole, one of its families has all of that language, in every style that I asked for.
9. If I'm told that a suggestion is the best, no set within my limit completes more languages.
10. A word in my sample is never split between families if one in my list can draw all of it.
11. My leads always begin the list, and a family that I exclude is nowhere in the reply.
12. Invisible characters in my sample never change whether it's covered, what's missing or which families are listed.
13. My runs spell each line exactly, invisible characters included.
14. A letter counts once, however many of my languages and samples have it.
15. Adding a sample neither lowers nor raises the number of my languages that are covered.
16. No language can be recorded with a line break in its name, its letters or its equivalents.

## Other rules
These are the ones that neither SPEC.md nor README.md gives.

### The catalog
- A family, a style or a language is named by 1 to 64 ASCII letters, digits or hyphens, and case is ignored.
- A family exists for as long as it has a font, even if that's in none of the requested styles. A style that it lacks draws nothing, so it's listed in `missing_styles` and every character is missing from it.
- A font's attachments may only name its own characters, with marks as `marks` and none as `bases`.
- A language gets 400 if it has a control character, U+2028 or U+2029, or if it lists a letter twice, or a spelling twice among its equivalents. One that's already stored with U+2028 or U+2029 is still read, and needs them as it does any character.
- Samples and answers aren't saved, and the same question of the same catalog gets the same reply.

### Letters and marks
- A mark is a character of Unicode's category M. Its base is the nearest character before it in its letter that's neither a mark nor a format character, such as a joiner. So a second mark attaches to the letter, like the first. A mark with no base only has to be in the font.
- A variation selector is any of U+180B to U+180D, U+180F, U+FE00 to U+FE0F and U+E0100 to U+E01EF. It never needs an attachment, though a font may record one. In every other way it's a mark.
- A language's letter is a lone mark if its written spelling has a mark with no base. A recommendation's `search`, `drawn_by` and order only count it for a family that supports the language. Samples, checks and suggestions take it as any other letter.
- Neither case nor Unicode's own equivalence is implied. A specialist lists capitals too, and "é" is only "e" + U+0301 in a language that says so. A sample uses the equivalents of the one language that it names.
- Letters that are written alike are one letter, but each language and sample draws it by its own equivalents. It counts for a list that draws it for any of them, and it's missing if it's undrawn for any. Where a best effort can gain no language or letter, it still takes a family that draws a letter for one more of them.

### Samples
- A letter is the longest spelling that the sample's language knows, or else a grapheme with any marks that follow, even past a format character. Invisible characters are no part of it, so they're in no respelling's `written`, and count toward no limit on letters or marks.
- A line break is any of U+000A to U+000D, U+0085, U+2028 and U+2029, and needs no glyph. U+000D followed by U+000A is one break, but an invisible character between the two is a line of its own. A break at the very end doesn't begin another line.
- A tab is set as a space, and any other control character that isn't a line break is refused.

### Replies
- The characters that are reported as missing are those of the spelling that was written. A font that has a letter and a mark but can't attach them lacks an attachment, and not a character. So a fallback list can leave a letter undrawn with no character missing.
- First appearance goes by the request: its languages in order, each in the order of its letters, and then its samples. For a suggestion, it goes by the languages that it completes, in order of tag, with each of their letters read as its written spelling and then its equivalents, in the order recorded.
- After the leads, a fallback list goes by the most languages supported, then by the most letters, and then by name, whatever the leads draw. Covering families are in order of name.
- A sample's respellings go by where the letter is first set in that family, and then by the request's order of styles.
- Suggestions that complete as many languages go by the fewest characters.
- A suggested character only comes with its attachments in the styles that lack it: there a new mark is attached to the letters that need it, and a new letter takes its marks. A style that already has it gains nothing.

### Refusals and limits
- A question's first unknown query parameter is reported before any fault in its other parameters or its body. Parameters' names are case-sensitive.
- A request gets 422 for an unknown language. So does a recommendation if a family that it names is unknown, is both a lead and excluded, or leads without every requested style, or if it has more leads than `max_families`. A repeat within `lead` or `exclude` gets 400.
- A recommendation gets 422 for over 30,000 different letters, or if its samples' different letters have over 8,000 marks. Both go by how letters are written. Checks have neither limit.
- A request has up to 20 styles, 100 languages and 100 samples, in 64 KiB. For suggestions, `max_characters` and `limit` are 1 to 100.
- A font or a language is sent in up to 1 MiB. A language has up to 20,000 letters, a spelling 32 characters, and a group of equivalents 8 spellings.
- The catalog holds up to 10,000 fonts in 64 MiB, and 2,000 languages in 4 MiB. A write past that gets 409.
