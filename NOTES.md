# Notes

## Open questions
- **Should a language with lone marks be set wholly in the family that supports it?** Today only its lone marks are, and its other letters go to the first family that draws them. So `drawn_by` may name one family for Hindi's consonants and another for its signs. That second family can set all of it, and is named in `supported_by`.
- **Should the marks of the requested languages be limited too?** Today only a sample's are. Languages with hundreds of thousands of marks, asked of thousands of fonts that attach them all, could use up a question's 60 s.

## Rules that must always hold
1. A letter and its attached marks always come from the same font, and that font can attach each that isn't a variation selector.
2. A family supports a language only if every style that I asked for does.
3. Missing characters, and a suggestion's characters, are reported as exact code points, once each, in order of first appearance.
4. If I'm told that a fallback list covers my request, it does. If I'm told that it's the shortest, no fewer families would do.
5. If I draw a suggestion's characters in the styles that lack them, I gain exactly the languages that it named, and I needed every one of those characters.
6. Only foundry staff change fonts, and only specialists and staff change languages.
7. The kind of line break in my sample never changes the answer.
8. If I'm told that a list covers a language with lone marks, one of its families has all of that language, in every style that I asked for.
9. If I'm told that a suggestion is the best, no set within my limit completes more languages.

## Other rules
- One language may be split among the families of a fallback list, letter by letter. Each letter still comes from one family in every requested style, so that bold matches regular.
- A lone mark is a letter in a language's list whose written spelling has a mark with no base. In a recommendation, a family draws it for that language only if it supports the whole language. `missing`, `search`, `drawn_by` and the list's order go by that. Samples, checks and suggestions take it as any other letter.
- A lone mark that several languages list is one letter. It counts for a list that draws it for any of them, or for a sample, and it's missing if it's undrawn for any.
- Unicode's own equivalence isn't used. "é" and "e" + U+0301 are the same letter only in a language whose specialist says so. A sample uses the equivalents of the one language that it names, so Romanian's ş for ș never reaches a Turkish text.
- An equivalent respells only a whole letter, so a specialist lists any longer spelling. If U+0958 may be क + U+093C, that says nothing of U+0958 with a vowel sign after it.
- The characters that are reported as missing are those of the spelling that was written, in the language's letters or in the sample.
- A second mark attaches to the letter, like the first. Attaching a mark to a mark isn't recorded.
- A designer draws a suggested character only in the requested styles that lack it, and only there does it come with its attachments: a new mark is attached to the letters that need it, and a new letter takes its marks. A style that already has it gains nothing, and an attachment that's lacking there shows under `unsupported`.
- A family, a style or a language is named by 1 to 64 ASCII letters, digits or hyphens, and case is ignored. A family exists for as long as it has a font.
- A style that a family lacks draws nothing, so it's listed in `missing_styles` and every character is missing from it.
- A mark is a character of Unicode's category M. Its base is the nearest character before it in its letter that's neither a mark nor a format character, such as a joiner. A mark with no base only has to be in the font.
- A variation selector is any of U+180B to U+180D, U+180F, U+FE00 to U+FE0F and U+E0100 to U+E01EF. It never needs an attachment, though a font may record one. In every other way it's a mark.
- A font's attachments may only name its own characters, with marks as `marks` and none as `bases`.
- A font that has a letter and a mark but can't attach them lacks an attachment, and not a character.
- Nothing is implied about case, so a specialist lists capitals too. A language can't list a letter twice, or a spelling twice among its equivalents.
- In a sample, a letter is the longest spelling that its language knows, or else a grapheme with any marks that follow, even past a format character such as a soft hyphen. Spaces, joiners and other invisible characters have to be in the font.
- In a sample, a line break is any of U+000A, U+000B, U+000C, U+000D, U+0085, U+2028 and U+2029, and U+000D followed by U+000A is one break. A break at the very end doesn't begin another line.
- A line break or an opening byte order mark needs no glyph, a tab is set as a space, and other control characters are refused. So is a blank sample.
- First appearance goes by the request: its languages in order, each in the order of its letters, and then its samples.
- For a suggestion, first appearance goes by the languages that it completes, in order of tag, each in the order of all its letters. A letter is read as its written spelling and then its equivalents, in the order recorded.
- A fallback list leaves a character missing if it's in an undrawn letter, and none of the list's families has it in every style. So a letter can be undrawn with no character missing.
- A fallback list leads with the family that supports the most of the languages, and then goes by the most letters, and by name. Covering families are in order of name.
- Suggestions that complete as many languages go by the fewest characters, and no set is listed twice. The same question of the same catalog gets the same reply. Samples and answers aren't saved.
- An unknown language gets 422, and so does a recommendation for over 30,000 different letters.
- A recommendation also gets 422 if its samples have over 8,000 marks, as written, counting each different letter once. Letters that are written alike are the same for this, whatever their samples' languages. Requested languages don't count, and checks have no such limit.
- A request has up to 20 styles, 100 languages and 100 samples, in 64 KiB. A font or a language is sent in up to 1 MiB. A language has up to 20,000 letters, a spelling 32 characters, and a group of equivalents 8 spellings.
- The catalog holds up to 10,000 fonts in 64 MiB, and 2,000 languages in 4 MiB. A write past that gets 409.
- Checks, recommendations and suggestions take turns. One that has waited for 30 s gets 503, and one that's still computing after 60 s in all gets 500.
