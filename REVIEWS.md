# Reviews

## 2027-01-08, of 7d7fc8e
I ran the server on Postgres and tried these:
- Invisible characters beside line breaks, marks and byte order marks, and samples that are one huge grapheme.
- Odd ranges, names and JSON, fonts of 1 MiB, and paging through 1,200 families.
- Each role and a stranger on the routes that write, repeats with an idempotency key, 32 writers at once, one customer's heavy questions beside another's light ones, and a restart.
- Suggestions for real alphabets, with Vietnamese and Korean, and recommendations from 10,000 fonts.

I found one bug.

### Bug: a letter counts twice if two parts of a request give it different equivalents
NOTES.md says "A letter that several languages list is one letter. It counts for a list that draws it for any of them, or for a sample". Each case starts from an empty catalog, and all fonts and requests are regular.

**The best effort is the worse family.** Alder has a, b and c, and Birch has é and è. Languages `fr` and `it` both list a, b, c, é and è. Only `fr` has equivalents: é as e, U+0301, and è as e, U+0300. Ask `POST /recommendations?max_families=1` for both languages.
- Right: the list is Alder. Neither family covers a language, Alder draws three different letters to Birch's two, and README.md says that with room for one family the list is exactly the best.
- Seen: the list is Birch, with a, b and c missing. With `max_families=2` it's Birch, Alder, though the family with the most letters should come first. Once `it` is given the same equivalents, which neither font can use, the lists are Alder, and Alder, Birch.
- Birch is also chosen for `fr` alone with the sample "éè" that names no language. So it is when both languages give é and è the same three spellings, in different orders.

**A request within the limit is refused.** One family has U+4E00-9FFF and U+AC00-D7A3. `zh` lists the 8,105 characters from U+4E00 on. `ko` and `ko-kp` both list the 11,172 Hangul syllables, and only `ko` has their jamo as equivalents. Ask for a recommendation for all three.
- Right: 200, covered by that family. There are 19,277 different letters, and the limit is 30,000.
- Seen: 422 `too_many_letters`. Once `ko-kp` is given the same equivalents, it's 200 and covered.

### For the owner to decide
README.md or NOTES.md names each of these gaps. I tried them, and each could hurt a user.
1. **A language can be supported though its marks can't be attached.** `hi` lists क and U+093F, and a font has both, with no attachment. One check says that `hi` is supported, and that the sample "कि" in `hi` isn't. A customer who sends no sample gets no warning.
2. **Listing the pairs, as README.md advises, has a cost that no limit guards.** With 10,000 fonts that all attach the Devanagari signs, a recommendation for a Hindi of 607 letters took 2 s. With its conjuncts too, 20,000 letters in all, it ran for 60 s and got 500, with a message about a limit of 1500 ms.
3. **Allowing more characters can give a worse first suggestion.** Take the alphabets of test/real_alphabets.py and Vietnamese, in both cases and with their decomposed equivalents, and a family with U+0020-00FF. With `max_characters=70`, the first suggestion completes all 70 unsupported languages. With 100, it completes 68. With Korean's syllables and jamo recorded too, a limit of 67 gave 60 languages, though a limit of 100 found 62 characters that complete 68. The worse replies do say `cut_short`.
4. **Listing a digraph can take away an equivalent.** `hr` lists d and ž, which may be z, U+030C. A font has d, z and U+030C, attached to z, and covers the sample "dž" in `hr`. Once `hr` also lists dž, the same sample isn't covered, and U+017E is missing, until the specialist respells dž too.
5. **U+034F, the combining grapheme joiner, needs an attachment,** though it has no shape, like a variation selector. A font with a, b and U+034F doesn't cover the sample "a", U+034F, "b".

## 2027-01-08, a second review, of fe62221
I ran the server on Postgres, and looked where the first review didn't:
- Suggestions and best efforts against brute force, on 700 small catalogs with two styles, equivalents, lone marks, leads and `keep_whole`. That took in the ranking, each language's smallest set, the list's order and ties for `nearest`. I also drew each first suggestion into the fonts, and checked them again.
- Suggestions for up to 2,000 languages in 18 styles, for Vietnamese with up to four spellings of a letter, and for Korean in 20 styles.
- Catalogs of 50 to 63 MiB that are nearly all attachments, grouped in four ways, and a reply of about 40 MB of respellings.
- Where letters end in ten scripts and in emoji, misspelled, null and repeated fields, and odd characters through the database and back.
- Replacing a token 16 times at once, 24 writers racing for the last five languages, and a lead or excluded family that's removed during questions.
- Database connections killed during 2,000 writes, 400 questions at once, and callers that hang up. No write that got 204 was lost, and the 503 after a 30 s wait works.

I found no new bug. The code hasn't changed since the first review, so its bug is still open.

### More for the owner to decide
None of these breaks a rule in README.md or NOTES.md, but each could hurt a user. Each starts from an empty catalog, and all fonts and requests are regular.

6. **One symbol in a sample can cost a whole language.** Six languages list one letter each: `pl` ł, `cs` ř, `hu` ő, `ro` ș, `tr` ğ and `lt` ė. Alder has łřőș, Birch łřğ, Cedar őșė, and Dings ★. With `max_families=2`, the list is Birch, Cedar, and covers all six. Add the sample "★", and it's Alder, Birch, which loses `lt` and doesn't draw ★ either. The reply says `over_limit`, and README.md only warns that a better list may exist for `cut_short`.
7. **A language or a word can be split, though a list just as short would keep it whole.** `fr` lists a and é, and `el` lists α and β. Alder has a, α and β, Birch has é, and Cedar has a and é. For both languages the list is Alder, Birch, with French in two typefaces, where Alder, Cedar would set each in one. `keep_whole` mends that, but not words. For `el` and the sample "aé", Birch is again chosen, and the typeface changes inside the word.
8. **A few large questions shut out small ones.** The catalog has 10,000 Latin fonts of about 200 ranges, of which 200 also have Han and 200 Hangul. A recommendation for 13,000 Han characters, Korean with its jamo equivalents and three French letters takes 17 s. With four customers asking that at once, another's check of three letters waited 16 s. With eight, it got 503 after 30 s, as did two of the eight.
9. **A missing attachment is never suggested.** `yo` lists ẹ, and ẹ with U+0301. Alder has both characters and no attachment. Its designer gets no suggestion, with `search` as `best`, though one attachment would complete Yoruba. That only shows under `unsupported`.
10. **An equivalent stops working once a vowel sign follows it.** `hi` lists क, U+0958 and U+093F, and U+0958 may be क, U+093C. A font has क, U+093C and U+093F, and attaches both marks to क. It supports `hi`, but for the sample U+0958, U+093F in `hi`, U+0958 is missing.
11. **A misplaced or misspelled query parameter is ignored,** though such a field in the body gets 400. `POST /recommendations?exclude=alder` gets 200 and recommends Alder, and `?max=1` gets 200 too.
