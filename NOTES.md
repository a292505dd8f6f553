# Notes

## Open questions
SPEC.md is a short brief. These are the readings that were chosen where it's silent.
- **May one language be split among the families of a fallback list?** Yes, letter by letter. Each letter still comes from one family in every requested style, so that bold matches regular.
- **Is Unicode's own equivalence used?** No. "é" and "e" + U+0301 are the same letter only in a language whose specialist says so. A sample uses the equivalents of the one language that it names, so Romanian's ş for ș never reaches a Turkish text.
- **Which spelling's characters are reported as missing?** The one that was written, in the language's letters or in the sample.
- **What does a second mark attach to?** The letter, like the first. Attaching a mark to a mark isn't recorded.
- **Does a character that a designer adds come with its attachments?** Yes. A suggestion takes it that a new mark is attached to the letters that need it, and that a new letter takes its marks.

## Rules that must always hold
1. A letter and its attached marks always come from the same font, and that font can attach them.
2. A family supports a language only if every style that I asked for does.
3. Missing characters are reported as exact code points, once each, in order of first appearance.
4. If I'm told that a fallback list covers my request, it does, and I'm not sold more families than I need.
5. If I draw the characters that were suggested, the languages that they were to complete are supported.
6. Only foundry staff change fonts, and only specialists and staff change languages.
