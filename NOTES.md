# Notes

## Open questions about the spec
- **How much is "the required growth"?** The spec gives no figure. It's 40% unless `--growth` says otherwise. It's counted in characters of a branch's own wording, so neither the marks nor inserted values count toward it.
- **Where do a branch's marks go?** One pair goes around the whole message, so whichever branches are chosen, the screen shows exactly one opening and one closing mark. A pair inside each branch would make one sentence look like joined fragments.
- **Which message format?** The spec names none. It's ICU MessageFormat with tags, as FormatJS reads it, in a JSON catalog.

## Rules that must always hold
1. Placeholders, branch selectors and tags stay exactly as they were, and in the same order.
2. Every possible branch grows by at least the required amount.
3. Whichever branches are chosen, a message shows one opening mark, which no other message has, and one closing mark.
4. A message whose closing mark is missing is reported as possible clipping.
5. A value that was inserted in a message is never reported as untranslated text.
6. A screen of whole messages, each in its own place, gets no findings.
7. The English catalog is never overwritten, and a catalog with a broken message gives no output.
