# Notes

## Open questions
- **What if a line goes back to a wording whose order was canceled?** The spec forbids ordering it
  twice, yet it still needs a translation. So the cancellation is withdrawn: the first vendor gets a
  reinstatement notice for the same item, in its first price band. Do the vendors' terms allow that?
- **Is a vendor's minimum money or words, and is it for each language?** It's taken as money, for
  one order, over all of that vendor's languages.
- **Which placeholders does the game use?** It's taken to use `{name}`, `%s` and `<tag>`, as
  README.md describes. ICU's nested plurals aren't understood.

## Rules that must always hold
1. The same text and context are never ordered twice for one language.
2. A translation of outdated wording never marks the current line finished.
3. Each ordered word falls in exactly one price band.
4. No order goes out below its vendor's minimum, and we never pay a top-up that we didn't ask for.
5. A translation that has lost a placeholder never gets into the game.
6. Work that the game still needs is never canceled.
7. A crash, or two runs at once, never loses an order or leaves one that isn't remembered.
