# Notes

There are no open questions about the spec.

## Rules that must always hold

### Orders
1. The same text and context are never ordered twice for one language, even if only ledger.json is
   put back to an old copy, or two folders share it through a symbolic link.
2. A crash, or two runs at once, never loses an order or leaves one that isn't remembered.
3. Work that the game still needs is never canceled.
4. No order is placed below its vendor's minimum, or with a top-up that we didn't ask for. This is
   only about placing it, since a later cancellation or reinstatement can add a top-up to its cost.

### Translations
5. No translation that `receive` would refuse is exported, whenever it was kept. That includes one
   that has lost a placeholder, or has its unnumbered ones out of order, inside tags or not. One that
   a draft borrows has to pass both for the text that was ordered and for the line's current text.
6. A translation of outdated wording never marks the current line finished.
7. A kept translation is never lost, except to a later one.
8. `receive` takes no ' off a row's `translation`, `text` or `context` that our own sheet wouldn't
   have put there.

### Drafts
9. A draft has each current line exactly once, and each finished line just as `export` gives it.
10. Making a draft changes nothing about what we order or owe.

### Money
11. Each ordered word counts once: in exactly one price band, and as delivered, away or canceled.
12. An order never costs more than its estimate, and costs exactly that when nothing in it is
    canceled, however the settings have changed.
13. No invoice is accepted beyond what's due, and none is lost unnoticed, even with a crash, two runs
    at once or an old ledger put back.

## Other rules

These are the ones that neither SPEC.md nor README.md gives.

### Lines and words
- Every change of case, punctuation or spacing is a new wording. How "å" or a line break is stored
  isn't one, and nor is a new id.
- A word is what stands between spaces and has a letter or a digit. Placeholders aren't words,
  and one inside a word splits it, so `<b>svärd</b>et` is charged as two.
- A line with no words, such as "...", an empty one or a stage direction in angle brackets, is never
  ordered. It's finished, and is exported as it is. One that an earlier release ordered, such as
  `{{name}}`, is away until a sound row comes back for it.

### Placeholders
- A % is prose in "50 %-skada", and where it follows a digit and has a flag, as in "10%+dubbel".
  But the typo "100%säker" has a `%s`, "50 %ige" has a `%i`, and the Turkish "%50lik" has a `%50li`.
  With just one point and no space, "99%.snart" has a `%.s`.
- A % inside braces, as in `{item_%d}` or `{dag:%d}`, is part of that placeholder, which may move.
- ICU's nested plurals aren't understood, so a translation can lose them.
- `{{}}` is prose, and `{{{name}}}` has the placeholder `{name}`.
- Tags may overlap, and their names are case-sensitive. `<b/>` doesn't open `b`. Once a closing tag
  is too early anywhere in the source, it may be anywhere in the translation.

### Vendors and prices
- Each language has one vendor, and a lower-case code. A new code is a new language.
- A language's code or a vendor's name can have up to 200 bytes.
- A vendor's minimum is money, for one order, over all of that vendor's languages.
- Likeness ignores case, placeholders and the punctuation around words, but only the very same text
  is 100% alike. Of equal matches, the one that was ordered last is used.
- A line gets its first band even if a later one is cheaper. So if a vendor discounts `close` but not
  `repeat`, a repeat of a close line costs the full rate.
- Work that's still away earns no discount for a later order. An outdated translation does.
- Lines with the same wording share one item and one translation.

### Held lines
- Only a real run of `order` records that a line changed. Until then, `status` counts the change as
  today's. Days are counted in UTC. A new line hasn't changed, so it isn't held back.
- `order` counts a line as held back if it's changing often and, after the run, some language has it
  neither away nor translated. A held line's wording is still sent for another line that has it.

### Canceling and reinstating
- A cancellation goes at once, however large. A lines.csv that was cut short between rows, or in a
  row's last cell, looks like an edit, so `order` cancels the missing lines' work.
- A notice gives words and bands but no credit, which `account` shows. Canceling doesn't reprice the
  rest of the order, such as a repeat of the canceled text.
- If a line goes back to a wording whose item was canceled, the first vendor gets a notice that
  reinstates it, in its first price band. That waits for a held line, but not for the minimum.
- If a vendor is replaced while work is away, the items and their notices stay with the first vendor.
  Anyone can fill in and return the original sheet.
- Dropping a language from settings.json doesn't cancel what's away, but nothing is reinstated in it.

### Receiving and exporting
- CSV that comes in may have commas, semicolons or tabs.
- A returned row needs `item`, `text`, `context` and `translation`. A blank or refused row changes
  nothing. A translation of a canceled item is kept. The last one received replaces an earlier one.
  A cell with only spaces and invisible characters is blank.
- `receive` doesn't check the language, so it accepts French that was typed into the German sheet.
- If one of the files given to `receive` can't be read, nothing is kept from any of them.
- Each ' in a returned cell is judged by itself, so `'- Hi` loses its mark even if the cell's second
  line, `- Ho`, lacks one.
- A draft compares ids exactly, and borrows however much the text or context has changed. So an id
  that's reused for another line borrows the old line's translation.

### Accounts and invoices
- An item that's away holds back its order's fees and top-up from what's due, even if it's free.
- An invoice's amount is digits and perhaps a point, so `1.500`, `1,50`, `+1` and `1e3` are refused.
  A reference with only spaces and invisible characters is blank.
- Removing an invoice prints `Recorded`, as any amount does. Recording the amount that an invoice
  already has, or 0 for one that isn't there, isn't a change to it. One that's removed and later
  recorded again is listed last.
- `account` and `invoice` read neither settings.json nor lines.csv. They stop at an order whose items
  were edited in ledger.json so that they no longer match its estimate.

### Crashes and runs at once
- `order`, `receive` or `invoice` can exit with 2 after saving, if its files or its report can't be
  written.
- After a crash or a failure, the next of those three puts the rest of that run's files in the
  outbox, and none that were there already. One file can still come twice, under the same name, if
  a power cut undoes its move, or if a run stops while moving it to an outbox on another disk.
- `account` writes nothing, unless a run of `invoice` stopped partway. Then it first finishes that
  run's work, so that no invoice it shows can be lost unnoticed.
- Runs take turns by ledger.lock, which only the user who made it can use. Between runs it can be
  removed, so that another user can take over the folder.

### Missing, damaged and old files
- `order` stops if ledger.json is missing, or if a new file's name is already taken in the outbox or
  in ledger.pending.
- Every command but `init` stops if ledger.json has an item twice. It says which, and the file has
  to be mended or restored by hand.
- `init` leaves issued.json alone. If that file is damaged, `order`, `receive`, `account` and
  `invoice` stop.
- `status` and `export` work on an old copy of ledger.json.
- An old copy is known only by its numbers and its invoices. One that lacks just translations isn't
  noticed, and nor is one whose numbers have since been used for other orders, as after issued.json
  was deleted.
