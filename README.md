# batches

`batches` is a command for a Swedish game studio whose writers keep changing the dialogue while outside
vendors translate it. It orders only the text that hasn't already been sent, takes a discount on lines
that resemble earlier ones, and waits until there's enough work for each vendor's minimum. It cancels
work that's no longer needed, checks the placeholders in what comes back, and checks invoices against
what each order has cost.

## The words that it uses

- A **line** of the game has an id, a text and a context. The text and context are its **wording**.
- An **item** is one wording that has been ordered in one language. It has a number on its order sheet.
- A translation is **sound** if it passes the checks under "What a translation has to keep".
- An item is **away** while the vendor still owes a sound translation of it, and so is its line.
- A line is **finished** once its current wording has a sound translation. A translation of a wording
  that has left the game is **outdated**.
- A line that's still to be sent is **held** if it has changed too often lately to be worth sending
  yet. Otherwise it's **waiting** for the next order.
- The **ledger** is the file that remembers every item, translation and invoice.

## From an order to an invoice

Build the program, and make a copy of the example game, which has five lines and two vendors:

    stet build -o tmp/batches
    export PATH="$PWD/tmp:$PATH"
    cp -r example tmp/game && cd tmp/game

Start a ledger, which you do once for each game, and place the first order. German and French go to
nordord, and Japanese waits for kotoba's minimum. You send the files in outbox/ to the vendor yourself.

    $ batches init
    $ batches order
    Order 1 to nordord: 36 words, 54.50 SEK
    Waiting for kotoba's minimum: 18 words, 36.76 EUR short
    Wrote outbox/nordord/order-0001-de.csv
    Wrote outbox/nordord/order-0001-estimate.txt
    Wrote outbox/nordord/order-0001-fr.csv

The vendor fills in a sheet's `translation` column and sends it back. The example comes with such a
sheet, in which one row is still blank and one has lost a placeholder. The other three are kept.

    $ batches receive returned-de.csv
    returned-de.csv: 3 accepted, 1 refused, 1 blank
      row 3, item 2: the translation is missing {name}
    (exit code 1)

Now a writer changes a word. That line's French is still away, so the next run cancels it. The new
wording is too little work for an order of its own.

    $ sed -i.bak s/staden/byn/ lines.csv
    $ batches order
    Notice 1 to nordord: cancel 1 item
    Waiting for nordord's minimum: 18 words, 28.40 SEK short
    Waiting for kotoba's minimum: 18 words, 36.76 EUR short
    Wrote outbox/nordord/notice-0001-cancel.csv

`status` counts the lines in each state, or lists one language's unfinished lines. `export` prints the
finished ones for the game.

    $ batches status
    language  finished  away  held  waiting
    de               2     2     0        1
    fr               0     4     0        1
    ja               0     0     0        5
    $ batches status de
    gate.closed  waiting
    home.hello   away in order 1, as item 2
    smith.price  away in order 1, as item 3
    $ batches export de
    id,text
    smith.yes,Klar.
    guard.yes,Klar.

Then nordord bills the whole estimate, though much of the order is still away. That invoice is refused,
and one for just the delivered work is recorded.

    $ batches account 1
    language  band    state      words    SEK
    de        new     delivered     10  15.00
    de        new     away           7  10.50
    de        repeat  delivered      1   0.45
    fr        new     away           8  13.20
    fr        new     canceled       9   3.71
    fr        repeat  away           1   0.50
    top-up                               6.64
    total                           36  50.00
    $ batches invoice 1 F-17 54.50
    Refused invoice F-17 for order 1: due would be -39.05 SEK
    (exit code 1)
    $ batches invoice 1 F-17 15.45
    Recorded invoice F-17 for order 1: due is 0.00 SEK

`order` takes `--dry-run` to change nothing, `--top-up` to send small batches and pay the minimum,
and `--no-hold` to send held lines. The exit code is 1 if `receive` refused a row or `invoice` refused
an invoice, as marked above, and 2 if a command couldn't be carried out.

## The working folder

- **lines.csv** is the writers' current text, in UTF-8, with the columns `id`, `text` and `context`.
- **settings.json** gives each vendor's minimum for an order, rate per word for each language, and
  percentage off in each band (none unless given). Its `cancel_fee` is the whole percentage that it
  charges for canceled work (0 unless given). A line is held back while it has changed `changes`
  times in the last `days` days (2 in 7 unless given). See example/settings.json.
- **ledger.json** remembers every order, translation and invoice. Back it up. Don't let an earlier
  release `order` or `receive` here, since it would drop the prices and the invoices. If it's a
  symbolic link, `order` (even a dry run), `receive`, `account` and `invoice` exit with 2 and change
  nothing, though `status` and `export` work. Share the whole folder instead. That can be reached
  through a link, and outbox/ can be one.
- **ledger.pending/** has the files that are on their way to the outbox. Leave it alone, and keep it
  with ledger.json.
- **issued.json** has the numbers of the last order and notice, and every change to an invoice. Leave
  it as it is when you restore ledger.json. A folder that lacks it gets one from its next real
  `order`, `receive` or `invoice`.
- **outbox/VENDOR/** gets the files for you to send: order sheets, estimates, and notices that cancel
  items or reinstate them. You can move them away once they're sent.

## Price bands

Each ordered line is in one band, which decides its discount.

| Band | The line |
|-|-|
| exact | has the same text as one that's been translated for another context |
| repeat | has the same text as one higher up in the same sheet |
| close | is 85% to 99% like a translated line |
| similar | is 75% to 84% like one |
| new | is none of those |

The first band that fits applies. Likeness is the share of the longer line's words that need no
edit, and the sheet shows the earlier translation beside the line.

## What a translation has to keep

Placeholders are `{name}` and `{{name}}`, tags such as `<b>` and `</b>`, colors such as `<#ff0000>`,
and `%s`, `%d`, `%f`, `%i`, `%u` and `%x`, also as `%1$s`, `%.2f`, `%+d`, `%-10s` or `%ld`. Straight
after a digit, as in "50%ige", `%i`, `%u` and `%x` are prose. So is a % with more than one point, as in
"99%...snart". A tag's name begins with a to z, å, ä or ö, in either case, so `<épée>` is prose.

A translation has to have each placeholder as often as its source does, and no others. Unnumbered ones
such as `%s` and `{}` have to stay in order, and a tag that holds one, such as `<color=%s>`, is itself
unnumbered. Other tags, such as `<sprite=3>` and `<sprite=%1$d>`, may move. After that, `receive`
refuses:
- **A spreadsheet error,** unless the source begins with `#`. That's a cell which, trimmed, is `#N/A`,
  or begins with `#`, has no space and ends in `?` or `!`.
- **A lone %,** which is neither doubled nor in a placeholder, if the source has `%%` and no lone %.
- **A closing tag that's too early,** since no tag of its name is open, unless it's also too early in
  the source. `<color=red>` and `<#ff0000>` both open `color`.

**For writers:** `<suckar djupt>` is a tag and is never translated, so put stage directions in
parentheses.

**For translators:** our sheets put a ' before a cell that a spreadsheet would run or convert, such
as `- Hello!` or `1/2`. `receive` takes a ' off only where a sheet would have put one, so `'80s music`
is kept as typed. But `'+5 Strength'` looks just like a marked cell, and loses its first '. To keep
it, type `''+5 Strength'`. The same goes for a ' between a line break, tab, comma or semicolon and
one of `+-=@`. A translation that's already kept doesn't change until its sheet is received again.

An older ledger may have a translation that `receive` would now refuse, or take as blank. It stays
there, but finishes no line and is never a match, and its item is neither canceled nor ordered again.
`status` counts the line as away, and `status de` says why. To mend it, `receive` a sound row for
that item.

## A draft for test builds

`export de --draft` prints `id,text` with a row for every current line, in the writers' order:
- A finished line has what `export de` gives it.
- A line that's away, held or waiting borrows the translation of an item that was ordered in that
  language under its id, even one that came back outdated or after a cancellation. Of several, the
  item with the highest number is used.
- A line with nothing to borrow has its current Swedish text.

**Only the id on the order sheet counts.** A line borrows nothing from before it was renamed, or from
an item that it shared under another line's id.

A translation is passed over if `receive` would refuse it, either for the text that was ordered or
for the line's current text. So if a writer adds `{name}` to a line, it's in Swedish until there's a
translation that has `{name}`. A draft saves nothing, and works on an old copy of the ledger.

## Accounts and invoices

`account` shows what each order costs and what's due, and `account 1` shows order 1 in detail.

An item is **delivered** if it has a sound translation, even one that's outdated or came after a
cancellation. Otherwise it's **canceled** or **away**. An order's **cost** is the price of what's
delivered and away, and the vendor's fee on the rest. It's topped up to the minimum, unless every item
is canceled. All of that goes by the terms that the order was placed on, whatever the settings are now.

**Due** is the cost less the order's invoices, but while any item is away it's only what's delivered
less the invoices. It can be negative, as after a reinstatement. An invoice is refused if it would
raise the order's invoices and leave due below zero. The same order and reference again replaces the
amount, and 0 removes the invoice. A reference is compared exactly, and can serve several orders.

Orders from earlier releases have no prices, so `account` only names them and they take no invoices.

## If ledger.json is an old copy

If ledger.json lacks an order, a notice, an invoice or a change to one, `order`, `receive`, `account`
and `invoice` exit with 2 and change nothing, and so does a dry run. Put the newer ledger back if you
can.

If it's lost, you can go on deliberately:
1. Move the lost orders' and notices' files out of outbox/ and ledger.pending/, if any are there.
2. Note the invoices that issued.json lists, and then delete it.
3. Run `order --dry-run`, and then `order`. Whatever was ordered since the copy is ordered again, and
   the numbers of orders, notices and items are used again. So settle with the vendors what they
   already have before you send the new files, and have them return only the new sheets.
4. Record the lost invoices again, once their work has been received.

## Limits

- With 100,000 lines in ten languages, a command takes 1 to 8 seconds and up to 1.8 GB of memory.
  Ordering after half of them were rewritten takes about 30 seconds. A single line with tens of
  thousands of words or tags adds seconds of its own.
- `order` can take minutes if the game has hundreds of long texts, such as books of 1,000 words, or
  tens of thousands of lines from one pattern, such as descriptions that differ only in their numbers.
- `[b]`, `$name`, `%c` and `</>` aren't checked, and nor are braces with a space inside, such as
  `{player name}` or `{{ name }}`. A translation can lose any of them.
- The default hold never holds anything if `order` runs only once a week, since each run records at
  most one change to a line.
- A tab-separated lines.csv has to have its quotes escaped as in any CSV file, so `"Hej"` is written
  `"""Hej"""`. Otherwise the quotes can be dropped, or several rows joined, without warning.
- Restoring the whole folder can't be noticed, since issued.json goes back too.
- Runs take turns only within one folder, so don't share ledger.json by a hard link or a copy, which
  isn't noticed.

## What's proved, and what's only tested

The proofs are about what one run decides from the ledger, lines and settings that it has read. What
the files and reports then contain is only tested. The proofs say nothing of a run that panics or runs
out of memory.

These rules are proved:
- **Ordering once.** The ledger never has a text and context twice for one language, and never
  forgets an item. A run's orders hold just the items that it adds to the ledger, and each order's
  files are queued to be written.
- **Ordering everything.** After a run, each line that has words and isn't held back is translated
  or away in every language of every vendor, or is in a batch that's below its vendor's minimum. No
  other line is ordered. A line is held exactly when enough of its changes are recent, counting one
  that's still to be recorded. Recording them is only tested.
- **Finished lines.** A line with words is finished exactly when there's a returned translation of
  its current text and context in that language, and it passes the checks that `receive` makes today.
  One that fails them leaves the line away, and isn't offered as a match. A translation is filed
  only under the wording that came back beside it, and only a later one replaces it. But putting back
  an old ledger.json can lose translations unnoticed.
- **Drafts.** A draft has each current line once, in order, and a finished one has its finished text.
  Any other has the translation of its highest item that isn't passed over, or Swedish if there's
  none. So each row is the line's own text, or passes `receive`'s checks for it. Making a draft writes
  no file. That an item is kept with the id on its order sheet is only tested.
- **Bands and prices.** Each language and band has as many words in an order's estimate as in its
  lines, in one row. That row's price is its words times that language's own rate, less that band's
  discount, rounded half up. Counting a line's words and choosing its band are only tested.
- **Minimums.** An order's estimate is its rows' prices or the vendor's minimum, whichever is more,
  and has a top-up only if one was allowed. A cancellation can still add a top-up to its cost.
- **Placeholders.** A translation passes the placeholder check exactly when it has each one as often
  as its source does, no others, and the unnumbered ones in order, counting each tag that holds one.
  Every translation that finishes a line has passed. Finding the placeholders in a text, or in a tag,
  is only tested.
- **Cancellations.** A run never cancels an item whose wording a current line has, even a held one.
  It cancels every other item, unless a translation has been kept for it, even a broken one. Each item
  that it cancels or reinstates is in a notice to the vendor who was sent it, and a notice lists
  nothing else.
- **Costs.** Each order's estimate, currency, minimum and fee are kept as it's placed, and no command
  changes them. An account that's worked out from them never costs more than that estimate, and costs
  exactly that if no item is canceled. Its prices, fees, top-up and what's due follow the rules above.
- **Counting words once.** In an order's account, each of its items' words is delivered, away or
  canceled, as the item is, in the row for its language and band.
- **Invoices.** One that raises an order's invoices is recorded only if that much is due, so they're
  then within the estimate. One that's lowered, or is within what's due, isn't refused as too much. A
  refusal changes nothing, and nor does the same invoice again. An account has each invoice at its
  latest amount, and no command drops one from the ledger's record.
- **Writing.** A sheet, estimate or notice is written only after it's been saved in the ledger. Files
  go to the outbox only once the saved ledger has none left to write. A dry run takes neither step.
  Nothing is written except by saving a change to the ledger in this way, or by `init`.
- **Old copies.** A ledger that lacks an order, a notice or an invoice's change that issued.json
  records is never changed or ordered from. issued.json is brought up to date after the ledger is
  saved, and before any vendor's file is written or a change is reported as done.
- **Links.** The ledger is changed or ordered from only after a look for a symbolic link has found
  none. That it's ledger.json that's looked at is only tested.

Since ledger.json could have been edited, two things are checked on every use. Loading it checks that
nothing is ordered twice, and working out an account checks that each row has just the words and the
amount of the estimate. That an unedited ledger always passes the second check is only tested.

The rest is only tested:
- **Reading text.** Tests cover finding placeholders, counting words, putting "å" and line breaks in
  one form, and choosing a line's match and band. The search is compared with trying every earlier line.
- **Returned cells.** Tests cover recognizing a blank cell, a spreadsheet error, a lone % and a closing
  tag that's too early. `receive` takes off just the ' marks that our own sheet would have put there.
- **Saved files.** ledger.json and issued.json are read back just as they were saved, and `init` never
  replaces a ledger. Every rule that spans several runs relies on both.
- **Numbering.** Each order and notice gets the next number, and a ledger's last order is found
  correctly. Noticing an old copy relies on both.
- **Files and reports.** Tests cover reading each file, and laying out and addressing the sheets,
  estimates, notices and reports. That includes the counts of held lines, and what `export` prints,
  with or without `--draft`.
- **Accounts.** The table of all orders gathers each order's items and adds up its totals, and invoices
  are listed in order. `account` refuses an old copy or a link.
- **The command line.** It hands the proved rules the right lines, settings, options and day.
- **Failures.** A kill, a power cut, a failing disk or two runs at once can't lose an order, place it
  twice or make the ledger look like an old copy. Each file reaches the outbox once, even when an
  earlier ledger is put back, apart from the exception in NOTES.md.
- **Failures and invoices.** None of those failures, even with an earlier ledger put back, loses an
  invoice unnoticed once a command has shown it. Two invoices at once can't together pass what's due.

Generated histories of edits, orders, returns, drafts and invoices are also compared with a plain
model, both in memory and through the command line. They have two vendors with their own rates,
discounts and minimums, fees that change, languages that move, careless translators, and broken
translations that are already in the ledger.

## Working on it

`stet prove` proves the rules, and `stet test --scripts` runs every test. Each module's tests are beside
it in src/, and share the helpers in src/fixtures.tests. The tests in src/scenes/ run whole commands,
with a file for each subject, and share the helpers in src/main.tests. The plain model is in
src/model.tests. The scripts in test/ run the built program, and one of them runs the example on this
page. NOTES.md has the rules that must always hold, and the finer ones that this page leaves out.
