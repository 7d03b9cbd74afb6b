# batches

Orders only the game text that translators haven't already been sent. It holds back lines that keep
changing, discounts those that resemble earlier ones, waits for each vendor's minimum, cancels what
changes while it's away, and checks the placeholders in what comes back.

## Try it

    stet build -o tmp/batches
    cp -r example tmp/game && cd tmp/game

    ../batches init       # once for each game
    ../batches order      # orders German and French; Japanese waits for its vendor's minimum
    cp outbox/nordord/order-0001-de.csv back.csv    # now fill in its translation column
    ../batches receive back.csv
    ../batches status     # counts the lines that are finished, away, held and waiting
    ../batches status de  # lists the unfinished ones
    ../batches export de  # prints the finished ones, as id,text

`order` takes `--dry-run` to change nothing, `--top-up` to send small batches and pay the minimum,
and `--no-hold` to send lines that are still changing. The exit code is 1 if `receive` refused a row
(it keeps the others), and 2 if a command couldn't be carried out.

## The working folder

- **lines.csv** is the writers' current text, in UTF-8, with the columns `id`, `text` and `context`.
- **settings.json** gives each vendor's minimum for an order, rate per word for each language, and
  percentage off in each band (none unless given). A line is held back while it has changed
  `changes` times in the last `days` days (2 in 7 unless given). See example/settings.json.
- **ledger.json** remembers every order and translation. Back it up.
- **outbox/VENDOR/** gets the files for you to send: order sheets, estimates, and notices that cancel
  items or reinstate them. You can move them away once they're sent.

| Band | The line |
|-|-|
| exact | has the same text as one that's been translated for another context |
| repeat | has the same text as one higher up in the same sheet |
| close | is 85% to 99% like a translated line |
| similar | is 75% to 84% like one |
| new | is none of those |

The first band that fits applies. Likeness is the share of the longer line's words that need no
edit, and the sheet shows the earlier translation beside the line.

Placeholders are `{name}` (with no spaces), tags such as `<b>` and `</b>`, and `%s`, `%d` and `%f`,
also as `%1$s` or `%.2f`. A translation has to have each one as often as its source does, and no
others. Unnumbered ones such as `%s` have to stay in order.

## What's proved, and what's only tested

Proved:
- An order never has a text and context that the ledger already has for that language. The ledger
  remembers all that's ordered, and refuses a second copy, which is also checked on every load.
- A line with words is finished exactly when there's a returned translation of its current text and
  context in that language. A translation is filed only under the wording that came back beside it.
- A language's words are each added up in their own band and no other, and an estimate's bands have
  as many words as its order. A band's price is words times the discounted rate, rounded half up.
- An order's total is never below the vendor's minimum, and has a top-up only if one was allowed.
  A batch waits only if it's below the minimum.
- A translation is refused if it lacks a placeholder that was found in its source.
- An item is canceled exactly when it's away and no current line has its wording.

Only tested:
- Finding placeholders, counting words, and choosing a line's match and band. The search is compared
  with trying every earlier line.
- That all unsent work does get ordered, and when lines are held back or reinstated. Generated
  histories of edits and returns are compared with a plain model.
- The command line, reading and writing each file, and handing the proved rules the right lines,
  rates and discounts.
- That a kill, a power cut, a failing disk or two runs at once can't lose an order or place it twice.

With 100,000 lines in ten languages, a command takes 2 to 8 seconds and up to 1.8 GB of memory.
Ordering after half of the lines were rewritten takes about 30 seconds.
