# Reviews

## 2027-01-07, at 391cab3

### Bugs, worst first

**1. `receive` drops apostrophes that the translator typed, without warning.** Order these lines in
`en`, fill in the sheet, and run `receive` and `export en`. No cell of these rows was sent with a '.

| Text | Translation typed | Exported |
|-|-|-|
| `80-talsmusik` | `'80s music` | `80s music` |
| `”10 guld”, sa han.` | `'10 gold,' he said.` | `10 gold,' he said.` |
| `”+5 styrka”, står det.` | `'+5 Strength', it says.` | `+5 Strength', it says.` |
| `Det står:⏎”+5 styrka”` | `It says:⏎'+5 Strength'` | `It says:⏎+5 Strength'` |

- Right: each is exported as it was typed (⏎ is a line break). NOTES.md has `receive` take off the '
  that a cell was given in the vendor's sheet, but these are the translation's own punctuation.
- Seen: all are `accepted`, with exit code 0, and the game gets quotations that close but never open.

**2. `order` takes minutes if a game has a few hundred long texts,** such as books. Give one vendor
five languages. Order and receive 300 lines of 1,000 words each, drawn as in test/large.sh
(`"ord" int(30000 ^ rand())`). Add 100 more such lines, and run `order`.
- Right: seconds. The same words in lines of ten take 1.5 s, and README.md gives about 30 s for a far
  larger game. It warns only of lines with tens of thousands of words.
- Seen: 299 s. With one language and 800 to 1,200 words a line, it's 54 s.

**3. Two runs at once order twice, if one reaches ledger.json through a link.** Run `init` in folder
A, and make B/ledger.json a symbolic link to A's, as two checkouts of one game might. Give both the
same settings and 5,000 lines, and each one more line of its own. Start `order` in both together.
- Right: the second run orders just its own line, as it does if it starts later, or else it refuses.
  SPEC.md says that nothing is ordered twice, and rule 7 that two runs at once lose no order.
- Seen, in 5 tries of 5: both exit with 0, and each outbox gets an "Order 1" for 10002.00 SEK. The
  ledger has only one of them, and `account` notices nothing in either folder.

**4. A tag that begins with a letter such as ö isn't taken for a tag.**

| Text | Translation | Right | Seen |
|-|-|-|-|
| `<överskrift>Kapitel ett</överskrift>` | `Kapitel eins` | Refused, as it is for `<rubrik>` and `<färg=röd>` | Accepted and exported |
| `<öppnar dörren>` | `<opens the door>` | Never ordered, like `<suckar djupt>` | Ordered as 2 words, and then refused for "an extra `<opens the door>`" |

README.md says that a translation has to keep its tags, and NOTES.md that a line that's only a stage
direction in angle brackets has no words.

### Gaps for the owner to decide

Each of these was tried. They follow README.md or NOTES.md, but could hurt.
- **A lines.csv that's cut short cancels work at once.** With only its header left, `order` canceled
  all that was away, at the 25% fee. Should a large cancellation have to be confirmed?
- **An old ledger that lacks only translations isn't noticed.** The translation was lost. Its line
  had changed, so `order` canceled the delivered item, and `account` gave 1.00 as due in place of
  4.00. A copy of the whole folder isn't noticed either, and orders the same text again.
- **A wrong sheet replaces good translations, and is reported as `corrected`.** That happened with an
  older sheet, with French in the German sheet, and with a file that was cut off in its last
  translation (`Das Tor ist ver`), where that's the last column.
- **A replaced vendor still gets reinstatements.** The line then counts as away, and the new vendor is
  never sent it. Dropping a language cancels nothing, so its work still costs the full price.
- **A broken kept translation holds back what's due, even once its line has left the game.** An order
  that cost 50.00 had 1.00 due, and `status de` no longer named the item.
- **Some placeholders can be lost:** `{player name}`, `{0:dd MMM}`, ICU plurals, `%c`, a written-out
  `\n`, and the `%+d` in `x2%+d`. The spreadsheet errors `#NV` and `Err:509` are exported.
- **Some good translations are refused:** `{chans}%ige Chance` for `{chans}% chans`, `#1!` for `Etta!`,
  and any that translates the words in `{n:plural:pil|pilar}` or `HP<max och MP>0`.
- **A draft can say something else than its line.** With its id reused, `Spring!` got `Jawohl.` And
  making `Hej!` bold puts it back in Swedish, which is the open question in NOTES.md.
- **A repeat can cost more than the line that it repeats:** 3.00 against 1.50, if only `close` has a
  discount.

### Tried, with nothing wrong
- Drafts of changed, renamed and empty lines, which wrote nothing. 60,000 random texts and contexts
  made of quotes, separators, formula signs and line breaks, sent back as they were and exported.
- The edges of each band, of a hold and of what's due. Odd amounts, references, settings and headers.
- ledger.json, issued.json and a returned sheet with all its columns, cut at every byte. The same
  sheet twice, the wrong file, pipes, and each of the folder's files and folders as a link. A linked
  outbox/VENDOR is refused before anything is ordered.
- Six orders and six invoices at once in one folder, and 21 runs of `order` killed at random.
- 100,000 lines in ten languages: under 5 s a command, but 57 s to order once half were replaced.

## 2027-01-08, at 417e207

The code hasn't changed since the review above, so its bugs stand, and these are numbered after them.

### Bugs, worst first

**5. Unnumbered placeholders can change places if one is inside a tag.** Order these lines in `de`,
fill in the sheet, and run `receive` and `export de`.

| Text | Translation |
|-|-|
| `Tryck <sprite=%d> för att prata med %s.` | `Um mit %s zu reden, drücke <sprite=%d>.` |
| `<color=%s>Svärdet</color> kostar %d guld.` | `%d Gold kostet <color=%s>das Schwert</color>.` |
| `Tryck <sprite={}> för att prata med {}.` | `Um mit {} zu reden, drücke <sprite={}>.` |

- Right: each is refused, as `%d Gold kostet %s.` is for `%s kostar %d guld.` README.md says that
  unnumbered placeholders have to stay in order. The game would hand a number to `%s`.
- Seen: all three are `accepted` and exported.

**6. An ellipsis after a percentage is taken for a placeholder,** if s, d or f comes next.

| Text | Translation | Seen |
|-|-|-|
| `Laddar 99%...snart klart!` | `Lade 99%... gleich fertig!` | Refused: "is missing %...s" |
| `Jag är säker till 100%...fast kanske inte.` | `Ich bin zu 100% sicher... oder auch nicht.` | Refused: "is missing %...f" |
| `Laddar 99%...klart!` | `Lade 99%...fertig!` | Refused: "has an extra %...f" |

- Right: each is accepted. It's ordinary prose, and `%...s` is neither a printf format nor one of
  README.md's placeholders. NOTES.md excuses "100%säker", but that has a real `%s`.
- The first two lines stay away, since their translations have no reason to have those characters.

**7. `order` takes minutes for short lines that come from one pattern with several blanks,** such as
item descriptions. Give one vendor ten languages. Order and receive 20,000 lines of
`Styrka N, smidighet N, visdom N, tur N och rustning N.`, with each N drawn from 1 to 20. Add 20,000
more, and run `order`.
- Right: seconds. README.md gives about 30 s for 50,000 new lines in a game of 100,000. Unlike in
  bug 2, these have only 11 words each.
- Seen: 253 s, where the first order took 1 s. Half as many lines take 64 s. A pattern of 13 words
  with eight such blanks took 173 s.

### Gaps for the owner to decide

Each of these was tried. They follow README.md or NOTES.md, or those don't say, but they could hurt.
- **One word can bring back a whole minimum, unannounced.** With a minimum of 500 and no fee, a
  canceled order of 600 words cost 0.00. Once the line `Ja` was put back, `order` said only
  "reinstate 1 item", and the cost was 500.00, of which 499.00 was a top-up. A vendor who returns that
  one canceled word makes 500.00 due. Rule 4 says that we never pay a top-up that we didn't ask for.
- **The default hold never holds anything if `order` runs once a week.** With the ledger's dates moved
  back seven days between runs, a line that changed each time was canceled and ordered four times.
- **A space added at a line's end cancels it and orders it again at the full rate:** 5.00 for 4.00.
- **A sheet that's lost before it's sent can't be written again.** Its lines stay away.
- **The sheet's own ' can reach the game.** `- Hej!` is sent as `'- Hej!`. A translator who keeps the
  mark but changes the dash has `'– Hallo!` exported. This is the other side of bug 1.
- **`Sant`, `Falskt` and `1 maj` get no ',** though `True` and `1/2` do. If a Swedish spreadsheet
  converts them, their rows won't match the order. There was no spreadsheet here to try that with.
- **More markup can be lost:** the `</>` of `<Bold>Hej</>`, `<0>…</0>`, `[b]…[/b]`, `$name` and `%%`.
- **These translations finish a line:** the Swedish text itself, `??`, `<b></b>` for `Hej <b>du</b>`,
  `Hallo {name}}!`, and one with `%d% damage` for `%d procent`, where printf would see a second `% d`.
- **A tab-separated lines.csv whose quotes aren't escaped loses text silently.** `"Hej"` is read as
  `Hej`, and a quotation that opens in one row and closes two rows on makes the three into one line.
- **Two exports joined into one lines.csv** have the second header ordered as the line `text`.
- **An invoice counts twice if it's typed as `F-1` and as `f-1`,** while enough is due.
- **After going on without a lost ledger,** an old French sheet was accepted as German, since its item
  number had been used again. And the dry run passes if the old files are still in the outbox, though
  `order` then stops.
- **With the outbox on another disk, a file that was already sent can come again** after a failed run.

### Tried, with nothing wrong
- 3,879 runs of `order` with a kill, an I/O error or a full disk at each file call in turn, with the
  outbox on the same disk and on another. After the next run the ledger was right and no file was
  lost. On the same disk none came twice.
- The band, likeness and match of 3,000 lines with many ties, against a separate model.
- Folders made by three earlier releases (006dcc3, 009ad57 and 8654380), with canceled work and broken
  translations. The last of them refuses to order in today's folder.
- lines.csv in Windows-1252 or UTF-16, or with lone CRs, `sep=;`, a short row or a column twice, is
  refused. Unnamed columns are ignored.
- The largest rate and minimum, a rate that's too fine or given twice, one item twice in a sheet, and
  `export` to a full disk, which exits with 2.
