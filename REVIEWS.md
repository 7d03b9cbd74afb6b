# Reviews

## 2027-01-07, at 391cab3

### Bugs, worst first

**1. `receive` drops apostrophes that the translator typed, without warning.** Order these lines in
`en`, fill in the sheet, and run `receive` and `export en`. No cell of these rows was sent with a '.

| Text | Translation typed | Exported |
|-|-|-|
| `80-talsmusik` | `'80s music` | `80s music` |
| `”10 guld”, sa han.` | `'10 gold,' he said.` | `10 gold,' he said.` |
| `”+5 styrka”, står det.` | `'+5 Strength', it says.` | `+5 Strength', it says.` |
| `Det står:⏎”+5 styrka”` | `It says:⏎'+5 Strength'` | `It says:⏎+5 Strength'` |

- Right: each is exported as it was typed (⏎ is a line break). NOTES.md has `receive` take off the '
  that a cell was given in the vendor's sheet, but these are the translation's own punctuation.
- Seen: all are `accepted`, with exit code 0, and the game gets quotations that close but never open.

**2. `order` takes minutes if a game has a few hundred long texts,** such as books. Give one vendor
five languages. Order and receive 300 lines of 1,000 words each, drawn as in test/large.sh
(`"ord" int(30000 ^ rand())`). Add 100 more such lines, and run `order`.
- Right: seconds. The same words in lines of ten take 1.5 s, and README.md gives about 30 s for a far
  larger game. It warns only of lines with tens of thousands of words.
- Seen: 299 s. With one language and 800 to 1,200 words a line, it's 54 s.

**3. Two runs at once order twice, if one reaches ledger.json through a link.** Run `init` in folder
A, and make B/ledger.json a symbolic link to A's, as two checkouts of one game might. Give both the
same settings and 5,000 lines, and each one more line of its own. Start `order` in both together.
- Right: the second run orders just its own line, as it does if it starts later, or else it refuses.
  SPEC.md says that nothing is ordered twice, and rule 7 that two runs at once lose no order.
- Seen, in 5 tries of 5: both exit with 0, and each outbox gets an "Order 1" for 10002.00 SEK. The
  ledger has only one of them, and `account` notices nothing in either folder.

**4. A tag that begins with a letter such as ö isn't taken for a tag.**

| Text | Translation | Right | Seen |
|-|-|-|-|
| `<överskrift>Kapitel ett</överskrift>` | `Kapitel eins` | Refused, as it is for `<rubrik>` and `<färg=röd>` | Accepted and exported |
| `<öppnar dörren>` | `<opens the door>` | Never ordered, like `<suckar djupt>` | Ordered as 2 words, and then refused for "an extra `<opens the door>`" |

README.md says that a translation has to keep its tags, and NOTES.md that a line that's only a stage
direction in angle brackets has no words.

### Gaps for the owner to decide

Each of these was tried. They follow README.md or NOTES.md, but could hurt.
- **A lines.csv that's cut short cancels work at once.** With only its header left, `order` canceled
  all that was away, at the 25% fee. Should a large cancellation have to be confirmed?
- **An old ledger that lacks only translations isn't noticed.** The translation was lost. Its line
  had changed, so `order` canceled the delivered item, and `account` gave 1.00 as due in place of
  4.00. A copy of the whole folder isn't noticed either, and orders the same text again.
- **A wrong sheet replaces good translations, and is reported as `corrected`.** That happened with an
  older sheet, with French in the German sheet, and with a file that was cut off in its last
  translation (`Das Tor ist ver`), where that's the last column.
- **A replaced vendor still gets reinstatements.** The line then counts as away, and the new vendor is
  never sent it. Dropping a language cancels nothing, so its work still costs the full price.
- **A broken kept translation holds back what's due, even once its line has left the game.** An order
  that cost 50.00 had 1.00 due, and `status de` no longer named the item.
- **Some placeholders can be lost:** `{player name}`, `{0:dd MMM}`, ICU plurals, `%c`, a written-out
  `\n`, and the `%+d` in `x2%+d`. The spreadsheet errors `#NV` and `Err:509` are exported.
- **Some good translations are refused:** `{chans}%ige Chance` for `{chans}% chans`, `#1!` for `Etta!`,
  and any that translates the words in `{n:plural:pil|pilar}` or `HP<max och MP>0`.
- **A draft can say something else than its line.** With its id reused, `Spring!` got `Jawohl.` And
  making `Hej!` bold puts it back in Swedish, which is the open question in NOTES.md.
- **A repeat can cost more than the line that it repeats:** 3.00 against 1.50, if only `close` has a
  discount.

### Tried, with nothing wrong
- Drafts of changed, renamed and empty lines, which wrote nothing. 60,000 random texts and contexts
  made of quotes, separators, formula signs and line breaks, sent back as they were and exported.
- The edges of each band, of a hold and of what's due. Odd amounts, references, settings and headers.
- ledger.json, issued.json and a returned sheet with all its columns, cut at every byte. The same
  sheet twice, the wrong file, pipes, and each of the folder's files and folders as a link. A linked
  outbox/VENDOR is refused before anything is ordered.
- Six orders and six invoices at once in one folder, and 21 runs of `order` killed at random.
- 100,000 lines in ten languages: under 5 s a command, but 57 s to order once half were replaced.
