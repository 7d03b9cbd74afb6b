// What `receive` keeps and refuses, and what it says.
import server/scenarios { CommandResult, run_command, write_file }
import ../main { german, in_studio, order_texts, output_of, receive_rows, refusal, two_lines }

with scenarios

test "a missing placeholder is reported, and the row can be sent again" {
  in_studio(() => {
    _ = output_of("order")
    write_file("bad.csv", german.replace(`daheim, {name}`, "daheim"))
    expect run_command("receive bad.csv") == CommandResult {
      exit_code: 1,
      stdout: "bad.csv: 1 accepted, 1 refused\n  row 3, item 2: the translation is missing \{name}\n",
    }

    expect output_of("receive back.csv") == ["back.csv: 1 unchanged, 1 accepted"]
  })
}

test "each refusal is explained, and sets the exit code even if a later file is sound" {
  sheet = """
    item,context,text,translation
    9,Mor,Hej,Hallo
    1,Mor,Hej,Hallo
    3,,%s har %d liv,%s hat %d %d Leben
    3,,%s har %d liv,%d Leben hat %s
    3,,%s har %d liv,
    3,,%s har %d liv,%s hat %d Lieben
    3,,%s har %d liv,%s hat %d Leben
    """
  in_studio(() => {
    write_file("lines.csv", "{two_lines}\nlives,%s har %d liv,")
    _ = output_of("order")
    write_file("bad.csv", sheet)
    outcome = run_command("receive bad.csv back.csv")
    expect outcome.exit_code == 1
    expect outcome.stdout.lines() == [
      "bad.csv: 4 refused, 1 blank, 1 accepted, 1 corrected",
      "  row 2, item 9: no such item was ordered",
      "  row 3, item 1: the text or context isn't what was ordered",
      "  row 4, item 3: the translation has an extra %d",
      "  row 5, item 3: the translation has unnumbered placeholders in another order",
      "back.csv: 2 accepted",
    ]
    expect output_of("export de")[3] == "lives,%s hat %d Leben"
  })
}

test "if one file can't be read, none is received" {
  in_studio(() => {
    _ = output_of("order")
    expect run_command("receive back.csv lines.csv")
      == refusal("lines.csv: there's no column named item")
    expect output_of("receive back.csv") == ["back.csv: 2 accepted"]
  })
}

// Each line's text, and its translation in a first and a second sheet.
const tricky_lines: List<(Text, Text, Text)> = [
  ("Du har %i pilar", "Du hast Pfeile", "Du hast %i Pfeile"),
  (`Hej {{name}}`, `Hallo {name}`, `Hallo {{name}}`),
  ("- Vem där?", "#NAME?", "- Wer da?"),
  ("%d%% klart", "%d% fertig", "%d Prozent fertig"),
  ("<b>Nej</b>", "</b>Nein<b>", "<b>Nein</b>"),
  ("<#ff0000>Fara</color> %02x", "Gefahr</color> %02x", "<#ff0000>Gefahr</color> %02x"),
  ("50 % chans", "50%ige Chance", "50%ige Chance"),
]

test "a translation that would be broken in the game is refused, and a mended one is accepted" {
  var attempts = List<(Int, Text, Text)>(), corrections = List<(Int, Text, Text)>()
  for at, (text, attempt, mended) in tricky_lines {
    attempts.push((at + 1, text, attempt))
    corrections.push((at + 1, text, mended))
  }

  in_studio(() => {
    expect order_texts(tricky_lines.map(line => copy line.0))
      == ["Order 1 to nordord: 11 words, 16.50 SEK"]
    expect receive_rows(attempts) == [
      "back.csv: 6 refused, 1 accepted",
      "  row 2, item 1: the translation is missing %i",
      `  row 3, item 2: the translation is missing {{name}}`,
      "  row 4, item 3: the translation is a spreadsheet error",
      "  row 5, item 4: the translation has a lone %",
      "  row 6, item 5: the translation has </b> too early",
      "  row 7, item 6: the translation is missing <#ff0000>",
    ]
    expect output_of("export de") == ["id,text", "7,50%ige Chance"]
    expect receive_rows(corrections) == ["back.csv: 6 accepted, 1 unchanged"]
  })
}

test "a tag that holds an unnumbered placeholder has to stay in order, and other tags may move" {
  texts: List<Text> = [
    "Tryck <sprite=%d> för att prata med %s.",
    "<color=%s>Svärdet</color> tillhör %s.",
    `Ge <sprite={}> till {}.`,
    "Ge <size=120%><sprite=3></size> till %s.",
  ]
  in_studio(() => {
    expect order_texts(texts) == ["Order 1 to nordord: 11 words, 16.50 SEK"]
    expect receive_rows([
      (1, texts[0], "To talk to %s, press <sprite=%d>."),
      (2, texts[1], "%s owns <color=%s>the sword</color>."),
      (3, texts[2], `Give {} <sprite={}>.`),
    ])
      == [
        "back.csv: 3 refused",
        "  row 2, item 1: the translation has unnumbered placeholders in another order",
        "  row 3, item 2: the translation has unnumbered placeholders in another order",
        "  row 4, item 3: the translation has unnumbered placeholders in another order",
      ]
    expect output_of("export de") == ["id,text"]
    expect receive_rows([
      (1, texts[0], "Press <sprite=%d> to talk to %s."),
      (2, texts[1], "<color=%s>The sword</color> belongs to %s."),
      (3, texts[2], `Give <sprite={}> to {}.`),
      (4, texts[3], "Give %s <size=120%><sprite=3></size>."),
    ]) == ["back.csv: 4 accepted"]
  })
}

test "an apostrophe that the translator typed is exported, unless it's just like a sheet's mark" {
  in_studio(() => {
    _ = order_texts([
      "- Jag har 10 guld.",
      "80-talsmusik",
      `Hej {0}.`,
      "– Hej!",
      "1/2",
      "”+5 styrka”",
      "+5 styrka",
    ])
    expect receive_rows([
      (1, "'- Jag har 10 guld.", "'I have 10 gold.'"),
      (2, "80-talsmusik", "'80s music"),
      (3, `Hej {0}.`, `'Hello {0}.'`),
      (4, "– Hej!", "'- Hello!"),
      (5, "'1/2", "'1/2"),
      (6, "”+5 styrka”", "''+5 Strength'"),
      (7, "'+5 styrka", "'+5 Strength'"),
    ]) == ["back.csv: 7 accepted"]
    expect output_of("export de")[1..] == [
      "1,'I have 10 gold.'",
      "2,'80s music",
      `3,'Hello {0}.'`,
      "4,- Hello!",
      "5,1/2",
      "6,'+5 Strength'",
      "7,+5 Strength'",
    ]
  })
}

test "an ellipsis after a percentage is prose, but a precision is still a placeholder" {
  texts: List<Text> = ["Laddar 99%...snart klart!", `Laddar %.1f MB, {n}%...klart!`, "Klart!"]
  in_studio(() => {
    ordered = order_texts(texts)
    expect receive_rows([
      (1, texts[0], "Loading 99%... almost done!"),
      (2, texts[1], `Loading {n}%...done!`),
      (2, texts[1], `Loading %.1f MB, {n}%...done!`),
    ]) == ["back.csv: 2 accepted, 1 refused", "  row 3, item 2: the translation is missing %.1f"]
    expect ordered == ["Order 1 to nordord: 7 words, 10.50 SEK"]
  })
}

test "a tag that begins with a Swedish letter has to be kept, and is never ordered" {
  heading = "<överskrift>Kapitel ett</överskrift>"
  in_studio(() => {
    ordered = order_texts([heading, "Här är din nya värja", "<öppnar dörren>"])
    expect receive_rows([
      (1, heading, "Chapter one"),
      (1, heading, "</överskrift>Chapter one<överskrift>"),
      (1, heading, "<överskrift>Chapter one</överskrift>"),
      (2, "Här är din nya värja", "New <épée>"),
    ])
      == [
        "back.csv: 2 refused, 2 accepted",
        "  row 2, item 1: the translation is missing <överskrift>",
        "  row 3, item 1: the translation has </överskrift> too early",
      ]
    expect ordered == ["Order 1 to nordord: 7 words, 10.50 SEK"]
    expect output_of("export de")[1..]
      == ["1,<överskrift>Chapter one</överskrift>", "2,New <épée>", "3,<öppnar dörren>"]
  })
}
