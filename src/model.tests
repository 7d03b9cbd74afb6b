// Plays writers and a vendor against the program, and compares it with a plain model of the spec.
// The vendor knows only what's in the files that it's sent.
import csv
import time { Date }
import ./config
import ./documents { Document }
import ./lines { Line, Wording }
import ./returns
import ./status
import ./studio { Policy, Studio }

table Draft    | text: Str                | context: Str | words: Int {
  open         | "Öppna den stora porten" | "Vakt"       | 4
  open_royally | "Öppna den stora porten" | "Kung"       | 4
  shut         | "Stäng den stora porten" | "Vakt"       | 4
  yes          | "Ja"                     | ""           | 1
}

type Id = a | b | c
type Language = de | fr

// Each step has several parts, so that short runs get far.
data Step { id: Id, draft: Draft?, days_later: Days, policy: Policy?, returned: u8? }
type Days = Int where 0 <= it <= 3

// A word costs 1 in every band, so the minimum is 8 words.
const settings = `{"vendors": [{"name": "v", "currency": "SEK", "minimum": 8,`
  + `"rates": {"de": 1, "fr": 1}}], "hold": {"changes": 2, "days": 4}}`

data Sent { language: Language, draft: Draft, is_canceled: Bool = false, is_back: Bool = false }

data Model {
  day: Int = 0,
  game: Map<Id, Draft> = Map(),
  last_seen: Map<Id, Draft> = Map(),
  changes: List<(Id, Int)> = [],
  sent: List<Sent> = [],
}

fn Sent.translation(self) -> Text { "{@draft.name} in {@language.name}" }

fn Model.lines(self) -> List<Line> {
  @game.map((id, draft) => Line { id: id.name, wording: Wording(draft.text, draft.context) })
}

// Notes what has changed, and returns the drafts that aren't held back.
fn Model.settled_drafts(edit self, policy: Policy) -> List<Draft> {
  var settled = List<Draft>()
  for id, draft in @game {
    if (@last_seen.get(id) else draft) != draft { @changes.push((id, @day)) }
    @last_seen[id] = draft
    recent = @changes.count(((changed, day)) => changed == id and @day - day < 4)
    if recent < 2 or not policy.holds_back { _ = settled.push_unique(draft) }
  }

  settled
}

// Returns what the vendor should be told.
fn Model.order(edit self, policy: Policy) -> List<Text> {
  settled = @settled_drafts(policy)
  var told = List<Text>()
  for at, edit item in @sent {
    if item.is_back { continue }
    if not item.is_canceled and not @game.values().has(item.draft) {
      item.is_canceled = true
      told.push("cancel {at + 1} {item.language.name} {item.draft.text}/{item.draft.context}")
    } else if item.is_canceled and settled.has(item.draft) {
      item.is_canceled = false
      told.push("reinstate {at + 1} {item.language.name} {item.draft.text}/{item.draft.context}")
    }
  }

  var batch = Language.all.flat_map(language => settled.map(draft => Sent { language, draft }))
  batch.retain(
    new => not @sent.any(item => item.language == new.language and item.draft == new.draft)
  )
  if batch.sum(item => item.draft.words) >= 8 or policy.may_top_up {
    for item in batch {
      @sent.push(item)
      told.push("order {@sent.size} {item.language.name} {item.draft.text}/{item.draft.context}")
    }
  }

  told
}

// Returns what the files tell the vendor, and checks the estimate's bands against the sheets'.
fn read_post(files: [Document]) -> List<Text> {
  var told = List<Text>(), in_sheets = Map<Text, Int>(), in_estimate = Map<Text, Int>()
  for file in files {
    if file.name.ends_with("estimate.txt") {
      for line in file.contents.lines() {
        if line.words().list() is [language, band, words, "1.0000", ..] {
          in_estimate.get_or_insert("{language} {band}", 0) += number_in(words)
        }
      }

      continue
    }

    var sheet = csv.named_reader(file.contents, ',')
    while sheet.next() {
      action = sheet.get("action") else "order"
      language = sheet.get("language") else file.name.trim_suffix(".csv").last_bytes(2)
      wording = "{cell(sheet, "text")}/{cell(sheet, "context")}"
      told.push("{action} {cell(sheet, "item")} {language} {wording}")
      if action == "order" {
        in_sheets.get_or_insert("{language} {cell(sheet, "band")}", 0) += number_in(
          cell(sheet, "words")
        )
      }
    }
  }

  expect in_sheets == in_estimate
  told
}

fn cell(sheet: csv.Reader, name: Str) -> Text { sheet.get(name) else panic("a column is missing") }
fn number_in(text: Str) -> Int { text.to_int() else panic("it should be a number") }

test "the vendor is told, and the game gets, just what the model says" (steps: List<Step>) {
  terms = config.parse(settings)
  var model = Model {}, state = Studio {}
  for step in steps {
    model.day += step.days_later
    today = Date.of(2027, 1, 1)?.plus_days(model.day) else panic("that's a date")
    if step.draft is some(draft) {
      model.game[step.id] = draft
    } else {
      _ = model.game.swap_remove(step.id)
    }

    if step.policy is some(policy) {
      _ = state.run_round(model.lines(), terms, policy, today)
      expect read_post(replace(edit state.unwritten, [])).sorted() == model.order(policy).sorted()
    }

    if step.returned is some(choice) and not model.sent.is_empty() {
      at = Int(choice) % model.sent.size
      model.sent[at].is_back = true
      item = model.sent[at]
      row = "{at + 1},{item.draft.text},{item.draft.context},{item.translation()}"
      _ = returns.receive(edit state.ledger, "item,text,context,translation\n{row}", Set())
    }

    for language in Language.all {
      statuses = status.of_all(state, model.lines(), language.name, terms.hold, today)
      for at, draft in model.game.values() {
        item = model.sent.first_where(sent => sent.language == language and sent.draft == draft)
        expect match statuses[at].status {
          :finished(text) => item is some(sent) and sent.is_back and sent.translation() == text
          :away(_, _) => item is some(sent) and not sent.is_back and not sent.is_canceled
          :held | :waiting => item.map(sent => sent.is_canceled and not sent.is_back) else true
        }
      }
    }
  }
}
