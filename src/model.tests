// Plays writers and vendors against the program, and compares it with a plain model of the spec.
// A vendor knows only what's in the files that it's sent. scenes/histories.tests plays the same
// histories through the command line.
import csv
import ./accounts
import ./config
import ./documents { Document }
import ./drafts
import ./faults { Fault }
import ./fixtures { squeezed }
import ./invoices
import ./ledger { Ledger }
import ./lines { Line }
import ./reports
import ./returns
import ./status { Status }
import ./studio { Policy, Studio }

// Wordings with the same `gist` have the same words.
pub table Wording | text: Str                        | context: Str | words: Int | gist: Str | placeholders: Str {
  open            | "Öppna den stora porten"         | "Vakt"       | 4          | "open"    | ""
  open_royally    | "Öppna den stora porten"         | "Kung"       | 4          | "open"    | ""
  open_by_name    | `Öppna den stora porten {namn}!` | "Vakt"       | 4          | "open"    | `{namn}`
  shut            | "Stäng den stora porten"         | "Vakt"       | 4          | "shut"    | ""
  yes             | "Ja %s"                          | ""           | 1          | "yes"     | "%s"
  press           | "Tryck <sprite=%d> %s"           | ""           | 1          | "press"   | "<sprite=%d> %s"
  pause           | "..."                            | ""           | 0          | ""        | ""
}

fn likeness(a: Wording, b: Wording) -> Int {
  if a.text == b.text { return 100 }
  if a.gist == b.gist { return 99 }
  if a.words == 4 and b.words == 4 { 75 } else { 0 }
}

pub type Id = a | b | c

// A rate is in hundredths of a cent, and a minimum is in cents.
pub table Language | rate: Int {
  de               | 12_500
  fr               | 20_000
  ja               | 3_333
}

pub table Vendor | minimum: Int | similar: Int | close: Int | exact: Int | repeat: Int {
  nordord        | 1300         | 30           | 50         | 100        | 70
  kotoba         | 100          | 5            | 15         | 25         | 35
}

fn Vendor.discount(self, band: Str) -> Int {
  match band {
    "similar" => @similar
    "close" => @close
    "exact" => @exact
    "repeat" => @repeat
    else => 0
  }
}

// When a line is held, who has which languages, and what canceling costs. The settings can change
// at any time.
pub table Lineup | changes: Int | days: Int | cancel_fee: Int {
  usual          | 2            | 4         | 25
  french_moved   | 3            | 9         | 100
  german_dropped | 1            | 2         | 0
}

fn Lineup.vendors(self) -> List<(Vendor, List<Language>)> {
  match self {
    :usual => [(:nordord, [:de, :fr]), (:kotoba, [:ja])]
    :french_moved => [(:kotoba, [:ja, :fr]), (:nordord, [:de])]
    :german_dropped => [(:nordord, []), (:kotoba, [:fr, :ja])]
  }
}

pub fn Lineup.languages(self) -> List<Language> { @vendors().flat_map(entry => copy entry.1) }

pub fn Lineup.settings(self) -> Text {
  vendors = @vendors().map(((vendor, languages)) => {
    rates = languages.map(language => "\"{language.name}\": {rate_text(language)}").join(", ")
    """
      \{"name": "{vendor.name}", "currency": "SEK", "minimum": {money(vendor.minimum)},
       "rates": \{{rates}}, "cancel_fee": {@cancel_fee},
       "discounts": \{"similar": {vendor.similar}, "close": {vendor.close},
                     "exact": {vendor.exact}, "repeat": {vendor.repeat}}}
      """
  })

  hold = "\{\"changes\": {@changes}, \"days\": {@days}}"
  "\{\"hold\": {hold}, \"vendors\": [{vendors.join(", ")}]}"
}

fn money(cents: Int) -> Text {
  "{if cents < 0 { "-" } else { "" }}{cents.abs() / 100}.{(cents.abs() % 100).zero_pad(2)}"
}

fn rate_text(language: Language) -> Text {
  "{language.rate / 10_000}.{(language.rate % 10_000).zero_pad(4)}"
}

// Each step has several parts, so that short runs get far. `unchecked` has translations that get
// into the ledger whatever is wrong with them, as an earlier release may have let them.
pub data Step {
  edits: Edits,
  lineup: Lineup?,
  days_later: Days,
  unchecked: List<(u8, Care)>,
  policy: Policy?,
  returned: List<(u8, Care)>,
  bill: Bill?,
}

pub data Bill { order: u8, reference: Id, size: BillSize }
pub type BillSize = zero | same | a_cent_less | a_cent_more | all_due | a_cent_over

pub type Edits = List<(Id, Wording?)> where it.size <= 3
pub type Days = Int where 0 <= it <= 3

// What a translator does with a line's placeholders, or with the whole cell.
pub type Care = keeps | drops | doubles | swaps | quotes | leaves_blank | leaves_error

pub data Sent {
  vendor: Vendor,
  order: Int,
  language: Language,
  id: Id,
  wording: Wording,
  band: Text,
  reuse: Text,
  is_canceled: Bool = false,
  translation: Text? = none,
  fault: Fault? = none,
}

fn Sent.sound_translation(self) -> Text? {
  if @fault is none { @translation } else { none }
}

pub data Model {
  day: Int = 0,
  lineup: Lineup = :usual,
  game: Map<Id, Wording> = Map(),
  last_seen: Map<Id, Wording> = Map(),
  changes: List<(Id, Int)> = [],
  orders: Int = 0,
  sent: List<Sent> = [],
  cancel_fees: Map<Int, Int> = Map(),
  invoices: List<Invoice> = [],
}

pub data Invoice { order: Int, reference: Id, cents: Int }

pub fn Model.begin(edit self, step: Step) {
  @day += step.days_later
  @lineup = step.lineup else @lineup
  for (id, change) in step.edits {
    if change is some(wording) { @game[id] = wording } else { _ = @game.swap_remove(id) }
  }
}

fn Model.is_restless(self, id: Id) -> Bool {
  var recent = @changes.count(((changed, day)) => changed == id and @day - day < @lineup.days)
  if @last_seen.get(id) is some(seen) and seen != @game[id] { recent += 1 }
  recent >= @lineup.changes
}

fn Model.find(self, language: Language, wording: Wording) -> Int? {
  @sent.find_where(item => item.language == language and item.wording == wording)
}

// Notes what has changed, and returns the wordings that have words and aren't held back, each with
// the id that it would be sent under.
fn Model.settled_wordings(edit self, policy: Policy) -> Map<Wording, Id> {
  var settled = Map<Wording, Id>()
  for id, wording in @game {
    if (@last_seen.get(id) else wording) != wording { @changes.push((id, @day)) }
    @last_seen[id] = wording
    is_held = policy.holds_back and @is_restless(id)
    if wording.words > 0 and not is_held and not settled.has(wording) { settled[wording] = id }
  }

  settled
}

// Returns what the vendors should be told.
pub fn Model.order(edit self, policy: Policy) -> List<Text> {
  settled = @settled_wordings(policy)
  var told = List<Text>()
  for at, edit item in @sent {
    if item.translation is not none { continue }
    is_wanted = settled.has(item.wording) and @lineup.languages().has(item.language)
    if not item.is_canceled and not @game.values().has(item.wording) {
      item.is_canceled = true
      told.push(item.row("cancel", at))
    } else if item.is_canceled and is_wanted {
      item.is_canceled = false
      told.push(item.row("reinstate", at))
    }
  }

  for (vendor, languages) in @lineup.vendors() {
    batch = languages.flat_map(language => @unordered(vendor, language, settled))
    (estimate, cost) = priced(vendor, batch)
    if batch.is_empty() or (cost < vendor.minimum and not policy.may_top_up) { continue }

    @orders += 1
    @cancel_fees[@orders] = @lineup.cancel_fee
    told.append(estimate.map(row => "{vendor.name}: estimate {@orders} {row}"))
    for item in batch {
      told.push(item.row("order", @sent.size) + " " + item.reuse)
      @sent.push(item)
    }
  }

  told
}

fn Sent.row(self, action: Str, at: Int) -> Text {
  "{@vendor.name}: {action} {@order} item {at + 1} {@language.name} "
    + "{@wording.text}/{@wording.context} {@wording.words} {@band}"
}

fn Model.unordered(
  self,
  vendor: Vendor,
  language: Language,
  settled: Map<Wording, Id>,
) -> List<Sent> {
  var sheet = List<Sent>()
  for wording, id in settled {
    if @find(language, wording) is not none { continue }

    var best = 0, reuse = ""
    for item in @sent {
      alike = likeness(wording, item.wording)
      if item.language == language
          and item.sound_translation() is some(text)
          and alike >= max(best, 75) {
        best = alike
        reuse = text
      }
    }

    band = match best {
      100 => "exact"
      _ if sheet.any(item => item.wording.text == wording.text) => "repeat"
      99 => "close"
      75 => "similar"
      else => "new"
    }

    if band == "repeat" { reuse = "" }
    sheet.push(Sent { vendor, order: @orders + 1, language, id, wording, band, reuse })
  }

  sheet
}

// Returns the estimate's rows, and the cost in cents before any top-up.
fn priced(vendor: Vendor, batch: [Sent]) -> (List<Text>, Int) {
  var rows = List<Text>(), cost = 0
  for (language, band), items in batch.group_by(item => (item.language, copy item.band)) {
    words = items.sum(item => item.wording.words)
    discount = vendor.discount(band)
    cents = (words * language.rate * (100 - discount) + 5000) / 10_000
    rows.push("{language.name} {band} {words} {rate_text(language)} {discount}% {money(cents)}")
    cost += cents
  }

  if cost < vendor.minimum { rows.push("top-up {money(vendor.minimum - cost)}") }
  rows.push("total {batch.sum(item => item.wording.words)} {money(max(cost, vendor.minimum))}")
  (rows, cost)
}

// Returns a translation, and what's wrong with it. It has the day in it, so that corrections show.
fn Sent.translated(self, care: Care, day: Int) -> (Text, Fault?) {
  text = "{@wording.name} in {@language.name} on day {day}"
  placeholders = @wording.placeholders
  (first, others) = placeholders.cut(' ')
  match care {
    :leaves_blank => ("\u{200b}", :blank)
    :leaves_error if placeholders == "" => ("#NAME?", :spreadsheet_error)
    :drops if placeholders != "" => (text, :bad_placeholders(:missing(first)))
    :doubles if placeholders != "" =>
      (text + placeholders.repeat(2), :bad_placeholders(:extra(first)))
    :swaps if others is some(second) => (text + second + first, :bad_placeholders(:reordered))
    :quotes => ("'{text}{placeholders}'", none)
    else => (text + placeholders, none)
  }
}

// Returns the translations to put straight into the ledger, each with its item's position.
pub fn Model.keep_unchecked(edit self, choices: [(u8, Care)]) -> List<(Int, Text)> {
  var kept = List<(Int, Text)>()
  if @sent.is_empty() { return kept }

  for (choice, care) in choices {
    at = Int(choice) % @sent.size
    (translation, fault) = @sent[at].translated(care, @day)
    @sent[at] = Sent { ..@sent[at], translation, fault }
    kept.push((at, translation))
  }

  kept
}

// Returns the sheet that comes back, and whether it has a row to refuse.
pub fn Model.translate(edit self, choices: [(u8, Care)]) -> (Text, Bool) {
  var sheet = "item,text,context,translation\n", is_faulty = false
  if @sent.is_empty() { return (sheet, false) }

  for (choice, care) in choices {
    at = Int(choice) % @sent.size
    edit item = @sent[at]
    (translation, fault) = item.translated(care, @day)
    if fault is none {
      item.translation = translation
      item.fault = none
    } else if care is not :leaves_blank {
      is_faulty = true
    }

    sheet += "{at + 1},{item.wording.text},{item.wording.context},{translation}\n"
  }

  (sheet, is_faulty)
}

pub fn Model.status(self, id: Id, language: Language) -> Status {
  wording = @game[id]
  if wording.words == 0 { return :finished(wording.text) }
  if @find(language, wording) is some(at) {
    item = @sent[at]
    if item.sound_translation() is some(text) { return :finished(text) }
    if item.fault is not none or not item.is_canceled {
      return :away(item.order, at + 1, item.fault)
    }
  }

  if @is_restless(id) { :held } else { :waiting }
}

// Returns the rows that `export --draft` should have below its header.
pub fn Model.draft(self, language: Language) -> List<Text> {
  @game.map((id, wording) => {
    var text: Text = wording.text
    for item in @sent {
      fits = item.wording.placeholders == wording.placeholders
      if item.id == id and item.language == language and fits {
        text = item.sound_translation() else text
      }
    }

    if @status(id, language) is :finished(own) { text = own }
    "{id.name},{text}"
  })
}

// Counts the lines that are kept from a vendor just because they're changing.
fn Model.held_lines(self, policy: Policy) -> Int {
  if not policy.holds_back { return 0 }
  @game.keys().count(id => @lineup.languages().any(language => @status(id, language) is :held))
}

fn Sent.stage(self) -> Str {
  if @sound_translation() is not none { return "delivered" }
  if @is_canceled and @fault is none { "canceled" } else { "away" }
}

// The amounts in the table of all orders, in cents.
data Figures {
  estimate: Int,
  delivered: Int,
  away: Int,
  fees: Int,
  top_up: Int,
  cost: Int,
  invoiced: Int,
  due: Int,
}

data Statement { vendor: Vendor, rows: List<Text>, figures: Figures }

fn Model.statement(self, order: Int) -> Statement {
  batch = @sent.filter(item => item.order == order)
  vendor = batch[0].vendor
  var rows = List<Text>(), shares = [0, 0, 0]
  for (language, band), items in batch.group_by(item => (item.language, copy item.band)) {
    stages = ["delivered", "away", "canceled"]
    words = stages.map(stage => items.sum(item => if item.stage() == stage {
      item.wording.words
    } else {
      0
    }))

    prices = [words[0], words[0] + words[1], words.sum()].map(
      count => (count * language.rate * (100 - vendor.discount(band)) + 5000) / 10_000
    )
    fee = ((prices[2] - prices[1]) * @cancel_fees[order] + 50) / 100
    for at, cents in [prices[0], prices[1] - prices[0], fee] {
      shares[at] += cents
      if words[at] > 0 {
        rows.push("{language.name} {band} {stages[at]} {words[at]} {money(cents)}")
      }
    }
  }

  [delivered, away, fees] = shares
  charged = delivered + away + fees
  is_all_canceled = batch.all(item => item.stage() == "canceled")
  top_up = if is_all_canceled { 0 } else { max(vendor.minimum - charged, 0) }
  cost = charged + top_up
  if top_up > 0 { rows.push("top-up {money(top_up)}") }
  rows.push("total {batch.sum(item => item.wording.words)} {money(cost)}")

  billed = @invoices.filter(invoice => invoice.order == order)
  rows.append(billed.map(invoice => "Invoice {invoice.reference.name}: {money(invoice.cents)} SEK"))
  invoiced = billed.sum(invoice => invoice.cents)
  due = (if batch.any(item => item.stage() == "away") { delivered } else { cost }) - invoiced
  estimate = max(priced(vendor, batch).1, vendor.minimum)
  figures = Figures { estimate, delivered, away, fees, top_up, cost, invoiced, due }
  Statement { vendor, rows, figures }
}

// Returns the rows that `account` should have below its header.
pub fn Model.overview(self) -> List<Text> {
  statements = List.filled_by(@orders, at => @statement(at + 1))
  var rows = List<Text>()
  for at, one in statements {
    rows.push("{at + 1} {one.vendor.name} SEK {summed_columns([one])}")
  }

  for vendor, theirs in statements.group_by(one => one.vendor) {
    rows.push("total {vendor.name} SEK {summed_columns(theirs)}")
  }

  rows
}

fn summed_columns(statements: [Statement]) -> Text {
  sums = [
    statements.sum(one => one.figures.estimate),
    statements.sum(one => one.figures.delivered),
    statements.sum(one => one.figures.away),
    statements.sum(one => one.figures.fees),
    statements.sum(one => one.figures.top_up),
    statements.sum(one => one.figures.cost),
    statements.sum(one => one.figures.invoiced),
    statements.sum(one => one.figures.due),
  ]
  sums.map(money).join(" ")
}

// Returns an invoice's order and amount, and what `invoice` should print for it.
pub fn Model.invoice(edit self, bill: Bill) -> (Int, Text, Text) {
  order = Int(bill.order) % @orders + 1
  known = @invoices.find_where(one => one.order == order and one.reference == bill.reference)
  earlier = known.map(at => @invoices[at].cents) else 0
  room = @statement(order).figures.due + earlier
  cents = max(0, match bill.size {
    :zero => 0
    :same => earlier
    :a_cent_less => earlier - 1
    :a_cent_more => earlier + 1
    :all_due => room
    :a_cent_over => room + 1
  })

  subject = "invoice {bill.reference.name} for order {order}"
  if cents > earlier and cents > room {
    return (order, money(cents), "Refused {subject}: due would be {money(room - cents)} SEK\n")
  }

  match known {
    some(at) => @invoices[at].cents = cents
    none => @invoices.push(Invoice { order, reference: bill.reference, cents })
  }

  @invoices.retain(one => one.cents > 0)
  (order, money(cents), "Recorded {subject}: due is {money(@statement(order).figures.due)} SEK\n")
}

// Returns what the files tell the vendors that they're addressed to.
pub fn read_post(files: [Document]) -> List<Text> {
  var told = List<Text>()
  for file in files {
    [_, serial, kind] = file.name.split('-').list() else panic("a name has three parts")
    number = serial.to_int() else panic("it should be a number")
    if kind == "estimate.txt" {
      for line in squeezed(file.contents)[3..] {
        told.push("{file.vendor}: estimate {number} {line}")
      }

      continue
    }

    var sheet = csv.named_reader(file.contents, ',')
    while sheet.next() {
      action = sheet.get("action") else "order"
      order = sheet.get("order") else "{number}"
      language = sheet.get("language") else kind.trim_suffix(".csv")
      var row = "{file.vendor}: {action} {order} item {cell(sheet, "item")} {language} "
      row += "{cell(sheet, "text")}/{cell(sheet, "context")} "
      row += "{cell(sheet, "words")} {cell(sheet, "band")}"
      if action == "order" { row += " {cell(sheet, "earlier_translation")}" }
      told.push(row)
    }
  }

  told
}

fn cell(sheet: csv.Reader, name: Str) -> Text {
  csv.unescape_formula(sheet.get(name) else panic("a column is missing"))
}

fn Model.current(self) -> List<Line> {
  @game.map((id, wording) => Line {
    id: id.name,
    wording: lines.Wording(wording.text, wording.context),
  })
}

fn reloaded_with(ordered: Ledger, translations: [(Int, Text)]) -> Ledger {
  var items = copy ordered.items, reloaded = Ledger()
  for (at, translation) in translations { items[at].progress = :returned(translation) }
  for item in items { _ = reloaded.add(item) }
  reloaded
}

test "the vendors are told, and the game gets, just what the model says" (steps: List<Step>) {
  var model = Model {}, state = Studio {}
  for step in steps {
    model.begin(step)
    settings = config.parse(model.lineup.settings())
    today = fixtures.day(model.day)
    current = model.current()
    state.ledger = reloaded_with(state.ledger, model.keep_unchecked(step.unchecked))
    if step.policy is some(policy) {
      round = state.run_round(current, settings, policy, today)
      expect read_post(replace(edit state.unwritten, [])).sorted() == model.order(policy).sorted()
      expect round.held_lines == model.held_lines(policy)
    }

    _ = returns.receive(edit state.ledger, model.translate(step.returned).0, Set())
    for language in Language.all {
      expect status.of_all(state, current, language.name, settings.hold, today)
          .map(line => copy line.status)
        == model.game.keys().map(id => model.status(id, language))
      rows = drafts.of(state, current, language.name, settings.hold, today)
      expect squeezed(reports.of_draft(rows))[1..] == model.draft(language)
    }

    if step.bill is some(bill) and model.orders > 0 {
      (order, amount, answer) = model.invoice(bill)
      entry = invoices.parse(order, bill.reference.name, amount)
      printed = reports.of_recorded(
        accounts.record(edit state, entry)
      ) catch accounts.Overbilled(over) {
        reports.of_refused(over.refused)
      }

      expect printed == answer
    }

    expect squeezed(reports.of_overview(accounts.of_all(state)))[1..] == model.overview()
    for order in 1..=model.orders {
      expect squeezed(reports.of_account(accounts.of_order(state, order)))[1..].sorted()
        == model.statement(order).rows.sorted()
    }
  }
}

test "an order with a top-up sends every line that was shown as waiting" (steps: List<Step>) {
  var model = Model {}, state = Studio {}
  for step in steps {
    model.begin(step)
    settings = config.parse(model.lineup.settings())
    today = fixtures.day(model.day)
    current = model.current()
    waiting = current.filter(line => status.of(state, line, "ja", settings.hold, today) is :waiting)
    _ = state.run_round(current, settings, Policy { may_top_up: true }, today)
    for line in waiting {
      expect status.of(state, line, "ja", settings.hold, today) is :away(_, _, none)
    }
  }
}
