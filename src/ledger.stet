// Everything that has ever been ordered, and what became of it.
//
// A translation belongs to the wording that was sent, and never to a line's id. So when a line
// changes there's nothing to invalidate: its new wording just isn't in the ledger yet.
import ./faults { Fault }
import ./lines { Line, Wording }
import ./pricing { Work }

pub data Job { language: Text, wording: Wording }
pub type Progress = away | canceled | returned(translation: Text)

// `line_id` is the id on the order sheet. A draft borrows by it, but it never finishes a line.
pub data Item { job: Job, line_id: Text, vendor: Text, order: Int, work: Work, progress: Progress }

// Says what's wrong with the translation that came back, if anything. Such an item still counts as
// returned, so it's neither canceled nor ordered again.
pub fn Item.fault(self) -> Fault? {
  :returned(translation) = @progress else return none
  faults.find(@job.wording.text, translation)
}

// Returns the translation that came back, if `receive` would accept it today.
pub fn Item.sound_translation(self) -> Text? {
  if @progress is :returned(translation) and @fault() is none { translation } else { none }
}

// Vendors know an item by its number, which counts from 1 through all orders.
pub fn item_number(position: Size) -> Int { position + 1 }

pub type Ledger { pub readonly items: List<Item> = [], positions: Map<Job, Size> = Map() }
  // The same text and context are never ordered twice for one language.
  claim every a in 0..@items.size {
    every b in 0..a { @items[a].job != @items[b].job }
  }

  // Nothing that was ordered is forgotten, reworded or moved to another order or band, and what has
  // come back stays back.
  claim every method { remembers(old @items, @items) }

  // The index is never stale.
  claim every at in 0..@items.size { @positions.get(@items[at].job) == at }
  claim every job, at in @positions { at < @items.size and @items[at].job == job }

pub spec fn remembers(before: [Item], after: [Item]) -> Bool {
  before.size <= after.size and every at in 0..before.size {
    after[at] == Item { ..before[at], progress: after[at].progress }
      and (before[at].progress is not :returned(_) or after[at].progress is :returned(_))
  }
}

pub fn Ledger.new() -> Ledger { Ledger {} }

// Orders are numbered from 1, so this is 0 before the first.
pub fn Ledger.last_order(self) -> Int { @items.last()?.order else 0 }

pub data AlreadyOrdered { job: Job }

pub AlreadyOrdered is Shown {
  fn text(self) -> LogLine { "{@job.wording.text} is ordered twice for {@job.language}" }
}

// Returns the new item's position. An item that's read from a file may already have a translation.
pub fn Ledger.add(edit self, item: Item) -> Size {
  // No translation is a reason to refuse an item, so none can stop a ledger from loading.
  claim succeeds == not (old @items).any(earlier => earlier.job == item.job)
  claim if succeeds { @items == old @items + [item] and result == old @items.size }

  if @positions.has(item.job) { fail AlreadyOrdered { job: item.job } }
  position = @items.size
  @positions[item.job] = position
  @items.push(item)
  position
}

pub fn Ledger.find(self, job: Job) -> Size? {
  claim if result is some(at) { at < @items.size and @items[at].job == job }
  claim if result is none {
    every item in @items { item.job != job }
  }

  @positions.get(job)
}

// A line is finished in a language when this returns its translation.
pub fn Ledger.translation(self, line: Line, language: Str) -> Text? {
  // A translation of outdated wording never marks the current line finished.
  claim if result is some(translation) {
    any item in @items {
      item.job.wording.text == line.wording.text
        and item.job.wording.context == line.wording.context
        and item.job.language == language
        and item.progress == :returned(translation)
    }
  }

  // `receive` would accept it today for the line that it stands in for, whenever it was kept.
  claim if result is some(translation) { faults.find(line.wording.text, translation) is none }

  // A sound translation of the current wording always finishes it.
  claim every item in @items {
    if item.job.wording == line.wording
        and item.job.language == language
        and item.progress is :returned(translation)
        and faults.find(line.wording.text, translation) is none {
      result == translation
    }
  }

  position = try @find(Job { language, wording: line.wording })
  @items[position].sound_translation()
}

// Cancels what's away but no longer in the game, and returns those items' positions.
pub fn Ledger.cancel_unneeded(edit self, current: [Line]) -> List<Size> {
  claim @items.size == old @items.size

  // Work that the game still needs is never canceled, and nor is work that has come back.
  claim every at in 0..@items.size {
    @items[at].progress
      == if is_unneeded((old @items)[at], current) { :canceled } else { (old @items)[at].progress }
  }

  // The notice lists just what was canceled.
  claim every at in 0..@items.size {
    if is_unneeded((old @items)[at], current) { result.has(at) }
  }

  claim every at in result { at < @items.size and is_unneeded((old @items)[at], current) }

  needed = Set.of(current.map(line => line.wording))
  var canceled = List<Size>()
  for at in 0..@items.size {
    if @items[at].progress is :away and not needed.has(@items[at].job.wording) {
      @items[at].progress = :canceled
      canceled.push(at)
    }
  }

  canceled
}

pub spec fn is_unneeded(item: Item, current: [Line]) -> Bool {
  item.progress is :away and every line in current { line.wording != item.job.wording }
}

// Withdraws a cancellation, since the same wording can't be ordered again.
pub fn Ledger.reinstate(edit self, position: Size) {
  require position < @items.size and @items[position].progress is :canceled
  claim @items
    == (old @items).with_item_at(position, Item { ..(old @items)[position], progress: :away })

  @items[position].progress = :away
}

pub type Refusal = unknown_item | other_wording | faulty(Fault)

// Keeps a translation, even of a canceled item, and returns the progress that it replaces.
// `wording` is what stood beside the translation in the vendor's file.
pub fn Ledger.accept(edit self, number: Int, wording: Wording, translation: Str) -> Progress {
  claim if fails { @items == old @items }

  // It's filed under the wording that the translator saw, and nowhere else.
  claim @items.size == old @items.size
  claim every at in 0..@items.size { at == number - 1 or @items[at] == (old @items)[at] }
  claim if succeeds { @items[number - 1].progress == :returned(translation) }
  claim succeeds
    == (1 <= number <= @items.size
      and @items[number - 1].job.wording == wording
      and faults.find(wording.text, translation) is none)

  if not (1 <= number <= @items.size) { fail Refusal.unknown_item }
  edit item = @items[number - 1]
  if item.job.wording != wording { fail Refusal.other_wording }
  if faults.find(wording.text, translation) is some(fault) { fail Refusal.faulty(fault) }

  replace(edit item.progress, :returned(translation))
}
