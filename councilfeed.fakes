// Stand-ins for agencies' tests. A test that says `with councilfeed` gets new ones.

import random
import sim

with Council, Inbox = replaceable(StandInCouncil.new()), Store = replaceable(MemoryStore.new())

pub type Order = in_order | reversed | shuffled(seed: u64)

// A council that behaves well until a test tells it not to. Inside `simulate`, it also goes down
// and loses records and answers by itself.
pub shared type StandInCouncil {
  // How many numbers each page covers.
  pub page_size: Int where it >= 1 = 100,

  // If this is set, each page has its records twice, and those of the page before it as well.
  pub repeats: Bool = false,

  // The order of the records in each page.
  pub order: Order = :in_order,

  // The date of the records that it makes from requests. This isn't read from the clock, since
  // the tests of a program that never sends would then need a new grant.
  pub date: Moment = Moment.epoch(),

  published: List<Record> = [],
  last_numbers: Map<Text, Int> = Map(),
  held_back: Set<Int> = Set(),
  pages_before_outage: Size? = none,
  refusal_reasons: Map<Text, Text> = Map(),
  loses_next_answer: Bool = false,
}

pub fn StandInCouncil.new() -> StandInCouncil { StandInCouncil {} }

// Adds a record to the feed, under the next number.
pub fn StandInCouncil.publish(edit self, listing_id: Str, change: Change, at: Moment) {
  @published.push(Record { sequence: @published.size + 1, listing_id, at, change })
  @last_numbers[listing_id] = @published.size
}

// Leaves a gap in place of this record until it's released. It needn't be published yet.
pub fn StandInCouncil.hold_back(edit self, sequence: Sequence) { @held_back.add(sequence) }

pub fn StandInCouncil.release(edit self, sequence: Sequence) {
  _ = @held_back.swap_remove(sequence)
}

// Serves this many more pages, and then fails every call until it comes back.
pub fn StandInCouncil.go_down(edit self, after_pages: Size = 0) {
  @pages_before_outage = after_pages
}

pub fn StandInCouncil.come_back(edit self) { @pages_before_outage = none }

// Refuses each request for this listing that isn't stale, until it's allowed again.
pub fn StandInCouncil.refuse(edit self, listing_id: Str, reason: Str) {
  @refusal_reasons[listing_id] = reason
}

pub fn StandInCouncil.allow(edit self, listing_id: Str) {
  _ = @refusal_reasons.swap_remove(listing_id)
}

// Publishes the changes of the next request that it accepts, and then fails that call.
pub fn StandInCouncil.lose_next_answer(edit self) { @loses_next_answer = true }

fn StandInCouncil.is_down(self) -> Bool { @pages_before_outage == 0 or sim.should_fail("council") }

pub StandInCouncil is Council {
  fn records_after(edit self, checkpoint: Checkpoint) -> Council.records_after {
    if @is_down() { return :failed("the council is down") }
    if @pages_before_outage is some(pages) { @pages_before_outage = pages - 1 }

    start = min(checkpoint, @published.size)
    var served = copy @published[start..].first_items(@page_size)
    if @repeats {
      served = @published[..start].last_items(@page_size) + served + served
    }

    served.retain(record => not @held_back.has(record.sequence))

    // A gap needs every copy of a new record to be lost.
    unread = served.filter(record => record.sequence > checkpoint)
    if not unread.is_empty() and sim.should_fail("council", "gap") {
      lost = unread[Sim.below(unread.size)].sequence
      served.retain(record => record.sequence != lost)
    }

    match @order {
      :in_order => {}
      :reversed => served.reverse()
      :shuffled(seed) => {
        var rng = random.new(seed)
        rng.shuffle(edit served)
      }
    }

    :page(Page { latest: @published.size, records: served })
  }
}

pub StandInCouncil is Inbox {
  fn submit(edit self, request: ChangeRequest) -> Inbox.submit {
    if @is_down() { return :failed("the council is down") }

    // A record that's held back counts too.
    ChangeRequest { listing_id, seen, changes } = request
    has_unseen_record = @last_numbers.get(listing_id) is some(number) and number > seen
    if has_unseen_record or @published.size < seen { return :answered(:stale) }
    if @refusal_reasons.get(listing_id) is some(reason) { return :answered(:refused(reason)) }
    if changes.is_empty() { return :answered(:refused("there are no changes")) }

    for change in changes { @publish(listing_id, change, @date) }
    if replace(edit @loses_next_answer, false) or sim.should_fail("council", "lost_answer") {
      return :failed("the answer was lost")
    }

    :answered(:accepted(@published.size))
  }
}

// Keeps the book in memory. Inside `simulate`, a load or a save may fail.
pub shared type MemoryStore { pub readonly book: Book = Book.new() }

pub fn MemoryStore.new() -> MemoryStore { MemoryStore {} }

pub MemoryStore is Store {
  fn load(self) -> Store.load {
    if sim.should_fail("load") { return :failed("the disk can't be read") }
    if @book.revision == 0 { :empty } else { :found(@book) }
  }

  fn save(edit self, book: Book) -> Store.save {
    if book.revision - 1 != @book.revision { return :busy }
    if sim.should_fail("save") { return :failed("the disk is full") }
    @book = book
    :saved
  }
}
