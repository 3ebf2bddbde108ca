// Stand-ins for agencies' tests. A test that says `with councilfeed` gets new ones.

import random
import sim

with Council = replaceable(StandInCouncil.new()), Store = replaceable(MemoryStore.new())

pub type Order = in_order | reversed | shuffled(seed: u64)

// A council that behaves well until a test tells it not to. Inside `simulate`, it also goes down
// and loses records by itself.
pub shared type StandInCouncil {
  // How many numbers each page covers.
  pub page_size: Int where it >= 1 = 100,

  // If this is set, each page has its records twice, and those of the page before it as well.
  pub repeats: Bool = false,

  // The order of the records in each page.
  pub order: Order = :in_order,

  published: List<Record> = [],
  held_back: Set<Int> = Set(),
  pages_before_outage: Size? = none,
}

pub fn StandInCouncil.new() -> StandInCouncil { StandInCouncil {} }

// Adds a record to the feed, under the next number.
pub fn StandInCouncil.publish(edit self, listing_id: Str, change: Change, at: Moment) {
  @published.push(Record { sequence: @published.size + 1, listing_id, at, change })
}

// Leaves a gap in place of this record until it's released. It needn't be published yet.
pub fn StandInCouncil.hold_back(edit self, sequence: Sequence) { @held_back.add(sequence) }

pub fn StandInCouncil.release(edit self, sequence: Sequence) {
  _ = @held_back.swap_remove(sequence)
}

// Serves this many more pages, and then fails every call until it comes back.
pub fn StandInCouncil.go_down(edit self, after_pages: Size = 0) {
  @pages_before_outage = after_pages
}

pub fn StandInCouncil.come_back(edit self) { @pages_before_outage = none }

pub StandInCouncil is Council {
  fn records_after(edit self, checkpoint: Checkpoint) -> Council.records_after {
    if @pages_before_outage == 0 or sim.should_fail("council") {
      return :failed("the council is down")
    }

    if @pages_before_outage is some(pages) { @pages_before_outage = pages - 1 }

    start = min(checkpoint, @published.size)
    var served = copy @published[start..].first_items(@page_size)
    if @repeats {
      served = @published[..start].last_items(@page_size) + served + served
    }

    served.retain(record => not @held_back.has(record.sequence))

    // A gap needs every copy of a new record to be lost.
    unread = served.filter(record => record.sequence > checkpoint)
    if not unread.is_empty() and sim.should_fail("council", "gap") {
      lost = unread[Sim.below(unread.size)].sequence
      served.retain(record => record.sequence != lost)
    }

    match @order {
      :in_order => {}
      :reversed => served.reverse()
      :shuffled(seed) => {
        var rng = random.new(seed)
        rng.shuffle(edit served)
      }
    }

    :page(Page { latest: @published.size, records: served })
  }
}

// Keeps the book in memory. Inside `simulate`, a load or a save may fail.
pub shared type MemoryStore { pub readonly book: Book = Book.new() }

pub fn MemoryStore.new() -> MemoryStore { MemoryStore {} }

pub MemoryStore is Store {
  fn load(self) -> Store.load {
    if sim.should_fail("load") { return :failed("the disk can't be read") }
    if @book.revision == 0 { :empty } else { :found(@book) }
  }

  fn save(edit self, book: Book) -> Store.save {
    if book.revision - 1 != @book.revision { return :busy }
    if sim.should_fail("save") { return :failed("the disk is full") }
    @book = book
    :saved
  }
}
