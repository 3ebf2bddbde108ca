// The rules have to hold whatever fails, and whoever else is using the book.

import councilfeed { Book, Council, Offer, Store }
import sim
import tasks

with councilfeed

const record_count = 5

fn minute(n: Size) -> Moment { Moment.epoch() + 1m * n }

// Record n lists the house "n", so a book's ids show which records it has applied.
fn publish_houses() {
  for n in 1..=record_count {
    Council.publish("{n}", :listed(Offer { address: "{n} High Street", price: 100 }), minute(n))
  }

  Council.page_size = 2
  Council.repeats = true
  Council.order = :reversed
}

fn matches_its_checkpoint(book: Book) -> Bool {
  book.listing_ids() == List.filled_by(book.checkpoint, i => "{i + 1}")
}

test "the saved listings always match the saved checkpoint" {
  publish_houses()
  always(
    () => matches_its_checkpoint(Store.book),
    () => {
      simulate(() => sim.with_crashes(() => {
        _ = councilfeed.sync() catch _ {}
      }))
    },
  )

  expect councilfeed.sync().checkpoint == record_count
  expect matches_its_checkpoint(councilfeed.load())
}

test "syncs that run together apply each record once" {
  publish_houses()
  applied = simulate(only: [], () => tasks.map_index(3, _ => {
    councilfeed.sync().applied
        .map(record => Int(record.sequence)) catch councilfeed.StoreError(:busy) {
      []
    }
  }))

  expect applied.flat_map(numbers => numbers).sorted() == [1, 2, 3, 4, 5]
}

// Returns whether the work was confirmed.
fn edit_or_sync(task: Int) -> Bool {
  {
    match task {
      0 => councilfeed.edit_listing("1", :price(150), minute(20))
      1 => councilfeed.edit_listing("2", :price(150), minute(20))
      else => _ = councilfeed.sync()
    }

    true
  } catch _ {
    false
  }
}

test "an edit that was confirmed survives the syncs and edits around it" {
  publish_houses()
  _ = councilfeed.sync()
  Council.publish("1", :repriced(90), minute(10))
  Council.publish("2", :repriced(90), minute(10))

  confirmed = simulate(() => tasks.map_index(4, task => edit_or_sync(task)))

  // Only a fault of the store can stop all four.
  expect confirmed.has(true) or Store.save.calls.any(call => call.result is not :busy)

  expect councilfeed.sync().stop == :caught_up
  book = councilfeed.load()
  for task, id in ["1", "2"] {
    expect book.council_listing(id)?.price == 90
    if confirmed[task] { expect book.listing(id)?.price == 150 }
  }
}

test "an old edit that races the sync of a sale is refused or reported, and never hides it" {
  publish_houses()
  _ = councilfeed.sync()
  Council.publish("1", :sold(90), minute(30))

  confirmed = simulate(only: [], () => tasks.map_index(3, task => {
    match task {
      0 => councilfeed.edit_listing("1", :status(:withdrawn), minute(20))
      else => _ = councilfeed.sync()
    } catch councilfeed.StoreError(:busy) | councilfeed.LateEdit(_) {
      return false
    }

    true
  }))

  expect councilfeed.sync().checkpoint == 6
  expect councilfeed.load().listing("1")?.status == :sold(90)
  expect noticed_records() == if confirmed[0] { [6] } else { [] }
}

// Returns the numbers of the records that the saved notices are about.
fn noticed_records() -> List<Int> {
  councilfeed.load().notices.map(notice => match notice {
    :conflict(conflict) => Int(conflict.record.sequence)
    :unknown_listing(record) => Int(record.sequence)
    :refusal(_) => panic("nothing was sent")
  })
}

// Record 6 is older than the agency's edit, and record 7 replaces that edit.
fn edit_before_two_changes() {
  publish_houses()
  _ = councilfeed.sync()
  councilfeed.edit_listing("1", :price(150), minute(20))
  Council.publish("1", :repriced(90), minute(10))
  Council.publish("1", :repriced(80), minute(30))
}

test "whatever fails, each conflict is saved exactly once" {
  edit_before_two_changes()
  Council.page_size = 1
  simulate(() => sim.with_crashes(() => {
    _ = councilfeed.sync() catch _ {}
  }))

  expect councilfeed.sync().checkpoint == 7
  expect noticed_records() == [6, 7] and councilfeed.load().listing("1")?.price == 80
}

test "dismissing during a sync or an edit loses neither an unseen conflict nor the edit" {
  edit_before_two_changes()
  Council.hold_back(7)
  seen = councilfeed.sync().notices
  Council.release(7)

  confirmed = simulate(only: [], () => tasks.map_index(3, task => {
    match task {
      0 => councilfeed.dismiss(seen)
      1 => councilfeed.edit_listing("2", :price(150), minute(20))
      else => _ = councilfeed.sync()
    } catch councilfeed.StoreError(:busy) {
      return false
    }

    true
  }))

  expect confirmed.has(true)
  expect (councilfeed.load().checkpoint == 7) == confirmed[2]
  expect (councilfeed.load().listing("2")?.price == 150) == confirmed[1]

  _ = councilfeed.sync()
  expect noticed_records() == if confirmed[0] { [7] } else { [6, 7] }
}
