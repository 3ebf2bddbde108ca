// The rules have to hold whatever fails, and whoever else is using the book.

import councilfeed { Book, Change, Council, Store }
import sim
import tasks
import ./helpers { listed, minute }

with councilfeed

const record_count = 5

// Record n lists the house "n", so a book's ids show which records it has applied.
fn publish_houses() {
  for n in 1..=record_count {
    Council.publish("{n}", listed("{n} High Street", 100), minute(n))
  }

  Council.page_size = 2
  Council.repeats = true
  Council.order = :reversed
}

fn matches_its_checkpoint(book: Book) -> Bool {
  book.listing_ids() == List.filled_by(book.checkpoint, i => "{i + 1}")
}

test "the saved listings always match the saved checkpoint" {
  publish_houses()
  always(
    () => matches_its_checkpoint(Store.book),
    () => {
      simulate(() => sim.with_crashes(() => {
        _ = councilfeed.sync() catch _ {}
      }))
    },
  )

  expect councilfeed.sync().checkpoint == record_count
  expect matches_its_checkpoint(councilfeed.load())
}

test "syncs that run together apply each record once" {
  publish_houses()
  applied = simulate(only: [], () => tasks.map_index(3, _ => {
    councilfeed.sync().applied
        .map(record => Int(record.sequence)) catch councilfeed.StoreError(:busy) {
      []
    }
  }))

  expect applied.flat_map(numbers => numbers).sorted() == [1, 2, 3, 4, 5]
}

// Returns whether the work was confirmed.
fn edit_or_sync(task: Int) -> Bool {
  {
    match task {
      0 => councilfeed.edit_listing("1", :price(150), minute(20))
      1 => councilfeed.edit_listing("2", :price(150), minute(20))
      else => _ = councilfeed.sync()
    }

    true
  } catch _ {
    false
  }
}

test "an edit that was confirmed survives the syncs and edits around it" {
  publish_houses()
  _ = councilfeed.sync()
  Council.publish("1", :repriced(90), minute(10))
  Council.publish("2", :repriced(90), minute(10))

  confirmed = simulate(() => tasks.map_index(4, task => edit_or_sync(task)))

  // Only a fault of the store can stop all four.
  expect confirmed.has(true) or Store.save.calls.any(call => call.result is not :busy)

  expect councilfeed.sync().stop == :caught_up
  book = councilfeed.load()
  for task, id in ["1", "2"] {
    expect book.council_listing(id)?.price == 90
    if confirmed[task] { expect book.listing(id)?.price == 150 }
  }
}

test "an old edit that races the sync of a sale is refused or reported, and never hides it" {
  publish_houses()
  _ = councilfeed.sync()
  Council.publish("1", :sold(90), minute(30))

  confirmed = simulate(only: [], () => tasks.map_index(3, task => {
    match task {
      0 => councilfeed.edit_listing("1", :status(:withdrawn), minute(20))
      else => _ = councilfeed.sync()
    } catch councilfeed.StoreError(:busy) | councilfeed.LateEdit(_) {
      return false
    }

    true
  }))

  expect councilfeed.sync().checkpoint == 6
  expect councilfeed.load().listing("1")?.status == :sold(90)
  expect noticed_records() == if confirmed[0] { [6] } else { [] }
}

test "of the edits of one field that race, the newest that was confirmed is kept" {
  publish_houses()
  _ = councilfeed.sync()

  // The first task has the newest edit.
  confirmed = simulate(only: [], () => tasks.map_index(3, task => {
    councilfeed.edit_listing(
      "1",
      :address("{task} Low Road"),
      minute(30) - 1m * task,
    ) catch councilfeed.StoreError(:busy) | councilfeed.OutdatedEdit(_) {
      return false
    }

    true
  }))

  expect confirmed.find(true) is some(newest)
    and councilfeed.load().listing("1")?.address == "{newest} Low Road"
}

// Returns the numbers of the records that the saved notices are about.
fn noticed_records() -> List<Int> {
  councilfeed.load().notices.map(notice => match notice {
    :conflict(conflict) => Int(conflict.record.sequence)
    :unknown_listing(record) => Int(record.sequence)
    :returned_value(returned) => Int(returned.record.sequence)
    :refusal(_) => panic("nothing was sent")
  })
}

// Record 6 is older than the agency's edit, and record 7 replaces that edit.
fn edit_before_two_changes() {
  publish_houses()
  _ = councilfeed.sync()
  councilfeed.edit_listing("1", :price(150), minute(20))
  Council.publish("1", :repriced(90), minute(10))
  Council.publish("1", :repriced(80), minute(30))
}

test "whatever fails, each conflict is saved exactly once" {
  edit_before_two_changes()
  Council.page_size = 1
  simulate(() => sim.with_crashes(() => {
    _ = councilfeed.sync() catch _ {}
  }))

  expect councilfeed.sync().checkpoint == 7
  expect noticed_records() == [6, 7] and councilfeed.load().listing("1")?.price == 80
}

test "dismissing during a sync or an edit loses neither an unseen conflict nor the edit" {
  edit_before_two_changes()
  Council.hold_back(7)
  seen = councilfeed.sync().notices
  Council.release(7)

  confirmed = simulate(only: [], () => tasks.map_index(3, task => {
    match task {
      0 => councilfeed.dismiss(seen)
      1 => councilfeed.edit_listing("2", :price(150), minute(20))
      else => _ = councilfeed.sync()
    } catch councilfeed.StoreError(:busy) {
      return false
    }

    true
  }))

  expect confirmed.has(true)
  expect (councilfeed.load().checkpoint == 7) == confirmed[2]
  expect (councilfeed.load().listing("2")?.price == 150) == confirmed[1]

  _ = councilfeed.sync()
  expect noticed_records() == if confirmed[0] { [7] } else { [6, 7] }
}

fn edit_before_sending() {
  publish_houses()
  _ = councilfeed.sync()
  councilfeed.edit_listing("1", :price(150), minute(20))
  councilfeed.edit_listing("2", :price(150), minute(20))
  councilfeed.edit_listing("2", :status(:sold(140)), minute(20))
  Council.date = minute(30)
}

// Returns the changes that the council has published of this house since it listed it.
fn published(listing_id: Str) -> List<Change> {
  Council.page_size = 100
  Council.repeats = false
  Council.order = :in_order
  :page(page) = Council.records_after(record_count) else panic("the stand-in is up")
  page.records.filter(record => record.listing_id == listing_id).map(record => record.change)
}

fn expect_each_change_once() {
  _ = councilfeed.send()
  expect councilfeed.sync().notices.is_empty() and councilfeed.send().listings.is_empty()
  expect published("1") == [:repriced(150)] and published("2") == [:repriced(150), :sold(140)]
}

test "whatever fails, sending again publishes each change once" {
  edit_before_sending()
  simulate(() => sim.with_crashes(() => {
    for _ in 0..2 {
      _ = councilfeed.send() catch _ {}
      _ = councilfeed.sync() catch _ {}
    }
  }))

  expect_each_change_once()
}

test "sends that run together, beside a sync, publish each change once" {
  edit_before_sending()
  simulate(() => tasks.each_index(3, task => {
    if task == 0 {
      _ = councilfeed.sync() catch _ {}
    }

    _ = councilfeed.send() catch _ {}
  }))

  expect_each_change_once()
}

test "a send that races another agency's sale never puts the house back on the market" {
  edit_before_sending()
  councilfeed.edit_listing("1", :address("The Old Mill"), minute(20))
  simulate(() => tasks.each_index(3, task => {
    match task {
      0 => {
        _ = tasks.sleep(0s)
        Council.publish("1", :sold(90), minute(40))
      }
      1 => _ = councilfeed.sync() catch _ {}
      else => _ = councilfeed.send() catch _ {}
    }
  }))

  _ = councilfeed.send()
  _ = councilfeed.sync()
  expect councilfeed.load().council_listing("1")?.status == :sold(90)
}

test "a price that's dropped beside a send and a sync is reported just if it returns" {
  edit_before_sending()
  start = Store.save.calls.size
  simulate(only: [], () => tasks.each_index(3, task => {
    match task {
      0 => councilfeed.drop_edit("1", :price)
      1 => _ = councilfeed.send()
      else => _ = councilfeed.sync()
    } catch councilfeed.StoreError(:busy) {}
  }))

  was_taken_back = Store.save.calls[start..].any(
    call => call.result is :saved and call.args.book.listing("1")?.price == 100
  )
  _ = councilfeed.sync()
  has_returned = was_taken_back and councilfeed.load().listing("1")?.price == 150
  expect noticed_records() == if has_returned { [6] } else { [] }
}

test "whatever fails, a refusal is saved at most once, and is there if the report says so" {
  edit_before_sending()
  Council.refuse("1", "not yours")
  earlier = councilfeed.load()
  confirmed = simulate(() => tasks.map_index(2, _ => {
    report = councilfeed.send() catch _ { return false }
    report.listings[0].outcome is :refused(_) and report.save_error is none
  }))

  book = councilfeed.load()
  expect book.notices is [:refusal(_)] or (book.notices.is_empty() and not confirmed.has(true))
  expect book.checkpoint == earlier.checkpoint and book.pending_edits() == earlier.pending_edits()
}
