// What README.md warns of under "Limits", and the remedies that it gives.

import councilfeed {
  Book, Checkpoint, Council, Inbox, LateEdit, Listing, ListingReport, OutdatedEdit, StandInCouncil,
  Store, drop_edit, edit_listing, load, send, sync,
}
import json
import tasks
import ./helpers {
  at, list, list_and_sync, listed, old_book, pending, send_outcomes, sync_notices, type_in,
}

with councilfeed

test "an edit that's saved after a sync overwrites an earlier-dated sale, with no notice" {
  list_and_sync(["mill"])
  Council.publish("mill", :sold(390_000), at("09:30"))
  _ = sync()
  type_in("mill", :status(:withdrawn))
  expect load().notices.is_empty()
  expect send().listings
    == [ListingReport { listing_id: "mill", changes: [:withdrawn], outcome: :accepted(3) }]
}

test "our own address undoes a sale that we save just after sending it" {
  list_and_sync(["mill"])
  type_in("mill", :address("1a Mill Lane"))
  expect send_outcomes() == [("mill", :accepted(2))]
  type_in("mill", :status(:sold(390_000)), "10:02")
  expect sync_notices() == [
    "conflict on mill: our status sold for 390000.00 gave way to record 2 (1a Mill Lane listed at 400000.00)",
  ]

  expect load().listing("mill")
    == Listing { address: "1a Mill Lane", price: 400_000, status: :for_sale }
  expect pending().is_empty()

  type_in("mill", :status(:sold(390_000)), "10:10")
  expect pending() == [("mill", :status(:sold(390_000)))]
}

const year = 24h * 365

test "an edit that's dated far ahead blocks its field until it's dropped, even once it's sent" {
  list_and_sync(["mill"])
  edit_listing("mill", :price(420_000), at("10:00") + year)
  expect send_outcomes() == [("mill", :accepted(2))]
  _ = sync()
  expect pending().is_empty()
  expect type_in("mill", :price(410_000), "11:00") fails OutdatedEdit(_)

  Council.publish("mill", :repriced(380_000), at("12:00"))
  expect sync_notices()
    == ["conflict on mill: our price 420000.00 was kept over record 3 (repriced to 380000.00)"]
  expect pending() == [("mill", :price(420_000))]
  expect send_outcomes() == [("mill", :held)]

  drop_edit("mill", :price)
  expect type_in("mill", :price(410_000), "13:00") succeeds
}

test "a record that's dated far ahead blocks its field until the next one" {
  list(["mill"])
  Council.publish("mill", :repriced(380_000), at("10:00") + year)
  _ = sync()
  expect type_in("mill", :price(410_000), "11:00") fails LateEdit(_)

  Council.publish("mill", :repriced(380_000), at("10:00"))
  _ = sync()
  expect type_in("mill", :price(410_000), "11:00") succeeds
}

test "a pending price is sent for a house that has since been sold" {
  list_and_sync(["mill"])
  type_in("mill", :price(420_000))
  Council.publish("mill", :sold(390_000), at("11:00"))
  expect sync_notices().is_empty()

  Council.date = at("12:00")
  expect send().listings
    == [ListingReport { listing_id: "mill", changes: [:repriced(420_000)], outcome: :accepted(3) }]
  expect sync_notices().is_empty()
  expect load().listing("mill")
    == Listing { address: "1 Mill Lane", price: 420_000, status: :sold(390_000) }
}

test "a listing that's always unconfirmed stops the later ones until its edit is dropped" {
  list_and_sync(["mill", "quay"])
  for id in ["mill", "quay"] { type_in(id, :price(420_000)) }
  for _ in 0..2 {
    Inbox.submit.answer_next(:failed("too large"))
    expect send_outcomes() == [("mill", :unconfirmed("too large")), ("quay", :not_tried)]
  }

  drop_edit("mill", :price)
  expect send_outcomes() == [("quay", :accepted(3))]
}

test "a book without last changes lets a send relist a sold house" {
  list(["mill"])
  Council.publish("mill", :sold(375_000), at("11:00"))
  expect Store.save(json.decode_saved<Book>(old_book)) is :saved
  type_in("mill", :status(:for_sale))
  changes = [listed("1 Mill Lane", 400_000)]
  expect send().listings == [ListingReport { listing_id: "mill", changes, outcome: :accepted(3) }]
}

test "a feed that starts its numbers again lets a send relist a sold house" {
  list_and_sync(["mill", "quay"])
  with Council, Inbox = StandInCouncil.new() {
    Council.publish("mill", listed("1 Mill Lane", 400_000), at("09:00"))
    Council.publish("mill", :sold(375_000), at("09:30"))
    expect sync_notices().is_empty()

    type_in("mill", :address("1a Mill Lane"))
    changes = [listed("1a Mill Lane", 400_000)]
    expect send().listings == [ListingReport { listing_id: "mill", changes, outcome: :accepted(3) }]
  }
}

test "damage that leaves a valid book isn't noticed" {
  expect Store.save(json.decode_saved<Book>(old_book.replace("400000", "900000"))) is :saved
  expect load().listing("mill")?.price == 900_000
}

// Each page takes a second to come.
type SlowCouncil {}

SlowCouncil is Council {
  fn records_after(self, checkpoint: Checkpoint) -> Council.records_after {
    if tasks.sleep(1s) is not :woke { return :canceled }
    Council.records_after(checkpoint)
  }
}

test "a sync that's canceled keeps none of its pages, and fails as not loaded" {
  list(["mill", "quay", "barn"])
  Council.page_size = 1
  with Council = SlowCouncil {} {
    expect tasks.within(2.5s, () => sync()) fails :not_loaded(_)
    expect load().checkpoint == 0
    expect tasks.within(3.5s, () => sync()) is :whole(report) and report.checkpoint == 3
  }
}
