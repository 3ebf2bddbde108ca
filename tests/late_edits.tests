// Edits that reach the book after the council has changed their field.

import councilfeed { Book, Council, LastChange, LateEdit, Offer, Sequence, Store, Value }
import json
import time

with councilfeed

fn at(clock: Str) -> Moment {
  time.parse("2027-01-04T{clock}:00Z") else panic("that's a time")
}

fn list_mill() {
  Council.publish("mill", :listed(Offer { address: "1 Mill Lane", price: 400_000 }), at("09:00"))
}

fn sync_sale() {
  list_mill()
  Council.publish("mill", :sold(375_000), at("11:00"))
  _ = councilfeed.sync()
}

fn late(sequence: Sequence, clock: Str, value: Value) -> LateEdit {
  LateEdit { listing_id: "mill", last_change: LastChange { sequence, at: at(clock), value } }
}

fn expect_refusal(value: Value, edited: Moment, expected: LateEdit) {
  earlier = councilfeed.load()
  expect councilfeed.edit_listing("mill", value, edited) fails LateEdit(refusal)
    and refusal == expected
  expect councilfeed.load() == earlier
}

test "an edit that was made before a sale can't hide it" {
  sync_sale()
  expect_refusal(:status(:for_sale), at("10:00"), late(2, "11:00", :status(:sold(375_000))))

  book = councilfeed.load()
  expect book.listing("mill")?.status == :sold(375_000) and book.notices.is_empty()
  expect book.revision == 1
}

test "a tie isn't late, but a microsecond is" {
  sync_sale()
  expect_refusal(:status(:for_sale), at("11:00") - 1us, late(2, "11:00", :status(:sold(375_000))))

  councilfeed.edit_listing("mill", :status(:for_sale), at("11:00"))
  expect councilfeed.load().listing("mill")?.status == :for_sale
}

test "an edit is only late for its own field, and for another value" {
  sync_sale()
  councilfeed.edit_listing("mill", :price(420_000), at("10:00"))
  councilfeed.edit_listing("mill", :status(:sold(375_000)), at("10:00"))
  expect_refusal(:address("1a Mill Lane"), at("08:00"), late(1, "09:00", :address("1 Mill Lane")))

  book = councilfeed.load()
  expect book.edits("mill").map(local => local.value) == [:price(420_000), :status(:sold(375_000))]
  expect book.notices.is_empty()
}

test "a refusal leaves the field's earlier edit" {
  list_mill()
  Council.publish("mill", :repriced(380_000), at("11:00"))
  _ = councilfeed.sync()
  councilfeed.edit_listing("mill", :price(420_000), at("12:00"))
  expect_refusal(:price(410_000), at("10:00"), late(2, "11:00", :price(380_000)))
  expect councilfeed.load().listing("mill")?.price == 420_000
}

test "the last change has the highest number, and needn't have the latest time" {
  list_mill()
  Council.publish("mill", :repriced(380_000), at("11:00"))
  Council.publish("mill", :repriced(370_000), at("09:30"))
  _ = councilfeed.sync()
  expect_refusal(:price(420_000), at("09:15"), late(3, "09:30", :price(370_000)))

  councilfeed.edit_listing("mill", :price(420_000), at("10:00"))
  expect councilfeed.load().listing("mill")?.price == 420_000
}

const old_book = `{"revision":1,"checkpoint":2,"notices":[],"entries":{"mill":{"council":{"address":"1 Mill Lane","price":400000.00,"status":{"sold":375000.00}},"edits":[]}}}`

test "in a book without last changes, no edit is late until the council next sets its field" {
  list_mill()
  Council.publish("mill", :sold(375_000), at("11:00"))
  expect Store.save(json.decode_saved<Book>(old_book)) is :saved
  councilfeed.edit_listing("mill", :status(:for_sale), at("10:00"))

  Council.publish("mill", :withdrawn, at("13:00"))
  expect councilfeed.sync().notices is [:conflict(conflict)] and conflict.outcome == :edit_replaced
  expect_refusal(:status(:for_sale), at("12:00"), late(3, "13:00", :status(:withdrawn)))

  councilfeed.edit_listing("mill", :price(420_000), at("08:00"))
  expect councilfeed.load().listing("mill")?.price == 420_000
}

test "a refusal says what the council did" {
  expect "{late(2, "11:00", :status(:sold(375_000)))}"
    == "our edit of mill is older than record 2 (status sold for 375000.00 at 2027-01-04T11:00:00.000Z), so it wasn't saved"
}
