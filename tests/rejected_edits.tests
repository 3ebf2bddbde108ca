// Edits that reach the book too late. One is late if the council has since changed its field, and
// outdated if we have.

import councilfeed {
  Book, Council, Edit, LastChange, LateEdit, OutdatedEdit, Sequence, Store, Value, edit_listing,
  load, sync,
}
import json
import ./helpers { at, list, list_and_sync, old_book, type_in }

with councilfeed

fn late(sequence: Sequence, clock: Str, value: Value) -> LateEdit {
  LateEdit { listing_id: "mill", last_change: LastChange { sequence, at: at(clock), value } }
}

fn outdated(clock: Str, value: Value) -> OutdatedEdit {
  OutdatedEdit { listing_id: "mill", newer_edit: Edit { value, at: at(clock) } }
}

fn expect_late(value: Value, edited: Moment, expected: LateEdit) {
  earlier = load()
  expect edit_listing("mill", value, edited) fails LateEdit(found) and found == expected
  expect load() == earlier
}

fn expect_outdated(value: Value, edited: Moment, expected: OutdatedEdit) {
  earlier = load()
  expect edit_listing("mill", value, edited) fails OutdatedEdit(found) and found == expected
  expect load() == earlier
}

fn sync_sale() {
  list(["mill"])
  Council.publish("mill", :sold(375_000), at("11:00"))
  _ = sync()
}

test "an edit that was made before a sale can't hide it" {
  sync_sale()
  expect_late(:status(:for_sale), at("10:00"), late(2, "11:00", :status(:sold(375_000))))

  book = load()
  expect book.listing("mill")?.status == :sold(375_000) and book.notices.is_empty()
  expect book.revision == 1
}

test "a tie isn't late, but a microsecond is" {
  sync_sale()
  expect_late(:status(:for_sale), at("11:00") - 1us, late(2, "11:00", :status(:sold(375_000))))

  type_in("mill", :status(:for_sale), "11:00")
  expect load().listing("mill")?.status == :for_sale
}

test "an edit is only late for its own field, and for another value" {
  sync_sale()
  type_in("mill", :price(420_000), "10:00")
  type_in("mill", :status(:sold(375_000)), "10:00")
  expect_late(:address("1a Mill Lane"), at("08:00"), late(1, "09:00", :address("1 Mill Lane")))

  book = load()
  expect book.edits("mill").map(local => local.value) == [:price(420_000), :status(:sold(375_000))]
  expect book.notices.is_empty()
}

test "a late edit leaves the field's earlier edit" {
  list(["mill"])
  Council.publish("mill", :repriced(380_000), at("11:00"))
  _ = sync()
  type_in("mill", :price(420_000), "12:00")
  expect_late(:price(410_000), at("10:00"), late(2, "11:00", :price(380_000)))
  expect load().listing("mill")?.price == 420_000
}

test "the last change has the highest number, and needn't have the latest time" {
  list(["mill"])
  Council.publish("mill", :repriced(380_000), at("11:00"))
  Council.publish("mill", :repriced(370_000), at("09:30"))
  _ = sync()
  expect_late(:price(420_000), at("09:15"), late(3, "09:30", :price(370_000)))

  type_in("mill", :price(420_000), "10:00")
  expect load().listing("mill")?.price == 420_000
}

test "in a book without last changes, no edit is late until the council next sets its field" {
  list(["mill"])
  Council.publish("mill", :sold(375_000), at("11:00"))
  expect Store.save(json.decode_saved<Book>(old_book)) is :saved
  type_in("mill", :status(:for_sale), "10:00")

  Council.publish("mill", :withdrawn, at("13:00"))
  expect sync().notices is [:conflict(conflict)] and conflict.outcome == :edit_replaced
  expect_late(:status(:for_sale), at("12:00"), late(3, "13:00", :status(:withdrawn)))

  type_in("mill", :price(420_000), "08:00")
  expect load().listing("mill")?.price == 420_000
}

test "a late edit's error says what the council did" {
  expect "{late(2, "11:00", :status(:sold(375_000)))}"
    == "our edit of mill is older than record 2 (status sold for 375000.00 at 2027-01-04T11:00:00.000Z), so it wasn't saved"
}

test "an older withdrawal can't replace a sale, but a tie can" {
  list_and_sync(["mill"])
  type_in("mill", :status(:sold(390_000)), "12:00")
  expect_outdated(
    :status(:withdrawn),
    each(at("10:00"), at("12:00") - 1us),
    outdated("12:00", :status(:sold(390_000))),
  )

  type_in("mill", :status(:withdrawn), "12:00")
  expect load().edits("mill") == [Edit { value: :status(:withdrawn), at: at("12:00") }]
}

test "an edit that's late is refused as late, whatever its field's saved edit is" {
  list_and_sync(["mill"])
  type_in("mill", :status(:sold(390_000)), "12:00")
  expect type_in("mill", :status(each(:withdrawn, :sold(390_000))), "08:00") fails LateEdit(found)
    and found.last_change.sequence == 1
}

test "the same edit again keeps the later date, and dropping it makes way" {
  list_and_sync(["mill"])
  type_in("mill", :price(420_000), "12:00")
  type_in("mill", :price(420_000), "10:00")
  expect load().edits("mill") == [Edit { value: :price(420_000), at: at("12:00") }]
  expect_outdated(:price(410_000), at("11:00"), outdated("12:00", :price(420_000)))

  councilfeed.drop_edit("mill", :price)
  type_in("mill", :price(410_000), "11:00")
  expect load().edits("mill") == [Edit { value: :price(410_000), at: at("11:00") }]

  type_in("mill", :price(410_000), "12:00")
  expect load().edits("mill") == [Edit { value: :price(410_000), at: at("12:00") }]
}

test "an edit that isn't pending is protected too, but only in its own field" {
  list_and_sync(["mill"])
  type_in("mill", :price(400_000), "12:00")
  expect_outdated(:price(410_000), at("11:00"), outdated("12:00", :price(400_000)))

  type_in("mill", :status(:withdrawn), "11:00")
  expect load().listing("mill")?.status == :withdrawn
}

test "an outdated edit's error says which edit is in the way" {
  expect "{outdated("12:00", :status(:sold(390_000)))}"
    == "our edit of mill is older than the one that's saved (status sold for 390000.00 at 2027-01-04T12:00:00.000Z), so it wasn't saved"
}
