// Edits that reach the book after a newer edit of their field.

import councilfeed { Council, Edit, LateEdit, Offer, OutdatedEdit, Value, load }
import time

with councilfeed

fn at(clock: Str) -> Moment {
  time.parse("2027-01-04T{clock}:00Z") else panic("that's a time")
}

fn type_in(value: Value, edited: Moment) { councilfeed.edit_listing("mill", value, edited) }

fn sync_and_edit_at_noon(value: Value) {
  Council.publish("mill", :listed(Offer { address: "1 Mill Lane", price: 400_000 }), at("09:00"))
  _ = councilfeed.sync()
  type_in(value, at("12:00"))
}

fn noon_edit(value: Value) -> Edit { Edit { value, at: at("12:00") } }

fn expect_refusal(value: Value, edited: Moment, newer: Value) {
  earlier = load()
  expect type_in(value, edited) fails OutdatedEdit(refusal)
    and refusal == OutdatedEdit { listing_id: "mill", newer_edit: noon_edit(newer) }
  expect load() == earlier
}

test "an older withdrawal can't replace a sale, but a tie can" {
  sync_and_edit_at_noon(:status(:sold(390_000)))
  expect_refusal(:status(:withdrawn), each(at("10:00"), at("12:00") - 1us), :status(:sold(390_000)))

  type_in(:status(:withdrawn), at("12:00"))
  expect load().edits("mill") == [noon_edit(:status(:withdrawn))]
}

test "an edit that's late is refused as late, whatever its field's saved edit is" {
  sync_and_edit_at_noon(:status(:sold(390_000)))
  expect type_in(:status(each(:withdrawn, :sold(390_000))), at("08:00")) fails LateEdit(refusal)
    and refusal.last_change.sequence == 1
}

test "the same edit again keeps the later date, and dropping it makes way" {
  sync_and_edit_at_noon(:price(420_000))
  type_in(:price(420_000), at("10:00"))
  expect load().edits("mill") == [noon_edit(:price(420_000))]
  expect_refusal(:price(410_000), at("11:00"), :price(420_000))

  councilfeed.drop_edit("mill", :price)
  type_in(:price(410_000), at("11:00"))
  expect load().edits("mill") == [Edit { value: :price(410_000), at: at("11:00") }]

  type_in(:price(410_000), at("12:00"))
  expect load().edits("mill") == [noon_edit(:price(410_000))]
}

test "an edit that isn't pending is protected too, but only in its own field" {
  sync_and_edit_at_noon(:price(400_000))
  expect_refusal(:price(410_000), at("11:00"), :price(400_000))

  type_in(:status(:withdrawn), at("11:00"))
  expect load().listing("mill")?.status == :withdrawn
}

test "a refusal says which edit is in the way" {
  expect "{OutdatedEdit { listing_id: "mill", newer_edit: noon_edit(:status(:sold(390_000))) }}"
    == "our edit of mill is older than the one that's saved (status sold for 390000.00 at 2027-01-04T12:00:00.000Z), so it wasn't saved"
}
