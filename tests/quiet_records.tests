// Records that leave their listing showing just what it did.

import councilfeed { Change, Council, Offer, SendOutcome, Value, load, send, sync }
import time

with councilfeed

fn at(clock: Str) -> Moment {
  time.parse("2027-01-04T{clock}:00Z") else panic("that's a time")
}

fn list_mill_and_quay() {
  Council.publish("mill", :listed(Offer { address: "1 Mill Lane", price: 400_000 }), at("09:00"))
  Council.publish("quay", :listed(Offer { address: "2 Quay Street", price: 700_000 }), at("09:00"))
}

fn sync_and_edit_mill(values: [Value]) {
  list_mill_and_quay()
  _ = sync()
  for value in values { councilfeed.edit_listing("mill", value, at("10:00")) }
}

fn sync_notices() -> List<Text> { sync().notices.map(notice => "{notice}") }

fn send_outcomes() -> List<SendOutcome> { send().listings.map(report => report.outcome) }

test "a record that changes what the listing shows is a conflict, and holds it" {
  sync_and_edit_mill([:price(420_000)])
  Council.publish("mill", :withdrawn, at("09:30"))
  expect sync_notices()
    == ["conflict on mill: our price 420000.00 was set without knowing of record 3 (withdrawn)"]
  expect send_outcomes() == [:held]
}

test "an edit that gives way is reported, and so is a record for a listing that was never listed" {
  sync_and_edit_mill([:price(420_000)])
  Council.publish("mill", :repriced(380_000), at("11:00"))
  Council.publish("barn", :withdrawn, at("11:00"))
  expect sync_notices() == [
    "conflict on mill: our price 420000.00 gave way to record 3 (repriced to 380000.00)",
    "record 4 (withdrawn) is for barn, which isn't listed",
  ]
}

test "a record that only looks quiet because our edit hides it is reported, and isn't overwritten" {
  (value, change): (Value, Change) = each(
    (:status(:withdrawn), :sold(375_000)),
    (:status(:for_sale), :sold(375_000)),
    (:price(420_000), :repriced(380_000)),
    (:price(420_000), :repriced(400_000)),
  )

  sync_and_edit_mill([value])
  shown = load().listing("mill")
  Council.publish("mill", change, at(each("09:30", "10:00")))
  expect sync().notices is [:conflict(conflict)] and conflict.outcome == :edit_kept
  expect load().listing("mill") == shown
  expect send_outcomes() == [:held]
}
