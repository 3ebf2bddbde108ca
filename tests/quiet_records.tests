// Records that leave their listing showing just what it did.

import councilfeed {
  Change, ChangeRequest, Council, Inbox, LastChange, LateEdit, Price, Value, load, sync,
}
import ./helpers { at, list_and_sync, pending, send_outcomes, sync_notices, type_in }

with councilfeed

test "our own price coming back doesn't hold a later withdrawal" {
  list_and_sync(["mill", "quay"])
  type_in("mill", :price(420_000))
  expect send_outcomes() == [("mill", :accepted(3))]
  type_in("mill", :status(:withdrawn), "10:10")

  report = sync()
  expect report.applied.map(record => record.sequence) == [3] and report.notices.is_empty()
  expect send_outcomes() == [("mill", :accepted(4))]
  expect Inbox.submit.calls.last()?.args.request
    == ChangeRequest { listing_id: "mill", seen: 3, changes: [:withdrawn] }
}

test "two edits that are sent together, and dated before we made them, raise no conflict" {
  list_and_sync(["mill", "quay"])
  type_in("mill", :price(420_000))
  type_in("mill", :status(:withdrawn))
  Council.date = at("09:59")
  Council.page_size = each(1, 100)
  expect send_outcomes() == [("mill", :accepted(4))]

  report = sync()
  expect report.applied.map(record => record.sequence) == [3, 4] and report.notices.is_empty()
  expect pending().is_empty()
}

test "a quiet record moves the checkpoint, and is its field's last change" {
  list_and_sync(["mill", "quay"])
  type_in("mill", :status(:withdrawn))
  Council.publish("mill", :repriced(400_000), at("09:30"))
  report = sync()
  expect report.checkpoint == 3 and report.notices.is_empty()
  expect pending() == [("mill", :status(:withdrawn))]

  expect type_in("mill", :price(420_000), "09:15") fails LateEdit(found)
    and found.last_change == LastChange { sequence: 3, at: at("09:30"), value: :price(400_000) }
}

test "each record is judged by itself, however they're split into pages and syncs" {
  list_and_sync(["mill", "quay"])
  type_in("mill", :status(:withdrawn))
  Council.page_size = each(1, 100)
  syncs_between = each(false, true)
  prices: List<Price> = [380_000, 380_000, 400_000]
  for price in prices {
    Council.publish("mill", :repriced(price), at("09:30"))
    if syncs_between { _ = sync() }
  }

  expect sync_notices() == [
    "conflict on mill: our status withdrawn was set without knowing of record 3 (repriced to 380000.00)",
    "conflict on mill: our status withdrawn was set without knowing of record 5 (repriced to 400000.00)",
  ]
}

test "a record that replaces an edit isn't quiet, even if it repeats the council's value" {
  list_and_sync(["mill", "quay"])
  type_in("mill", :price(420_000))
  type_in("mill", :status(:withdrawn), "12:00")
  Council.publish("mill", :repriced(400_000), at("11:00"))
  expect sync_notices() == [
    "conflict on mill: our price 420000.00 gave way to record 3 (repriced to 400000.00)",
    "conflict on mill: our status withdrawn was set without knowing of record 3 (repriced to 400000.00)",
  ]
}

test "a record that changes what the listing shows is a conflict, and holds it" {
  list_and_sync(["mill", "quay"])
  type_in("mill", :price(420_000))
  Council.publish("mill", :withdrawn, at("09:30"))
  expect sync_notices()
    == ["conflict on mill: our price 420000.00 was set without knowing of record 3 (withdrawn)"]
  expect send_outcomes() == [("mill", :held)]
}

test "an edit that gives way is reported, and so is a record for a listing that was never listed" {
  list_and_sync(["mill", "quay"])
  type_in("mill", :price(420_000))
  Council.publish("mill", :repriced(380_000), at("11:00"))
  Council.publish("barn", :withdrawn, at("11:00"))
  expect sync_notices() == [
    "conflict on mill: our price 420000.00 gave way to record 3 (repriced to 380000.00)",
    "record 4 (withdrawn) is for barn, which isn't listed",
  ]
}

test "a record that only looks quiet because our edit hides it is reported, and isn't overwritten" {
  (value, change): (Value, Change) = each(
    (:status(:withdrawn), :sold(375_000)),
    (:status(:for_sale), :sold(375_000)),
    (:price(420_000), :repriced(380_000)),
    (:price(420_000), :repriced(400_000)),
  )

  list_and_sync(["mill", "quay"])
  type_in("mill", value)
  shown = load().listing("mill")
  Council.publish("mill", change, at(each("09:30", "10:00")))
  expect sync().notices is [:conflict(conflict)] and conflict.outcome == :edit_kept
  expect load().listing("mill") == shown
  expect send_outcomes() == [("mill", :held)]
}

test "a quiet record that one edit hides is no conflict with the others" {
  list_and_sync(["mill", "quay"])
  type_in("mill", :price(420_000))
  type_in("mill", :status(:withdrawn))
  Council.publish("mill", :repriced(380_000), at("09:30"))
  expect sync_notices()
    == ["conflict on mill: our price 420000.00 was kept over record 3 (repriced to 380000.00)"]
}

test "our own record is still reported if we gave one of its fields another value after sending" {
  (sent, later): (Value, Value) =
    each((:price(420_000), :price(430_000)), (:address("1a Mill Lane"), :status(:withdrawn)))

  list_and_sync(["mill", "quay"])
  type_in("mill", sent)
  expect send_outcomes() == [("mill", :accepted(3))]
  type_in("mill", later, "10:10")
  expect sync().notices is [:conflict(conflict)]
    and conflict.outcome == :edit_kept
    and conflict.local.value == later
}
