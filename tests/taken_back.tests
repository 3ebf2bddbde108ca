// Values that we took back, and that a record then gives their field.

import councilfeed { Council, Edit, OutdatedEdit, Value, drop_edit, load, sync }
import ./helpers { at, list_and_sync, listed, pending, send_outcomes, sync_notices, type_in }

with councilfeed

const mistake_notice = "record 2 gave mill the price 42000.00, which we had taken back"

fn take_back(value: Value) {
  type_in("mill", value)
  drop_edit("mill", value.field())
}

fn send_mistake() {
  list_and_sync(["mill"])
  type_in("mill", :price(42_000))
  expect send_outcomes() == [("mill", :accepted(2))]
}

test "a sent price that we edited back is reported when it returns, and holds nothing" {
  send_mistake()
  type_in("mill", :price(400_000), "10:02")
  expect sync_notices() == [mistake_notice]
  expect load().listing("mill")?.price == 42_000 and load().pending_edits().is_empty()

  type_in("mill", :price(400_000), "10:10")
  expect send_outcomes() == [("mill", :accepted(3))]
  expect sync_notices() == [mistake_notice]
}

test "a program can read the record and the value" {
  send_mistake()
  drop_edit("mill", :price)
  report = sync()
  expect report.notices is [:returned_value(returned)]
    and [returned.record] == report.applied
    and returned.value == :price(42_000)
}

test "each of a field's taken-back values is remembered" {
  send_mistake()
  type_in("mill", :price(41_000), "10:01")
  type_in("mill", :price(400_000), "10:02")
  expect sync_notices() == [mistake_notice]
}

test "a conflict with our correction is the only notice, if the correction is kept" {
  send_mistake()
  type_in("mill", :price(41_000), "10:01")
  type_in("mill", :price(400_000), "10:10")
  expect sync_notices()
    == ["conflict on mill: our price 400000.00 was kept over record 2 (repriced to 42000.00)"]
}

test "a conflict with our correction is the only notice, if the correction gives way" {
  send_mistake()
  type_in("mill", :price(41_000), "10:01")
  expect sync_notices()
    == ["conflict on mill: our price 41000.00 gave way to record 2 (repriced to 42000.00)"]
}

test "a value that we typed in again doesn't change what's shown, so it isn't reported" {
  send_mistake()
  drop_edit("mill", :price)
  type_in("mill", :price(42_000), "10:02")
  expect sync_notices().is_empty()
}

test "a field's next record ends the memory, even if it repeats the council's value" {
  list_and_sync(["mill"])
  take_back(:price(42_000))
  Council.publish("mill", :repriced(each(380_000, 400_000)), at("11:00"))
  Council.publish("mill", :repriced(42_000), at("11:00"))
  expect sync_notices().is_empty()
}

test "a value that was never sent is remembered too, past another field's record" {
  list_and_sync(["mill"])
  take_back(:price(42_000))
  Council.publish("mill", :withdrawn, at("11:00"))
  Council.publish("mill", :repriced(42_000), at("11:00"))
  expect sync_notices() == ["record 3 gave mill the price 42000.00, which we had taken back"]
}

test "an edit that gave way to a record wasn't taken back" {
  list_and_sync(["mill"])
  type_in("mill", :price(42_000))
  Council.publish("mill", :repriced(380_000), at("11:00"))
  Council.publish("mill", :repriced(42_000), at("11:00"))
  expect sync_notices()
    == ["conflict on mill: our price 42000.00 gave way to record 2 (repriced to 380000.00)"]
}

test "a record's notices come in the order address, price, status" {
  list_and_sync(["mill"])
  Council.publish("mill", :withdrawn, at("09:30"))
  _ = sync()
  take_back(:status(:for_sale))
  take_back(:price(42_000))
  take_back(:address("1a\nMill Lane"))
  Council.publish("mill", listed("1a\nMill Lane", 42_000), at("11:00"))
  expect sync_notices() == [
    `record 3 gave mill the address 1a\nMill Lane, which we had taken back`,
    "record 3 gave mill the price 42000.00, which we had taken back",
    "record 3 gave mill the status for sale, which we had taken back",
  ]
}

test "a conflict with another field's edit comes first, and doesn't stand in for the notice" {
  list_and_sync(["mill"])
  take_back(:price(42_000))
  type_in("mill", :status(:withdrawn), "12:00")
  Council.publish("mill", :repriced(42_000), at("11:00"))
  expect sync_notices() == [
    "conflict on mill: our status withdrawn was set without knowing of record 2 (repriced to 42000.00)",
    mistake_notice,
  ]
}

test "a returned value is only reported once its record is applied and committed" {
  list_and_sync(["mill"])
  type_in("mill", :status(:withdrawn))
  expect send_outcomes() == [("mill", :accepted(2))]
  drop_edit("mill", :status)

  Council.hold_back(2)
  report = sync()
  expect report.stop == :gap(2) and report.notices.is_empty()

  Council.release(2)
  batch = councilfeed.pull()
  previewed = batch.report.notices.size
  batch.cancel()
  expect previewed == 1 and load().notices.is_empty()
  expect sync_notices() == ["record 2 gave mill the status withdrawn, which we had taken back"]
}

test "an outdated edit was never saved, so its value isn't taken back" {
  list_and_sync(["mill"])
  type_in("mill", :price(420_000), "12:00")
  expect type_in("mill", :price(410_000), "11:00") fails OutdatedEdit(_)
  drop_edit("mill", :price)
  Council.publish("mill", :repriced(410_000), at("13:00"))
  expect sync_notices().is_empty() and load().listing("mill")?.price == 410_000
}

test "a value that we typed in twice and sent comes back with no notice" {
  list_and_sync(["mill"])
  type_in("mill", :price(420_000))
  type_in("mill", :price(420_000), "10:02")
  expect send_outcomes() == [("mill", :accepted(2))]
  expect sync_notices().is_empty() and pending().is_empty()
  expect load().edits("mill") == [Edit { value: :price(420_000), at: at("10:02") }]
}
