// Values that we took back, and that a record then gives their field.

import councilfeed {
  Change, Council, Offer, Price, SendOutcome, Value, drop_edit, load, send, sync,
}
import time

with councilfeed

const mistake_notice = "record 2 gave mill the price 42000.00, which we had taken back"

fn at(clock: Str) -> Moment {
  time.parse("2027-01-04T{clock}:00Z") else panic("that's a time")
}

fn listed(address: Str, price: Price) -> Change { :listed(Offer { address, price }) }

fn sync_mill() {
  Council.publish("mill", listed("1 Mill Lane", 400_000), at("09:00"))
  Council.date = at("10:05")
  _ = sync()
}

fn type_in(value: Value, clock: Str = "10:00") {
  councilfeed.edit_listing("mill", value, at(clock))
}

fn take_back(value: Value) {
  type_in(value)
  drop_edit("mill", value.field())
}

fn send_outcomes() -> List<SendOutcome> { send().listings.map(report => report.outcome) }

fn sync_notices() -> List<Text> { sync().notices.map(notice => "{notice}") }

fn send_mistake() {
  sync_mill()
  type_in(:price(42_000))
  expect send_outcomes() == [:accepted(2)]
}

test "a sent price that we edited back is reported when it returns, and holds nothing" {
  send_mistake()
  type_in(:price(400_000), "10:02")
  expect sync_notices() == [mistake_notice]
  expect load().listing("mill")?.price == 42_000 and load().pending_edits().is_empty()

  type_in(:price(400_000), "10:10")
  expect send_outcomes() == [:accepted(3)]
  expect sync_notices() == [mistake_notice]
}

test "a program can read the record and the value" {
  send_mistake()
  drop_edit("mill", :price)
  report = sync()
  expect report.notices is [:returned_value(returned)]
    and [returned.record] == report.applied
    and returned.value == :price(42_000)
}

test "each of a field's taken-back values is remembered" {
  send_mistake()
  type_in(:price(41_000), "10:01")
  type_in(:price(400_000), "10:02")
  expect sync_notices() == [mistake_notice]
}

test "a conflict with our correction is the only notice, if the correction is kept" {
  send_mistake()
  type_in(:price(41_000), "10:01")
  type_in(:price(400_000), "10:10")
  expect sync_notices()
    == ["conflict on mill: our price 400000.00 was kept over record 2 (repriced to 42000.00)"]
}

test "a conflict with our correction is the only notice, if the correction gives way" {
  send_mistake()
  type_in(:price(41_000), "10:01")
  expect sync_notices()
    == ["conflict on mill: our price 41000.00 gave way to record 2 (repriced to 42000.00)"]
}

test "a value that we typed in again doesn't change what's shown, so it isn't reported" {
  send_mistake()
  drop_edit("mill", :price)
  type_in(:price(42_000), "10:02")
  expect sync_notices().is_empty()
}

test "a field's next record ends the memory, even if it repeats the council's value" {
  sync_mill()
  take_back(:price(42_000))
  Council.publish("mill", :repriced(each(380_000, 400_000)), at("11:00"))
  Council.publish("mill", :repriced(42_000), at("11:00"))
  expect sync_notices().is_empty()
}

test "a value that was never sent is remembered too, past another field's record" {
  sync_mill()
  take_back(:price(42_000))
  Council.publish("mill", :withdrawn, at("11:00"))
  Council.publish("mill", :repriced(42_000), at("11:00"))
  expect sync_notices() == ["record 3 gave mill the price 42000.00, which we had taken back"]
}

test "an edit that gave way to a record wasn't taken back" {
  sync_mill()
  type_in(:price(42_000))
  Council.publish("mill", :repriced(380_000), at("11:00"))
  Council.publish("mill", :repriced(42_000), at("11:00"))
  expect sync_notices()
    == ["conflict on mill: our price 42000.00 gave way to record 2 (repriced to 380000.00)"]
}

test "a record's notices come in the order address, price, status" {
  sync_mill()
  Council.publish("mill", :withdrawn, at("09:30"))
  _ = sync()
  take_back(:status(:for_sale))
  take_back(:price(42_000))
  take_back(:address("1a\nMill Lane"))
  Council.publish("mill", listed("1a\nMill Lane", 42_000), at("11:00"))
  expect sync_notices() == [
    `record 3 gave mill the address 1a\nMill Lane, which we had taken back`,
    "record 3 gave mill the price 42000.00, which we had taken back",
    "record 3 gave mill the status for sale, which we had taken back",
  ]
}

test "a conflict with another field's edit comes first, and doesn't stand in for the notice" {
  sync_mill()
  take_back(:price(42_000))
  type_in(:status(:withdrawn), "12:00")
  Council.publish("mill", :repriced(42_000), at("11:00"))
  expect sync_notices() == [
    "conflict on mill: our status withdrawn was set without knowing of record 2 (repriced to 42000.00)",
    mistake_notice,
  ]
}
