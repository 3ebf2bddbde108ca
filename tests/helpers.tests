// What the tests share. Every test takes place on 2027-01-04, in UTC. Unless it says otherwise, the
// council lists its houses at 09:00, we edit them at 10:00, and it dates what we send 10:05.

import councilfeed {
  Change, Checkpoint, Council, Offer, Page, Price, Record, SendOutcome, Sequence, Value,
}
import time

with councilfeed

pub fn at(clock: Str) -> Moment {
  time.parse("2027-01-04T{clock}:00Z") else panic("that's a time")
}

// This counts from 09:00, for a test in which only the order of the times matters.
pub fn minute(n: Size) -> Moment { at("09:00") + 1m * n }

pub fn listed(address: Str, price: Price) -> Change { :listed(Offer { address, price }) }

fn first_listing(listing_id: Str) -> Change {
  match listing_id {
    "mill" => listed("1 Mill Lane", 400_000)
    "quay" => listed("2 Quay Street", 700_000)
    else => listed("3 Farm Road", 90_000)
  }
}

// Has the council publish each house's first listing.
pub fn list(listing_ids: [Text]) {
  for id in listing_ids { Council.publish(id, first_listing(id), at("09:00")) }
  Council.date = at("10:05")
}

pub fn list_and_sync(listing_ids: [Text]) {
  list(listing_ids)
  _ = councilfeed.sync()
}

pub fn type_in(listing_id: Str, value: Value, clock: Str = "10:00") {
  councilfeed.edit_listing(listing_id, value, at(clock))
}

// Syncs, and returns the wording of each open notice.
pub fn sync_notices() -> List<Text> { councilfeed.sync().notices.map(notice => "{notice}") }

// Sends, and returns what became of each listing.
pub fn send_outcomes() -> List<(Text, SendOutcome)> {
  councilfeed.send().listings.map(report => (report.listing_id, report.outcome))
}

pub fn pending() -> List<(Text, Value)> {
  councilfeed.load().pending_edits().map(pending => (pending.listing_id, pending.local.value))
}

// These two make records for a test that's only about their numbers.
pub fn withdrawal(sequence: Sequence, listing_id: Str = "mill") -> Record {
  Record { sequence, listing_id, at: at("09:00"), change: :withdrawn }
}

pub fn publish_withdrawals(count: Size) {
  for _ in 0..count { Council.publish("mill", :withdrawn, at("09:00")) }
}

// The council gives these as its next pages, whatever it has published.
pub fn serve_pages(latest: Checkpoint, pages: [List<Record>]) {
  for records in pages {
    Council.records_after.answer_next(:page(Page { latest, records }))
  }
}

pub fn numbers(records: [Record]) -> List<Int> { records.map(record => Int(record.sequence)) }

// A version that kept no last changes saved this, after record 2 had sold mill at 11:00.
pub const old_book = `{"revision":1,"checkpoint":2,"notices":[],"entries":{"mill":{"council":{"address":"1 Mill Lane","price":400000.00,"status":{"sold":375000.00}},"edits":[]}}}`
