// Edits that reach the book after the council has changed their field.

import councilfeed { Council, Offer }
import time

with councilfeed

fn at(clock: Str) -> Moment {
  time.parse("2027-01-04T{clock}:00Z") else panic("that's a time")
}

fn list_mill() {
  Council.publish("mill", :listed(Offer { address: "1 Mill Lane", price: 400_000 }), at("09:00"))
}

fn sync_sale() {
  list_mill()
  Council.publish("mill", :sold(375_000), at("11:00"))
  _ = councilfeed.sync()
}

test "an edit that was made before a sale can't hide it" {
  sync_sale()
  earlier = councilfeed.load()
  expect councilfeed.edit_listing("mill", :status(:for_sale), at("10:00")) fails _

  book = councilfeed.load()
  expect book.listing("mill")?.status == :sold(375_000) and book.notices.is_empty()
  expect book == earlier
}
