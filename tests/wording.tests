// Whatever the council sends as an id or an address, a notice or an error stays one plain line.

import councilfeed {
  Change, Conflict, Edit, LastChange, LateEdit, ListingReport, Notice, Offer, OutdatedEdit, Outcome,
  PendingEdit, Record, Refusal, ReturnedValue, UnknownListing,
}

fn has_control(text: Str) -> Bool {
  text.chars.any(c => c is '\u{0}'..='\u{1f}' | '\u{7f}'..='\u{9f}')
}

test "no notice or error has a control character" (
  notice: Notice,
  unknown: UnknownListing,
  late: LateEdit,
  outdated: OutdatedEdit,
) {
  expect not has_control("{notice}")
  expect not has_control("{unknown}")
  expect not has_control("{late}")
  expect not has_control("{outdated}")
}

// Returns each kind of notice, error and report, with `text` as every id, address and reason.
fn wordings(text: Str) -> List<Text> {
  at = Moment.epoch()
  change = Change.listed(Offer { address: text, price: 400 })
  record = Record { sequence: 2, listing_id: text, at, change }
  local = Edit { value: :address(text), at }
  last_change = LastChange { sequence: 2, at, value: :address(text) }
  Outcome.all.map(outcome => Notice.conflict(Conflict { record, local, outcome }).text()) + [
    Notice.unknown_listing(record).text(),
    Notice.refusal(Refusal { listing_id: text, changes: [change], reason: text }).text(),
    Notice.returned_value(ReturnedValue { record, value: :address(text) }).text(),
    UnknownListing { listing_id: text }.text(),
    LateEdit { listing_id: text, last_change }.text(),
    OutdatedEdit { listing_id: text, newer_edit: local }.text(),
    PendingEdit { listing_id: text, local }.text(),
    ListingReport { listing_id: text, changes: [change], outcome: :refused(text) }.text(),
    ListingReport { listing_id: text, changes: [change], outcome: :unconfirmed(text) }.text(),
  ]
}

test "just the control characters are spelled out, wherever they are" {
  code = each(0..=0xff)
  c = Char(u8(code))
  shown = match code {
    0x0a => `\n`
    0x00..=0x1f | 0x7f..=0x9f => `\u{` + code.hex(1) + "}"
    else => "{c}"
  }

  // A line separator, a direction mark and a wide character aren't control characters.
  others = "\u{2028}\u{202e}\u{1f3e0}"
  expect wordings("{c}{others}{c}")
    == wordings("TEXT").map(wording => wording.replace("TEXT", "{shown}{others}{shown}"))
}
