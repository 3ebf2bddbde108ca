// One listing: the council's version of it, the agency's edits, and what happens when they meet.

part proofs/listings

import json { Json }
import ./records { Change, Offer, Price, Record, Sequence }
import ./wording { printable }

pub type Status = for_sale | withdrawn | sold(Price)

// `price` is the asking price.
pub data Listing { address: Text, price: Price, status: Status }

pub type Field = address | price | status

// A value for one of a listing's fields.
pub type Value = address(Text) | price(Price) | status(Status)

// The agency set a field to `value` at the time `at`.
pub data Edit { value: Value, at: Moment }

pub type Outcome =
  | edit_kept      // The edit is newer, so the listing still shows it and not the council's value.
  | edit_replaced  // The edit is older, so the listing now shows the council's value.
  | both_apply     // The edit is newer, and the record changed what another field shows.

pub data Conflict { record: Record, local: Edit, outcome: Outcome }

// The record made its listing show this value, which the agency had taken back.
pub data ReturnedValue { record: Record, value: Value }

// The number and the time of the last applied record that gave a field a value, and that value.
pub data LastChange { sequence: Sequence, at: Moment, value: Value }

data Stamp { sequence: Sequence, at: Moment }

// The records that last set a listing's fields. A new listing sets all three, so to keep the saved
// book small, `price` and `status` only hold records that came after `listed`.
data Stamps { listed: Stamp? = none, price: Stamp? = none, status: Stamp? = none }

// The council's version has every change that was applied, even one that an edit hides, so that
// the agency can still go back to it.
pub type Entry {
  pub readonly council: Listing,
  pub readonly edits: List<Edit>,

  // The values of the pending edits that were dropped or replaced since their fields' last changes.
  // A send leaves no trace in the book, so any of them may be on its way back from the council.
  pub readonly taken_back: List<Value> = [],

  // A book from an earlier version has none.
  stamps: Stamps = Stamps {},
}
  // No field has two different edits.
  // allow(slow-guard): there are only three fields.
  claim every a in @edits {
    every b in @edits {
      if a.value.field() == b.value.field() { a == b }
    }
  }

  // No edit hides a change that's newer than it, whichever of them reached the book first.
  // allow(slow-guard): there are only three fields.
  claim every local in @edits {
    if @stamps.get(local.value.field()) is some(stamp) and stamp.at > local.at {
      @council.has(local.value)
    }
  }

pub Entry is Json { omits_defaults = true }

Status is Json

Status is Shown {
  fn text(self) -> Text {
    match self {
      :for_sale => "for sale"
      :withdrawn => "withdrawn"
      :sold(price) => "sold for {price}"
    }
  }
}

Value is Json

Value is Shown {
  fn text(self) -> Text {
    match self {
      :address(address) => "address {printable(address)}"
      :price(price) => "price {price}"
      :status(status) => "status {status}"
    }
  }
}

Conflict is Json

Conflict is Shown {
  fn text(self) -> Text {
    verdict = match @outcome {
      :edit_kept => "was kept over"
      :edit_replaced => "gave way to"
      :both_apply => "was set without knowing of"
    }

    "conflict on {printable(@record.listing_id)}: our {@local.value} {verdict} record {@record.sequence} ({@record.change})"
  }
}

ReturnedValue is Json

ReturnedValue is Shown {
  fn text(self) -> Text {
    "record {@record.sequence} gave {printable(@record.listing_id)} the {@value}, which we had taken back"
  }
}

pub table Value.field(self) -> Field {
  :address(_) => :address
  :price(_)   => :price
  :status(_)  => :status
}

pub fn Listing.get(self, field: Field) -> Value {
  match field {
    :address => :address(@address)
    :price => :price(@price)
    :status => :status(@status)
  }
}

pub fn Listing.has(self, value: Value) -> Bool { @get(value.field()) == value }

fn Listing.set(edit self, value: Value) {
  match value {
    :address(address) => @address = address
    :price(price) => @price = price
    :status(status) => @status = status
  }
}

// Returns the value that a change gives a field, or none if it leaves that field alone.
pub table new_value(change: Change, field: Field) -> Value? {
  :listed(offer)   | :address => :address(offer.address)
  :listed(offer)   | :price   => :price(offer.price)
  :listed(_)       | :status  => :status(:for_sale)
  :repriced(price) | :price   => :price(price)
  :withdrawn       | :status  => :status(:withdrawn)
  :sold(price)     | :status  => :status(:sold(price))
  _                | _        => none
}

// The council's version of a listing after a change. It's none until the listing has been listed.
pub spec fn changed(listing: Listing?, change: Change) -> Listing? {
  match change {
    :listed(offer) => Listing { address: offer.address, price: offer.price, status: :for_sale }
    :repriced(price) => Listing { ..try listing, price }
    :withdrawn => Listing { ..try listing, status: :withdrawn }
    :sold(price) => Listing { ..try listing, status: :sold(price) }
  }
}

// A field's last change after a record of its listing has been applied.
pub spec fn last_change_after(earlier: LastChange?, record: Record, field: Field) -> LastChange? {
  value = new_value(record.change, field) else return earlier
  LastChange { sequence: record.sequence, at: record.at, value }
}

// Whether a record on the edit's listing is newer than the edit, and gives its field another value.
pub spec fn is_overruled_by(local: Edit, record: Record) -> Bool {
  record.at > local.at
    and new_value(record.change, local.value.field()) is some(value)
    and value != local.value
}

// Whether this conflict is to be reported, with this outcome, when its record meets its edit.
// `council` is the council's version before the record.
pub spec fn Conflict.is_due(self, council: Listing, is_quiet: Bool) -> Bool {
  incoming = new_value(@record.change, @local.value.field())
  match @outcome {
    :edit_kept => @record.at <= @local.at and incoming is some(value) and value != @local.value
    :both_apply => @record.at <= @local.at and incoming is none and not is_quiet
    :edit_replaced => is_overruled_by(@local, @record) and not council.has(@local.value)
  }
}

// Returns the changes to send so that the council's version of a listing becomes the one that's
// shown. Only a new listing sets an address, so that of a sold or withdrawn listing is left out.
pub fn changes_to_send(council: Listing, shown: Listing) -> List<Change> {
  // Each value that's sent is shown, so nothing is put back on the market by accident.
  claim every change in result { shown.shows(change) }

  // They leave nothing to send a second time, and each of them is needed.
  claim if shown.status is :for_sale {
    after_changes(council, result) == shown
  } else {
    after_changes(council, result) == Listing { ..shown, address: council.address }
  }

  claim every change in result { not council.shows(change) }
  claim result is [] | [_] | [:repriced(_), :withdrawn | :sold(_)]
  claim (result is [:listed(_)])
    == (shown.status is :for_sale and Listing { ..shown, price: council.price } != council)

  is_status_pending = shown.status != council.status
  if shown.status is :for_sale and (is_status_pending or shown.address != council.address) {
    return [:listed(Offer { address: shown.address, price: shown.price })]
  }

  var changes = List<Change>()
  if shown.price != council.price { changes.push(:repriced(shown.price)) }
  if is_status_pending {
    match shown.status {
      :for_sale => {}
      :withdrawn => changes.push(:withdrawn)
      :sold(price) => changes.push(:sold(price))
    }
  }

  changes
}

// Whether the listing has every value that the change sets.
pub spec fn Listing.shows(self, change: Change) -> Bool { changed(self, change) == self }

spec fn after_changes(listing: Listing, changes: [Change]) -> Listing? {
  change = changes.last() else return listing
  changed(after_changes(listing, changes[..changes.size - 1]), change)
}

// The claims use the same helpers as the code, so these two pin the helpers down.
pub proof fn helpers_read_the_right_field(listing: Listing, value: Value, field: Field) {
  claim listing.has(value) == match value {
    :address(address) => listing.address == address
    :price(price) => listing.price == price
    :status(status) => listing.status == status
  }

  claim listing.get(field).field() == field and listing.has(listing.get(field))
  claim value.field() == match value {
    :address(_) => :address
    :price(_) => :price
    :status(_) => :status
  }
}

pub proof fn new_value_is_what_a_change_sets(listing: Listing, change: Change, field: Field) {
  claim changed(listing, change)?.get(field) == (new_value(change, field) else listing.get(field))
}

fn Stamps.get(self, field: Field) -> Stamp? {
  match field {
    :address => @listed
    :price => @price else @listed
    :status => @status else @listed
  }
}

fn Stamps.add(edit self, record: Record) {
  stamp = Stamp { sequence: record.sequence, at: record.at }
  match record.change {
    :listed(_) => self = Stamps { listed: stamp }
    :repriced(_) => @price = stamp
    :withdrawn | :sold(_) => @status = stamp
  }
}

// Returns none unless the record is a new listing.
pub fn Entry.listed_by(record: Record) -> Entry? {
  :listed(offer) = record.change else return none
  var stamps = Stamps {}
  stamps.add(record)
  Entry {
    council: Listing { address: offer.address, price: offer.price, status: :for_sale },
    edits: [],
    stamps,
  }
}

// Returns none if the change was applied by a version that didn't keep it.
pub fn Entry.last_change(self, field: Field) -> LastChange? {
  stamp = try @stamps.get(field)
  LastChange { sequence: stamp.sequence, at: stamp.at, value: @council.get(field) }
}

// Returns the listing as the agency sees it, which is the council's version with the edits on top.
pub fn Entry.listing(self) -> Listing {
  claim every local in @edits { result.has(local.value) }
  claim every field: Field {
    @edits.any(local => local.value.field() == field) or result.get(field) == @council.get(field)
  }

  var listing = copy @council
  for local in @edits { listing.set(local.value) }
  listing
}

fn Entry.edit_of(self, field: Field) -> read Edit? {
  @edits.first_where(local => local.value.field() == field)
}

// Returns the edits whose values differ from the council's, in the order address, price, status.
pub fn Entry.pending_edits(self) -> List<Edit> {
  claim every local: Edit {
    result.has(local) == (@edits.has(local) and not @council.has(local.value))
  }

  var pending = List<Edit>()
  for field in Field.all {
    local = @edit_of(field) else continue
    if not @council.has(local.value) { pending.push(local) }
  }

  pending
}

// Returns the last change of the edit's field, if that makes the edit late. A tie isn't late.
pub fn Entry.newer_change(self, local: Edit) -> LastChange? {
  change = try @last_change(local.value.field())
  if change.at > local.at and change.value != local.value { change } else { none }
}

// Returns the saved edit of the same field, if that makes this one outdated. A tie doesn't.
pub fn Entry.newer_edit(self, local: Edit) -> Edit? {
  saved = try @edit_of(local.value.field())
  if saved.at > local.at and saved.value != local.value { saved } else { none }
}

// Whether an edit with the same value is already saved, with a later date.
pub fn Entry.has_later_repeat(self, local: Edit) -> Bool {
  @edits.any(saved => saved.at > local.at and saved.value == local.value)
}

// The new edit takes the place of any earlier one of the same field.
pub fn Entry.add_edit(edit self, local: Edit) {
  proved require @newer_change(local) is none and @newer_edit(local) is none
  proved require not @has_later_repeat(local)
  claim @council == old @council and @stamps == old @stamps
  claim every other: Edit {
    @edits.has(other)
      == (other == local
        or ((old @edits).has(other) and other.value.field() != local.value.field()))
  }

  claim @remembers_edit_of(old self, local.value.field())

  @drop_edit(local.value.field())
  @edits.push(local)
}

pub fn Entry.drop_edit(edit self, field: Field) {
  claim @council == old @council and @stamps == old @stamps
  claim every local: Edit {
    @edits.has(local) == ((old @edits).has(local) and local.value.field() != field)
  }

  claim @remembers_edit_of(old self, field)

  if @edit_of(field) is some(dropped) and not @council.has(dropped.value) {
    @taken_back.push_unique(dropped.value)
  }

  @edits.retain(local => local.value.field() != field)
}

// Whether the taken-back values are those of `earlier`, and that of its pending edit of this field.
spec fn Entry.remembers_edit_of(self, earlier: Entry, field: Field) -> Bool {
  every value: Value {
    @taken_back.has(value)
      == (earlier.taken_back.has(value)
        or (value.field() == field
          and not earlier.council.has(value)
          and any local in earlier.edits { local.value == value }))
  }
}

// Whether the record overrules no edit, and only has new values for fields that edits cover.
// `apply` claims that those are just the records after which the listing shows the same as before.
pub spec fn Entry.is_quiet(self, record: Record) -> Bool {
  every local in @edits { not is_overruled_by(local, record) } and every field: Field {
    if new_value(record.change, field) is some(value) and not @council.has(value) {
      any local in @edits { local.value.field() == field }
    }
  }
}

// Whether these are just the conflicts that are due between the record and the edits.
spec fn Entry.has_exact_conflicts(self, record: Record, conflicts: [Conflict]) -> Bool {
  every conflict: Conflict {
    conflicts.has(conflict)
      == (conflict.record == record
        and @edits.has(conflict.local)
        and conflict.is_due(@council, @is_quiet(record)))
  }
}

// Whether the record makes the listing show this taken-back value, with no conflict over its field.
// So the council had the value of any edit of that field, and the record overrules that edit.
pub spec fn Entry.is_returned(self, value: Value, record: Record) -> Bool {
  @taken_back.has(value)
    and new_value(record.change, value.field()) == value
    and not @council.has(value)
    and every local in @edits {
      if local.value.field() == value.field() {
        @council.has(local.value) and is_overruled_by(local, record)
      }
    }
}

// What a person has to be told about a record.
pub data Findings { conflicts: List<Conflict>, returned_values: List<Value> }

// Judges a record against the listing as it is, and then applies it. The steps claim just what the
// rules say, and the claims here are about what must never happen.
pub fn Entry.apply(edit self, record: Record) -> Findings {
  // A record never passes for quiet if it changes what the listing shows, or the other way round.
  claim (old self).is_quiet(record) == (@listing() == old @listing())

  // An edit that isn't older than the record stays. It's reported unless they say the same thing,
  // or the record is quiet and leaves its field alone.
  claim every local in old @edits {
    if local.at >= record.at {
      @edits.has(local)
        and (new_value(record.change, local.value.field()) == local.value
          or ((old self).is_quiet(record) and new_value(record.change, local.value.field()) is none)
          or result.conflicts.any(
            conflict => conflict.record == record and conflict.local == local
          ))
    }
  }

  // Whatever the times are, no edit is lost without a report, unless the council had taken it up.
  claim every local in old @edits {
    @edits.has(local)
      or (old @council).has(local.value)
      or result.conflicts.has(Conflict { record, local, outcome: :edit_replaced })
  }

  // A record that only gives values that the listing already shows, as ours do when they come back,
  // troubles nobody.
  claim if (old @listing()).shows(record.change) {
    result.conflicts.is_empty() and result.returned_values.is_empty()
  }

  // An edit never hides one of the record's values without a report.
  claim @listing().shows(record.change) or not result.conflicts.is_empty()

  // Whatever the times and the edits are, a value that was taken back never reappears unreported.
  claim every value in old @taken_back {
    if @listing().has(value) and not (old @listing()).has(value) {
      result.returned_values.has(value)
        or result.conflicts.any(conflict => conflict.local.value.field() == value.field())
    }
  }

  conflicts = @conflicts_with(record)
  returned_values = @values_returned_by(record, conflicts)
  @update(record)
  Findings { conflicts, returned_values }
}

fn Entry.conflicts_with(self, record: Record) -> List<Conflict> {
  claim @has_exact_conflicts(record, result)

  is_quiet = not Field.all.any(field => @will_show_change(record, field))
  prove is_quiet == @is_quiet(record)

  var conflicts = List<Conflict>()
  for local in @edits {
    if outcome_of(local, record, @council, is_quiet) is some(outcome) {
      conflicts.push(Conflict { record, local, outcome })
    }
  }

  conflicts
}

// If the record conflicts with a field's edit, that's all that's reported of the field.
fn Entry.values_returned_by(self, record: Record, conflicts: [Conflict]) -> List<Value> {
  proved require @has_exact_conflicts(record, conflicts)
  claim every value: Value { result.has(value) == @is_returned(value, record) } by {
    returns_unless_conflict(self, record, conflicts, value)
  }

  values_given_by(record.change).filter(
    value => @taken_back.has(value)
      and @will_show_change(record, value.field())
      and not conflicts.any(conflict => conflict.local.value.field() == value.field())
  )
}

// Whether the field will show another value once the record has been applied.
fn Entry.will_show_change(self, record: Record, field: Field) -> Bool {
  if @edit_of(field) is some(local) { return gives_way(local, record) }
  new_value(record.change, field) is some(value) and not @council.has(value)
}

// Makes the record's changes to the edits, the council's version and what's remembered of it.
fn Entry.update(edit self, record: Record) {
  claim changed(old @council, record.change) == @council
  claim every field: Field {
    @council.get(field) == (new_value(record.change, field) else (old @council).get(field))
  }

  claim every field: Field {
    @last_change(field) == last_change_after((old self).last_change(field), record, field)
  }

  claim every local: Edit {
    @edits.has(local) == ((old @edits).has(local) and not is_overruled_by(local, record))
  }

  claim every value: Value {
    @taken_back.has(value)
      == ((old @taken_back).has(value) and new_value(record.change, value.field()) is none)
  }

  @edits.retain(local => not gives_way(local, record))
  for field in Field.all {
    if new_value(record.change, field) is some(value) { @council.set(value) }
  }

  @stamps.add(record)
  @taken_back.retain(value => new_value(record.change, value.field()) is none)
}

// Returns them in the order address, price, status.
fn values_given_by(change: Change) -> List<Value> {
  claim every value: Value {
    result.has(value) == (new_value(change, value.field()) == value)
  }

  Field.all.filter_map(field => new_value(change, field))
}

// A tie goes to the edit.
fn is_newer(local: Edit, record: Record) -> Bool { local.at >= record.at }

// An edit that the council agrees with has to stay. The next record may be dated earlier than the
// edit, and mustn't overwrite it.
fn gives_way(local: Edit, record: Record) -> Bool {
  not is_newer(local, record)
    and new_value(record.change, local.value.field()) is some(value)
    and value != local.value
}

// Returns none if there's no conflict. `council` is the council's version before the record.
fn outcome_of(local: Edit, record: Record, council: Listing, is_quiet: Bool) -> Outcome? {
  incoming = new_value(record.change, local.value.field()) else {
    return if is_newer(local, record) and not is_quiet { :both_apply } else { none }
  }

  if incoming == local.value { return none }

  // This is a conflict even if the record is quiet. Our next send would overwrite that record,
  // which may be someone else's sale, so a person has to be told.
  if is_newer(local, record) { return :edit_kept }

  // If the council had taken the edit up, it's now only changing its own value.
  if council.has(local.value) { none } else { :edit_replaced }
}
