// Runs generated steps on the package and on a plain model of its rules, and compares the two.

import councilfeed {
  Change, Council, Edit, Field, LastChange, LateEdit, ListingReport, Notice, Offer, Order,
  OutdatedEdit, Outcome, Price, SendOutcome, Value,
}
import ./helpers { minute }

with councilfeed

// There are few of each of these, so that steps often meet.
type House = mill | quay
type Amount = Int where 1 <= it <= 2
type Minute = Int where 0 <= it <= 3
type Number = Int where 1 <= it <= 8
type News = listed(Amount) | repriced(Amount) | withdrawn | sold(Amount)
type Typed = address(Amount) | price(Amount) | withdrawn | for_sale | sold(Amount)

type Step =
  | publish(House, News, Minute)
  | type_in(House, Typed, Minute)
  | revert(House, Field)
  | hold_back(Number)
  | release(Number)
  | sync
  | pull_and_cancel
  | sync_in_outage
  | dismiss
  | dismiss_record(Number)
  | send(Minute, Trouble)

// What goes wrong in a send.
type Trouble = nothing | refuses(House) | loses_answer | outage

fn price_of(amount: Amount) -> Price {
  if amount == 1 { 100 } else { 200 }
}

fn change_of(news: News) -> Change {
  match news {
    :listed(n) => :listed(Offer { address: "{n} High Street", price: price_of(n) })
    :repriced(n) => :repriced(price_of(n))
    :withdrawn => :withdrawn
    :sold(n) => :sold(price_of(n))
  }
}

fn value_of(typed: Typed) -> (Field, Value) {
  match typed {
    :address(n) => (:address, :address("{n} High Street"))
    :price(n) => (:price, :price(price_of(n)))
    :withdrawn => (:status, :status(:withdrawn))
    :for_sale => (:status, :status(:for_sale))
    :sold(n) => (:status, :status(:sold(price_of(n))))
  }
}

fn values_set_by(change: Change) -> List<(Field, Value)> {
  match change {
    :listed(offer) => [
      (:address, :address(offer.address)),
      (:price, :price(offer.price)),
      value_of(:for_sale),
    ]
    :repriced(price) => [(:price, :price(price))]
    :withdrawn => [value_of(:withdrawn)]
    :sold(price) => [(:status, :status(:sold(price)))]
  }
}

data Model {
  feed: List<(House, Change, Minute)> = [],
  held_back: Set<Int> = Set(),
  checkpoint: Int = 0,
  council: Map<(House, Field), Value> = Map(),
  edits: Map<(House, Field), (Value, Minute)> = Map(),
  taken_back: Map<(House, Field), List<Value>> = Map(),

  // Each comes with the house that it holds, if any.
  notices: List<(Text, House?)> = [],

  // An answer is only lost once a request is accepted, which may be in a later send.
  loses_answer: Bool = false,
}

fn Model.knows(self, house: House) -> Bool { @council.has((house, :price)) }

// Returns the number, the time and the value of the last applied record that set this field.
fn Model.last_change(self, house: House, field: Field) -> (Int, Minute, Value)? {
  if not @knows(house) { return none }
  for number in reverse 1..=@checkpoint {
    (about, change, when) = @feed[number - 1]
    if about == house and Map.of_pairs(values_set_by(change)).get(field) is some(value) {
      return (number, when, value)
    }
  }

  none
}

// Returns the houses in the order that the applied records first listed them.
fn Model.houses(self) -> List<House> {
  var houses = List<House>()
  for (house, change, _) in @feed[..@checkpoint] {
    if change is :listed(_) { houses.push_unique(house) }
  }

  houses
}

fn Model.pending(self, house: House, field: Field) -> Value? {
  (mine, _) = try @edits.get((house, field))
  if @council.get((house, field)) == mine { none } else { mine }
}

fn Model.pending_edits(self) -> List<(Text, Value)> {
  var pending = List<(Text, Value)>()
  for house in @houses() {
    for field in [Field.address, :price, :status] {
      if @pending(house, field) is some(mine) { pending.push((house.name, mine)) }
    }
  }

  pending
}

// This is called just before the field's edit is dropped or replaced.
fn Model.take_back(edit self, house: House, field: Field) {
  if @pending(house, field) is some(mine) {
    @taken_back.get_or_insert((house, field), []).push(mine)
  }
}

fn Model.sync(edit self) {
  while @checkpoint < @feed.size and not @held_back.has(@checkpoint + 1) {
    (house, change, when) = copy @feed[@checkpoint]
    @checkpoint += 1
    if @knows(house) or change is :listed(_) {
      earlier = @listing(house)
      conflicts = Field.all.filter_map(field => @receive(house, field, change, when))
      is_quiet = @listing(house) == earlier
      for (mine, outcome) in conflicts {
        // Rule 4 in NOTES.md holds for a quiet record too.
        if not is_quiet or outcome == :edit_kept { @note(house, mine, outcome) }
      }

      for (field, value) in values_set_by(change) {
        remembered = @taken_back.swap_remove((house, field)) else continue
        if remembered.has(value)
            and not earlier.has(value)
            and @shown(house, field) == value
            and not conflicts.any(((mine, _)) => mine.field() == field) {
          @notices.push(("{@checkpoint} {value} returned", none))
        }
      }
    } else {
      @notices.push(("{@checkpoint} unknown", none))
    }
  }
}

// Returns the edit of this field that the change conflicts with, and how that ends.
fn Model.receive(
  edit self,
  house: House,
  field: Field,
  change: Change,
  when: Minute,
) -> (Value, Outcome)? {
  key = (house, field)
  var conflict: (Value, Outcome)? = none
  incoming = Map.of_pairs(values_set_by(change)).get(field).map(value => copy value)
  if @edits.get(key) is some((mine, edited)) and incoming != mine {
    if edited >= when {
      conflict = (mine, if incoming is none { :both_apply } else { :edit_kept })
    } else if incoming is not none {
      if @council.get(key) != mine { conflict = (mine, :edit_replaced) }
      _ = @edits.swap_remove(key)
    }
  }

  if incoming is some(value) { @council[key] = value }
  conflict
}

fn Model.note(edit self, house: House, mine: Value, outcome: Outcome) {
  @notices.push(("{@checkpoint} {mine} {outcome}", house))
}

fn Model.shown(self, house: House, field: Field) -> Value? {
  @pending(house, field) else @council.get((house, field))
}

fn Model.listing(self, house: House) -> List<Value> {
  Field.all.filter_map(field => @shown(house, field))
}

fn Model.changes_for(self, house: House) -> List<Change> {
  if @shown(house, :status) is some(:status(:for_sale))
      and (@pending(house, :address) is not none or @pending(house, :status) is not none)
      and @shown(house, :address) is some(:address(address))
      and @shown(house, :price) is some(:price(price)) {
    return [:listed(Offer { address, price })]
  }

  var changes = List<Change>()
  if @pending(house, :price) is some(:price(price)) { changes.push(:repriced(price)) }
  if @pending(house, :status) is some(:status(:withdrawn)) { changes.push(:withdrawn) }
  if @pending(house, :status) is some(:status(:sold(price))) { changes.push(:sold(price)) }
  changes
}

fn Model.send(edit self, when: Minute, trouble: Trouble) -> List<ListingReport> {
  if trouble is :loses_answer { @loses_answer = true }

  var reports = List<ListingReport>()
  for house in @houses() {
    if Field.all.all(field => @pending(house, field) is none) { continue }
    changes = @changes_for(house)
    (sent, outcome): (List<Change>, SendOutcome) = if @notices.any(((_, held)) => held == house) {
      ([], :held)
    } else if changes.is_empty() {
      ([], :unsendable)
    } else if reports.any(report => report.outcome is :unconfirmed(_)) {
      ([], :not_tried)
    } else {
      (changes, @request(house, changes, when, trouble))
    }

    reports.push(ListingReport { listing_id: house.name, changes: sent, outcome })
  }

  reports
}

fn Model.request(
  edit self,
  house: House,
  changes: [Change],
  when: Minute,
  trouble: Trouble,
) -> SendOutcome {
  if trouble is :outage { return :unconfirmed("the council is down") }
  if @feed[@checkpoint..].any(((about, _, _)) => about == house) { return :stale }
  if trouble == :refuses(house) {
    @notices.push(("{house} refused {changes}", house))
    return :refused("not yours")
  }

  for change in changes { @feed.push((house, change, when)) }
  if replace(edit @loses_answer, false) { return :unconfirmed("the answer was lost") }
  :accepted(@feed.size)
}

fn take_step(edit model: Model, step: Step) {
  match step {
    :publish(house, news, when) => {
      Council.publish(house.name, change_of(news), minute(when))
      model.feed.push((house, change_of(news), when))
    }
    :type_in(house, typed, when) => if model.knows(house) {
      edit_in_both(edit model, house, typed, when)
    }
    :revert(house, field) => if model.knows(house) {
      councilfeed.drop_edit(house.name, field)
      model.take_back(house, field)
      _ = model.edits.swap_remove((house, field))
    }
    :hold_back(number) => {
      Council.hold_back(number)
      model.held_back.add(number)
    }
    :release(number) => {
      Council.release(number)
      _ = model.held_back.swap_remove(number)
    }
    :sync => {
      stop = councilfeed.sync().stop
      model.sync()
      expect stop
        == if model.checkpoint == model.feed.size { :caught_up } else { :gap(model.checkpoint + 1) }
    }
    :pull_and_cancel => councilfeed.pull().cancel()
    :sync_in_outage => {
      Council.go_down()
      expect councilfeed.sync().stop is :outage(_)
      Council.come_back()
    }
    :dismiss => {
      councilfeed.dismiss(councilfeed.load().notices)
      model.notices.clear()
    }
    :dismiss_record(number) => {
      councilfeed.dismiss(
        councilfeed.load().notices.filter(notice => summary(notice).starts_with("{number} "))
      )
      model.notices.retain(((notice, _)) => not notice.starts_with("{number} "))
    }
    :send(when, trouble) => send_in_both(edit model, when, trouble)
  }
}

fn send_in_both(edit model: Model, when: Minute, trouble: Trouble) {
  Council.date = minute(when)
  match trouble {
    :nothing => {}
    :refuses(house) => Council.refuse(house.name, "not yours")
    :loses_answer => Council.lose_next_answer()
    :outage => Council.go_down()
  }

  earlier = councilfeed.load()
  report = councilfeed.send()
  expect report.listings == model.send(when, trouble) and report.save_error is none
  expect (councilfeed.load() != earlier) == report.listings.any(sent => sent.outcome is :refused(_))

  Council.come_back()
  for house in House.all { Council.allow(house.name) }
}

fn edit_in_both(edit model: Model, house: House, typed: Typed, when: Minute) {
  (field, value) = value_of(typed)
  (sequence, changed, theirs) =
    model.last_change(house, field) else panic("a listing sets each field")
  if changed > when and theirs != value {
    earlier = councilfeed.load()
    expect councilfeed.edit_listing(house.name, value, minute(when)) fails LateEdit(found)
      and found == LateEdit {
        listing_id: house.name,
        last_change: LastChange { sequence, at: minute(changed), value: theirs },
      }

    expect councilfeed.load() == earlier
  } else if model.edits.get((house, field)) is some((mine, edited)) and edited > when {
    if mine == value {
      return councilfeed.edit_listing(house.name, value, minute(when))
    }

    earlier = councilfeed.load()
    expect councilfeed.edit_listing(house.name, value, minute(when)) fails OutdatedEdit(found)
      and found == OutdatedEdit {
        listing_id: house.name,
        newer_edit: Edit { value: mine, at: minute(edited) },
      }

    expect councilfeed.load() == earlier
  } else {
    councilfeed.edit_listing(house.name, value, minute(when))
    model.take_back(house, field)
    model.edits[(house, field)] = (value, when)
  }
}

fn summary(notice: Notice) -> Text {
  match notice {
    :conflict(conflict) => "{conflict.record.sequence} {conflict.local.value} {conflict.outcome}"
    :unknown_listing(record) => "{record.sequence} unknown"
    :refusal(refusal) => "{refusal.listing_id} refused {refusal.changes}"
    :returned_value(returned) => "{returned.record.sequence} {returned.value} returned"
  }
}

fn expect_same(model: Model) {
  book = councilfeed.load()
  expect book.checkpoint == model.checkpoint
  for house in House.all {
    for field in Field.all {
      theirs = model.council.get((house, field))
      shown = if model.edits.get((house, field)) is some((mine, _)) { some(mine) } else { theirs }
      expect book.council_listing(house.name).map(listing => listing.get(field)) == theirs
      expect book.listing(house.name).map(listing => listing.get(field)) == shown

      // Whichever came first, a change is only hidden by an edit that's at least as new.
      if model.last_change(house, field) is some((_, changed, value)) and shown != value {
        expect book.edits(house.name)
          .any(local => local.value == shown and local.at >= minute(changed))
      }
    }
  }

  expect book.notices.map(summary).sorted() == model.notices.map(notice => notice.0).sorted()
  expect book.pending_edits().map(pending => (pending.listing_id, pending.local.value))
    == model.pending_edits()
}

test "the package agrees with a plain model" (
  steps: List<Step>,
  page_size: Number,
  repeats: Bool,
  order: Order,
) {
  Council.page_size = page_size
  Council.repeats = repeats
  Council.order = order

  // One house is there from the start, so that most runs have something to edit.
  var model = Model {}
  for step in [Step.publish(:mill, :listed(1), 0), :sync] + steps + [Step.sync] {
    take_step(edit model, step)
    expect_same(model)
  }
}

// Few of the runs above send for two houses, so these start with an edit of each.
test "sends agree with the plain model too" (
  mill: Typed,
  quay: Typed,
  steps: List<Step>,
  last: Trouble,
) {
  start: List<Step> = [
    :publish(:quay, :listed(1), 0),
    :publish(:mill, :listed(1), 0),
    :sync,
    :type_in(:mill, mill, 1),
    :type_in(:quay, quay, 1),
  ]

  var model = Model {}
  for step in start + steps + [Step.send(2, last), :sync, :send(3, :nothing), :sync] {
    take_step(edit model, step)
    expect_same(model)
  }
}

// What we may do to mill while the answer to a send is on its way.
type SecondThought = type_in(Typed, Minute) | revert(Field)

// Few of the runs above change an edit between its send and the next sync, so these all may.
test "second thoughts about what was sent agree with the plain model too" (
  rounds: List<(Typed, Minute, List<SecondThought>)>,
) {
  var steps: List<Step> = [:publish(:mill, :listed(1), 0), :sync]
  for (typed, dated, thoughts) in rounds {
    steps += [Step.type_in(:mill, typed, 1), :send(dated, :nothing)]
    for thought in thoughts {
      steps.push(match thought {
        :type_in(correction, when) => :type_in(:mill, correction, when)
        :revert(field) => :revert(:mill, field)
      })
    }

    steps += [Step.sync, :dismiss]
  }

  var model = Model {}
  for step in steps {
    take_step(edit model, step)
    expect_same(model)
  }
}
