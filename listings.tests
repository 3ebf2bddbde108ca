import ./tests/helpers { listed, minute }

fn cottage() -> Entry {
  change = listed("1 Mill Lane", 400)
  record = Record { sequence: 1, listing_id: "a", at: minute(0), change }
  Entry.listed_by(record) else panic("that's a new listing")
}

// The agency raised the price to 500 at minute 10.
fn edited_cottage() -> Entry {
  var entry = cottage()
  entry.add_edit(Edit { value: :price(500), at: minute(10) })
  entry
}

fn Entry.receive(edit self, change: Change, at: u8) -> List<Outcome> {
  record = Record { sequence: 2, listing_id: "a", at: minute(at), change }
  @apply(record).conflicts.map(conflict => conflict.outcome)
}

fn listing_after(change: Change) -> Listing {
  var entry = cottage()
  _ = entry.receive(change, 1)
  entry.listing()
}

test listing_after {
  :repriced(450) => Listing { address: "1 Mill Lane", price: 450, status: :for_sale }
  :withdrawn     => Listing { address: "1 Mill Lane", price: 400, status: :withdrawn }
  :sold(390)     => Listing { address: "1 Mill Lane", price: 400, status: :sold(390) }
}

test "only a new listing puts a withdrawn one back on the market" {
  var entry = cottage()
  _ = entry.receive(:withdrawn, 1)
  _ = entry.receive(:repriced(350), 2)
  expect entry.listing().status == :withdrawn

  _ = entry.receive(listed("1a Mill Lane", 300), 3)
  expect entry.listing() == Listing { address: "1a Mill Lane", price: 300, status: :for_sale }
}

fn price_and_conflicts(change: Change, at: u8) -> (Price, List<Outcome>) {
  var entry = edited_cottage()
  outcomes = entry.receive(change, at)
  (entry.listing().price, outcomes)
}

test price_and_conflicts {
  :repriced(450), 9  => (500, [:edit_kept])
  :repriced(450), 10 => (500, [:edit_kept])
  :repriced(450), 11 => (450, [:edit_replaced])
  :repriced(500), 9  => (500, [])
  :repriced(500), 11 => (500, [])
  :withdrawn, 9      => (500, [:both_apply])
  :withdrawn, 11     => (500, [])
}

test "a new listing meets each edit by itself" {
  var entry = edited_cottage()
  entry.add_edit(Edit { value: :status(:withdrawn), at: minute(2) })
  outcomes = entry.receive(listed("1a Mill Lane", 300), 5)
  expect outcomes == [:edit_kept, :edit_replaced]
  expect entry.listing() == Listing { address: "1a Mill Lane", price: 500, status: :for_sale }
}

test "an edit that the council took up gives way to a later change without a conflict" {
  var entry = edited_cottage()
  expect entry.receive(:repriced(500), 11).is_empty()
  expect entry.receive(:repriced(450), 12).is_empty()
  expect entry.listing().price == 450
}

test "an edit that the council took up still isn't overwritten by a backdated change" {
  var entry = edited_cottage()
  expect entry.receive(:repriced(500), 11).is_empty()
  expect entry.receive(:repriced(450), 9) == [:edit_kept]
  expect entry.listing().price == 500
}

test "dropping an edit shows the change that it hid" {
  var entry = edited_cottage()
  _ = entry.receive(:repriced(450), 9)
  entry.drop_edit(:price)
  expect entry.listing().price == 450
}

test "a second edit of a field takes the place of the first" {
  var entry = edited_cottage()
  entry.add_edit(Edit { value: :price(520), at: minute(12) })
  expect entry.edits == [Edit { value: :price(520), at: minute(12) }]
}

// The council has the cottage with this status, and the agency has edited it to have these values.
fn sent_for(status: Status, values: [Value]) -> List<Change> {
  council = Listing { ..cottage().council, status }
  var shown = copy council
  for value in values { shown.set(value) }
  changes_to_send(council, shown)
}

test sent_for {
  :for_sale, [:price(400)]                                      => []
  :for_sale, [:price(420)]                                      => [:repriced(420)]
  :for_sale, [:address("1a")]                                   => [listed("1a", 400)]
  :for_sale, [:address("1a"), :price(420)]                      => [listed("1a", 420)]
  :for_sale, [:address("1a"), :status(:withdrawn)]              => [:withdrawn]
  :for_sale, [:address("1a"), :price(420), :status(:sold(410))] => [:repriced(420), :sold(410)]
  :withdrawn, [:status(:for_sale)]                              => [listed("1 Mill Lane", 400)]
  :withdrawn, [:address("1a")]                                  => []
  :withdrawn, [:address("1a"), :price(420)]                     => [:repriced(420)]
  :sold(390), [:address("1a")]                                  => []
  :sold(390), [:status(:sold(395))]                             => [:sold(395)]
  :sold(390), [:price(420), :status(:for_sale)]                 => [listed("1 Mill Lane", 420)]
}

fn wording(value: Value, change: Change, outcome: Outcome) -> Text {
  record = Record { sequence: 2, listing_id: "mill", at: minute(1), change }
  Conflict { record, local: Edit { value, at: minute(1) }, outcome }.text()
}

test wording {
  :price(500), :repriced(450), :edit_kept          => "conflict on mill: our price 500.00 was kept over record 2 (repriced to 450.00)"
  :status(:for_sale), :withdrawn, :edit_replaced   => "conflict on mill: our status for sale gave way to record 2 (withdrawn)"
  :status(:withdrawn), :sold(390), :edit_kept      => "conflict on mill: our status withdrawn was kept over record 2 (sold for 390.00)"
  :status(:sold(410)), :repriced(450), :both_apply => "conflict on mill: our status sold for 410.00 was set without knowing of record 2 (repriced to 450.00)"
}

test "a conflict with a new listing names both addresses" {
  change = listed("1 Mill Lane", 400)
  expect wording(:address("The Mill"), change, :edit_replaced)
    == "conflict on mill: our address The Mill gave way to record 2 (1 Mill Lane listed at 400.00)"
}
