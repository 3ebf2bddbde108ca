import sim
import system { FakeDisk }
import tasks
import ./councilfeed { Council, Inbox, LastChange, LateEdit, StandInCouncil }
import ./tests/helpers { at, list, minute, send_outcomes, type_in }

with Council, Inbox = StandInCouncil.new(), Fs, Disk, FileInfo, FileControl = FakeDisk.new()

fn new_store() -> FolderStore { FolderStore { folder: grants.writable("agency") } }

// Each of these opens the store anew, as another process would.
fn sync() -> councilfeed.Report {
  with Store = new_store() { councilfeed.sync() }
}

fn load() -> Book {
  with Store = new_store() { councilfeed.load() }
}

fn raise_price(listing_id: Str, edited: Moment) {
  with Store = new_store() {
    councilfeed.edit_listing(listing_id, :price(420_000), edited)
  }
}

test "the checkpoint, the edits and the conflicts outlast a power cut" {
  list(["mill"])
  expect load() == Book.new()
  _ = sync()
  raise_price("mill", minute(2) + 2us)
  Council.publish("mill", :repriced(380_000), minute(2) + 1us)
  report = sync()

  Disk.restart(each(0..9))
  book = load()
  expect book.checkpoint == 2 and book.listing("mill")?.price == 420_000
  expect book.notices.size == 1 and book.notices == report.notices
}

test "a late edit is refused after a restart, and leaves the file as it was" {
  list(["mill"])
  Council.publish("mill", :sold(375_000), minute(2) + 1us)
  _ = sync()
  Disk.restart(0)
  saved = copy Fs.files["agency/book.json"]

  with Store = new_store() {
    expect councilfeed.edit_listing("mill", :status(:for_sale), minute(2)) fails LateEdit(found)
      and found.last_change
        == LastChange { sequence: 2, at: minute(2) + 1us, value: :status(:sold(375_000)) }
  }

  expect Fs.files["agency/book.json"] == saved
}

test "a refusal outlasts a restart, reads as one line, and still holds its listing" {
  list(["mill", "quay"])
  _ = sync()
  with Store = new_store() {
    type_in("mill", :price(420_000))
    type_in("quay", :price(690_000))
  }

  Council.refuse("mill", "not\nyours")
  with Store = new_store() {
    expect send_outcomes() == [("mill", :refused("not\nyours")), ("quay", :accepted(3))]
  }

  Disk.restart(each(0..9))
  expect sync().notices.map(notice => "{notice}")
    == [`the council refused our changes to mill: not\nyours`]
  expect load().listing("mill")?.price == 420_000
  with Store = new_store() { expect send_outcomes() == [("mill", :held)] }
}

test "sent values that we dropped are reported when they return after a restart" {
  list(["mill"])
  _ = sync()
  with Store = new_store() {
    type_in("mill", :address("1a Mill Lane"))
    type_in("mill", :price(42_000))
    expect send_outcomes() == [("mill", :accepted(2))]
    councilfeed.drop_edit("mill", :address)
    councilfeed.drop_edit("mill", :price)
  }

  Disk.restart(each(0..9))
  notices = sync().notices
  expect notices.map(notice => "{notice}") == [
    "record 2 gave mill the address 1a Mill Lane, which we had taken back",
    "record 2 gave mill the price 42000.00, which we had taken back",
  ]

  expect load().notices == notices
  with Store = new_store() { councilfeed.dismiss(notices) }
  expect sync().notices.is_empty()
}

test "a book that was saved without last changes loses nothing, and learns each as it comes" {
  edits = `[{"value":{"price":420000.00},"at":"2027-01-04T09:03:00Z"}]`
  record = `{"sequence":2,"listing_id":"barn","at":"2027-01-04T09:01:00Z","change":"withdrawn"}`
  council = `{"address":"1 Mill Lane","price":400000.00,"status":"for_sale"}`
  Fs.files["agency/book.json"] = concat([
    `{"revision":3,"checkpoint":2,"notices":[{"unknown_listing":`,
    record,
    "}],",
    `"entries":{"mill":{"council":`,
    council,
    `,"edits":`,
    edits,
    "}}}",
  ])

  earlier = load()
  expect earlier.checkpoint == 2 and earlier.notices is [:unknown_listing(_)]
  expect earlier.edits("mill") is [local]
    and local.value == :price(420_000)
    and local.at == minute(3)
  expect earlier.council_listing("mill")?.price == 400_000

  list(["mill"])
  Council.publish("barn", :withdrawn, minute(1))
  Council.publish("mill", :withdrawn, minute(5))
  _ = sync()
  book = load()
  expect book.notices == earlier.notices and book.edits("mill") == earlier.edits("mill")
  expect book.last_change("mill", :status)?.at == minute(5)
  expect book.last_change("mill", :price) is none and book.last_change("mill", :address) is none
}

// The version that raised conflicts over quiet records saved this, after it had sent two edits.
const book_with_quiet_conflicts = `{"revision":4,"checkpoint":4,"notices":[{"conflict":{"record":{"sequence":3,"listing_id":"mill","at":"2027-01-04T09:59:00.000Z","change":{"repriced":420000.00}},"local":{"value":{"status":"withdrawn"},"at":"2027-01-04T10:00:00.000Z"},"outcome":"both_apply"}},{"conflict":{"record":{"sequence":4,"listing_id":"mill","at":"2027-01-04T09:59:00.000Z","change":"withdrawn"},"local":{"value":{"price":420000.00},"at":"2027-01-04T10:00:00.000Z"},"outcome":"both_apply"}}],"entries":{"mill":{"council":{"address":"1 Mill Lane","price":420000.00,"status":"withdrawn"},"edits":[{"value":{"price":420000.00},"at":"2027-01-04T10:00:00.000Z"},{"value":{"status":"withdrawn"},"at":"2027-01-04T10:00:00.000Z"}],"stamps":{"listed":{"sequence":1,"at":"2027-01-04T09:00:00.000Z"},"price":{"sequence":3,"at":"2027-01-04T09:59:00.000Z"},"status":{"sequence":4,"at":"2027-01-04T09:59:00.000Z"}}},"quay":{"council":{"address":"2 Quay Street","price":700000.00,"status":"for_sale"},"edits":[],"stamps":{"listed":{"sequence":2,"at":"2027-01-04T09:00:00.000Z"}}}}}`

test "conflicts that were saved over quiet records stay until they're dismissed" {
  Fs.files["agency/book.json"] = copy book_with_quiet_conflicts.bytes
  list(["mill", "quay"])
  Council.publish("mill", :repriced(420_000), at("09:59"))
  Council.publish("mill", :withdrawn, at("09:59"))

  notices = load().notices
  expect notices.map(notice => "{notice}") == [
    "conflict on mill: our status withdrawn was set without knowing of record 3 (repriced to 420000.00)",
    "conflict on mill: our price 420000.00 was set without knowing of record 4 (withdrawn)",
  ]

  expect sync().notices == notices

  Council.publish("mill", :withdrawn, at("11:00"))
  expect sync().checkpoint == 5 and load().notices == notices

  with Store = new_store() { councilfeed.dismiss(notices) }
  expect sync().notices.is_empty()
}

test "a book that remembers no value is saved as it was before values were remembered" {
  Fs.files["agency/book.json"] = copy book_with_quiet_conflicts.bytes
  expect json.encode(load()) == book_with_quiet_conflicts
}

test "a damaged file is neither read as empty nor overwritten" {
  list(["mill"])
  damaged = each("", `{"revision": 1, "checkpoint": 1`, `{"revision": 1}`)
  Fs.files["agency/book.json"] = copy damaged.bytes
  expect sync() fails :not_loaded(_)
  expect Fs.files["agency/book.json"].utf8_lossy() == damaged
}

test "a file whose revision has no next one is refused as damaged" {
  list(["mill"])
  damaged = `{"revision": 9223372036854775807, "checkpoint": 0, "notices": [], "entries": {}}`
  Fs.files["agency/book.json"] = copy damaged.bytes
  expect sync() fails :not_loaded(_)
  expect Fs.files["agency/book.json"].utf8_lossy() == damaged
}

test "a file from a newer version isn't read, since a save would erase what it added" {
  list(["mill"])
  _ = sync()
  saved = Fs.files["agency/book.json"].utf8_lossy()
  Fs.files["agency/book.json"] = saved.replace(`"edits"`, `"photos":[],"edits"`).into_bytes()
  expect load() fails :not_loaded(_)
}

test "a file that may not be read isn't taken for a missing one" {
  list(["mill"])
  _ = sync()
  Fs.denied = ["agency/book.json"]
  expect load() fails :not_loaded(_)
}

test "a book that can't be made durable isn't shown" {
  list(["mill"])
  _ = sync()
  Fs.failing_syncs = 1
  expect load() fails :not_loaded(_)
  expect load().checkpoint == 1
}

test "only the next revision is saved" {
  list(["mill"])
  _ = sync()
  first = load()
  raise_price("mill", minute(2))
  second = load()

  with Store = new_store() { expect Store.save(each(Book.new(), first, second)) is :busy }

  expect load() == second

  // If the file is lost, a book that was made from it doesn't count as the first.
  _ = Fs.files.swap_remove("agency/book.json")
  with Store = new_store() { expect Store.save(second) is :busy }
}

test "the revision that a save tests is the one in the file" (book: Book) {
  Fs.files["agency/book.json"] = json.encode(book).into_bytes()
  expect new_store().saved_revision() == book.revision
  with Store = new_store() { expect Store.load() == :found(book) }
}

test "a file that was damaged after the load isn't overwritten" {
  list(["mill"])
  _ = sync()
  book = load()
  Fs.files["agency/book.json"] = []
  with Store = new_store() { expect Store.save(book) is :failed(_) }
  expect Fs.files["agency/book.json"].is_empty()
}

test "a full disk leaves the last book in place" {
  list(["mill"])
  _ = sync()
  list(["quay"])
  Fs.free_bytes = 20
  expect sync() fails :not_confirmed(_)
  expect load().checkpoint == 1 and load().listing_ids() == ["mill"]
}

test "whatever fails, the file's listings match its checkpoint" {
  houses: List<Text> = ["mill", "quay", "barn"]
  list(houses[..1])
  _ = sync()
  list(houses[1..])
  Council.page_size = 1

  confirmed = simulate(() => sim.with_crashes(() => sync().checkpoint catch _ { 1 }))
  Disk.restart(Sim.below(9))
  book = load()
  expect book.checkpoint >= confirmed and book.listing_ids() == houses[..book.checkpoint]
  expect sync().checkpoint == 3
}

test "processes that share the folder don't overwrite each other" {
  houses: List<Text> = ["mill", "quay", "barn"]
  list(houses)
  _ = sync()

  confirmed = simulate(only: [], () => tasks.map(houses, house => {
    raise_price(house, minute(2)) catch councilfeed.StoreError(:busy) { return false }
    true
  }))

  expect confirmed.has(true)
  expect houses.map(house => load().listing(house)?.price == 420_000) == confirmed
}

test "sends that share the folder with an edit save their refusal once, and keep the edit" {
  list(["mill", "quay"])
  _ = sync()
  raise_price("mill", minute(2))
  Council.refuse("mill", "not yours")

  confirmed = simulate(only: [], () => tasks.map_index(3, task => {
    if task > 0 {
      return with Store = new_store() { councilfeed.send().save_error is none }
    }

    raise_price("quay", minute(2)) catch councilfeed.StoreError(:busy) { return false }
    true
  }))

  expect confirmed[1] and confirmed[2] and load().notices is [:refusal(_)]
  expect (load().listing("quay")?.price == 420_000) == confirmed[0]
}
