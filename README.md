# councilfeed
A Stet package that keeps an agency's listings in step with a council's feed of numbered changes: new listings, price changes, withdrawals and sales. It pulls from the checkpoint that it last saved, stops at any gap until the missing record arrives, and reports local edits that clash with a change. It can also send those edits to the council.

## Using it
Add it with `stet add PATH/TO/THIS/FOLDER council/councilfeed`, and put this line below its entry in your package.stet:

      may use files, tasks, grants.Site, Clock

Your program chooses the council's host and the folder, and the package can reach nothing else. List both in your own limits, as in `may connect to feed.council.example` and `may edit listings`.

```stet
import council/councilfeed { Council, Store }
import council/councilfeed/folder_store { FolderStore }
import council/councilfeed/web_council { WebCouncil }
import grants
import web

fn main() {
  api = web.Client { site: web.site("https://feed.council.example") }
  pages = grants.get("/records").allow_extra([], ["after"]).max_calls(Int.max_value())
  store = FolderStore { folder: grants.writable("listings") }

  with grants.Site = grants.allow(api, [pages]), Council = WebCouncil {}, Store = store {
    report = councilfeed.sync()
    Console.print("at record {report.checkpoint}: {report.stop}")
    for notice in report.notices { Console.print("please check: {notice}") }
  }
}
```

That can run unattended. Its notices stay in the book until a person [dismisses them](#dismissing-notices).

| Call | What it does |
|-|-|
| `sync()` | Pulls a batch and commits it. Its report has the records `applied`, the `checkpoint`, the open `notices` and why it stopped. |
| `pull()` | Returns a batch that's applied but not saved. Look at its `book` and `report`, and then `commit()` or `cancel()` it. Doing neither doesn't compile. |
| `load()` | Returns the saved book, which has `checkpoint`, `notices`, `listing_ids()`, `listing(id)`, `council_listing(id)`, `edits(id)` and `pending_edits()`. |
| `edit_listing(id, :price(420_000), Clock.now())` | Saves a local edit of the `:address`, `:price` or `:status`, unless it's late or outdated. |
| `drop_edit(id, :price)` | Goes back to the council's value. It doesn't undo a send. |
| `send()` | Sends the pending edits to the council, and reports on each of their listings. |
| `dismiss(notices)` | Clears notices, which otherwise stay in the book and in every report. Pass only those that a person has seen and settled. |
| `printable(text)` | Makes an id or an address safe to print, in the way that a notice does. |

**Stopping isn't a failure.** What came before is saved, and `report.stop` is `:caught_up`, `:gap(n)`, `:disputed(n)` (this pull got two different records with that number), `:council_behind(n)` (the feed ends before your checkpoint) or `:outage(why)`. Sync again later.

**A call fails** with `:busy` if someone else saved first, and then it has changed nothing and you can call it again. After `:not_confirmed`, the save either happened in full or not at all. `:not_loaded` means that the book couldn't be read. Each call to the council or the store may take up to 60 s, and the `web.Client` has its own shorter `timeout`.

**A late edit is refused.** A field's *last change* is the highest-numbered applied record that gave it a value. A new listing gives all three, and a sale only the status. An edit is late if that change is dated after it and gave another value, so a tie isn't late. `edit_listing` then fails with a `LateEdit`, which has the `listing_id`, and the `last_change` with its `sequence`, `at` and `value`, so that a person can look and edit again. Nothing is saved, no notice is added, and any earlier edit of the field stays.

**So is an outdated edit.** An edit that isn't late is *outdated* if its field's saved edit is dated after it and has another value, so a tie replaces that edit. `edit_listing` then fails with an `OutdatedEdit`, which has the `listing_id`, and the `newer_edit` with its `value` and `at`. Nothing is saved, and `drop_edit` makes way. If the values are the same, the call succeeds, and the edit keeps the later date.

**A conflict** has the `record`, your `local` edit and an `outcome`:

| The record | Your edit is newer, or as new | Your edit is older |
|-|-|-|
| gives the field another value | `:edit_kept` | `:edit_replaced`, with no conflict if the council already had your value |
| gives it the same value | no conflict | no conflict |
| changes another field | `:both_apply`, with no conflict if the record is quiet | no conflict |

**A quiet record raises no conflict, unless your edit hides it.** A record is *quiet* if its listing, with your edits on top, shows the same address, price and status just after it's applied as just before. That's so when a change that you sent comes back, or when the council repeats a value.
- It doesn't matter who the record came from. Each is judged by itself, in its turn, however the records are split into pages or syncs.
- A quiet record is applied like any other. It's in the report, moves the checkpoint, changes the council's version of the listing, and is the last change of the fields that it gives.
- A record for a listing that was never listed is still reported, and notices that are already saved stay until they're dismissed.
- `:edit_kept` is still reported. There the listing only shows the same because your edit hides the record's value, and your next send would overwrite it. That record may be your own, if you sent a field and then gave it another value before the sync. A new listing, which is how an address is sent, has all three fields.

**You're told if a value that you took back returns.** A value is *taken back* when you drop or replace a pending edit that has it, whether or not it was sent. The book remembers all of a field's taken-back values until a record next gives that field a value. If that record changes what the field shows to one of them, whoever it came from, there's a `:returned_value` notice with the `record` and the `value`. It reads `record 2 gave mill the price 42000.00, which we had taken back`.
- There's one for each such field, after the record's conflicts, in the order address, price, status. There's none for a field whose edit the record conflicts with.
- It stays until it's dismissed, but doesn't hold the listing, so you can edit the field again and send that.

**Ids and addresses** are saved, and given to your program, exactly as the council sent them. In the wording of a notice, an error or a send's report, a line feed in one, or in a refusal's reason, is shown as `\n`, and any other control character (U+0000 to U+001F, and U+007F to U+009F) by its number, as in `\u{1b}`. If you print one yourself, pass it through `printable`, as the demo's list does.

`FolderStore` rewrites one JSON file at each save, so with 500,000 listings an edit took 0.6 s, and the file was 120 MB. To use your own database or transport, implement the `Store` or `Council` port in councilfeed.stet, or `Inbox` in sending.stet. A book can be written as JSON.

## Sending edits
An edit is *pending* if its value differs from the council's in the book. `pending_edits()` lists them by listing, and then by address, price and status. Only `send()` sends them, through the `Inbox` port, so a program that never sends needn't provide that or allow its request. One that does imports `Inbox`, and adds this to the `main` above:

```stet
body = grants.json_body([:text("listing_id"), :any("seen"), :any("changes")])
changes = grants.post("/changes", body).max_calls(Int.max_value())

with grants.Site = grants.allow(api, [changes]), Inbox = WebCouncil {}, Store = store {
  report = councilfeed.send()
  for listing in report.listings { Console.print("{listing}") }
  if report.save_error is some(e) { Console.print("can't keep the refusals: {e}") }
}
```

A send works from the book as it was when it began, and makes at most one request for each listing. If the listing shows as for sale, and its address or status is pending, that has one new listing with the address and price that it shows. Otherwise it has a price change if the price is pending, and then a withdrawal or a sale if the status is. For each listing with pending edits, the report has the `listing_id`, the `changes` that were sent and an `outcome`:

| Outcome | What happened |
|-|-|
| `:accepted(n)` | The changes were published, and the last is record n. The edits stay pending until a sync brings those records, which meet your edits like anyone else's. |
| `:stale` | The listing has a record above your checkpoint, or the feed ends below it. Sync first. |
| `:refused(why)` | Nothing was published. The edits stay, and the refusal is saved as a notice. |
| `:unconfirmed(why)` | There was no usable answer, so the changes may have been published. The send makes no more requests. It's safe to send again, since the request is stale if they were. |
| `:not_tried` | It needed a request, but an earlier listing was unconfirmed. |
| `:held` | It has an open conflict or refusal, and gets no request until those are dismissed. |
| `:unsendable` | Only its address is pending, and it's sold or withdrawn. Sending that would put it back on the market. |

**A send only fails** if the book can't be loaded at the start. It saves its refusals after its last request, on top of whatever was saved meanwhile, and tries for about 13 s while the store is busy. If they can't be saved, the report has a `save_error`, and the next send may ask for those listings again. With no refusal, it saves nothing.

## Dismissing notices
Leave this step to a person. Dismissing a conflict lifts the hold and leaves your edit in place, so the next send may overwrite the other agency's record, even a sale. To let that record stand, call `drop_edit` first.

```stet
import council/councilfeed { Notice, Store }
import council/councilfeed/folder_store { FolderStore }
import grants
import io

fn main() {
  with Store = FolderStore { folder: grants.writable("listings") } {
    var settled = List<Notice>()
    for notice in councilfeed.load().notices {
      // Unlike Console.print, this fails if the text can't be written, so nothing is cleared unseen.
      io.write_stdout("{notice}\nDismiss it? [y/N] ")
      if io.read_stdin_line(1024) is some(answer) and answer == "y" { settled.push(notice) }
    }

    councilfeed.dismiss(settled)
  }
}
```

## Limits
- A book that was saved before taken-back values were kept still loads, but remembers none from that time. So one of those can return with no notice. While a book remembers a value, or has a notice of one, those earlier versions refuse to load it from a `FolderStore`.
- Once a book has a refusal, versions from before `send` refuse to load it from a `FolderStore`, until that notice is dismissed.
- A book that was saved before last changes were kept still loads, but doesn't know them. So no edit of a field is late until the council next gives that field a value, and a late edit that's already in the book stays. Once a book has a last change, those earlier versions refuse to load it from a `FolderStore`.
- Separate pulls aren't compared. If two get different records under one number, the first pull that gets just one version applies it, and a version that comes later is ignored without a notice.
- A feed that starts its numbers again can't be told from the old one. Syncs stop with `:council_behind` until it reaches the checkpoint, and then carry on from there, without its earlier records.
- A missing book is taken for a new one. So if the file or its folder is lost, a sync rebuilds the listings without the edits and notices, and doesn't say so.
- Half a surrogate pair in the feed is read as U+FFFD, so two ids that differ only there become one listing.

## Testing your program
`with councilfeed` gives a test a stand-in council and a store in memory. In a .tests file:

```stet
import council/councilfeed { Council, Offer }

test "a sale waits for the record before it" with councilfeed {
  Council.publish("mill", :listed(Offer { address: "1 Mill Lane", price: 400_000 }), Clock.now())
  Council.publish("mill", :repriced(380_000), Clock.now())
  Council.publish("mill", :sold(375_000), Clock.now())
  Council.repeats = true
  Council.order = :reversed  // or :shuffled(seed: 7)
  Council.page_size = 2

  Council.hold_back(2)
  expect councilfeed.sync().stop == :gap(2)

  Council.release(2)
  Council.go_down()  // or go_down(after_pages: 1)
  expect councilfeed.sync().stop is :outage(_)

  Council.come_back()
  expect councilfeed.sync().checkpoint == 3
  expect councilfeed.load().listing("mill")?.status == :sold(375_000)
}
```

The stand-in council is also the `Inbox`. It takes requests by the rules below, counts the records that it holds back, and fails them while it's down.

| In a test | What it does |
|-|-|
| `Council.date = Clock.now()` | Sets the date of the records that it makes from requests. Until you do, that's the epoch. |
| `Council.refuse("mill", "not yours")` | Refuses that listing's requests until `Council.allow("mill")`. |
| `Council.lose_next_answer()` | Publishes the next request that it accepts, and loses the answer. |

Inside `simulate`, both stand-ins also fail by themselves, and the council loses answers.

## The feed
`GET /records?after=N` returns the next few records, and the highest number that the council has given out. A page that can't be read in full counts as an outage, and so does one over 16 MiB, unless you raise that with your rule's `with_limits`.

```json
{"latest": 4, "records": [
  {"sequence": 1, "listing_id": "mill", "at": "2027-01-04T09:00:00Z",
   "change": {"listed": {"address": "1 Mill Lane", "price": 400000}}},
  {"sequence": 2, "listing_id": "mill", "at": "2027-01-05T09:00:00Z", "change": {"repriced": 380000}},
  {"sequence": 3, "listing_id": "mill", "at": "2027-01-06T09:00:00Z", "change": "withdrawn"},
  {"sequence": 4, "listing_id": "mill", "at": "2027-01-07T09:00:00Z", "change": {"sold": 375000}}
]}
```

`POST /changes` asks the council to publish all of a listing's changes or none, and to date them itself. `seen` is the book's checkpoint.

```json
{"listing_id": "mill", "seen": 2, "changes": [{"repriced": 420000.00}]}
```

It answers `{"accepted": 3}` with the last new record's number, `{"refused": "why"}`, or `"stale"` if the listing has a record above `seen` or the feed ends below it. Any other body, or a status that isn't 2xx, leaves the listing unconfirmed. So does a request over 1 MiB, unless you raise that with your body rule's `with_max_size`.

## The demo
demo/main.stet is an agency's command, and demo/council.py a council for it to call. The listings go in tmp/agency.

```sh
stet build demo/main.stet -o tmp/demo
python3 demo/council.py --hold-back 3 & sleep 1
tmp/demo sync               # applied 2, checkpoint 2, waiting for record 3
tmp/demo price mill 420000
kill $!; sleep 1; python3 demo/council.py & sleep 1
tmp/demo sync               # catches up, and reports that our price was kept
tmp/demo list
tmp/demo pending            # mill: price 420000.00
tmp/demo send               # mill is held
tmp/demo dismiss
tmp/demo send               # mill is accepted as 5
kill $!
```

`dismiss` clears nothing, and exits with 1, if any of its output can't be written. `send` exits with 0 if every listing was accepted or none was pending, and otherwise with 3. With 500,000 listings to send, it took 150 s and 390 MB.

## What's proved
**A batch,** whether `pull` returns it or `sync` saves it:
- Its records are numbered from the saved checkpoint without a break, and its checkpoint is the number of the last. So none is applied twice, and none after a gap.
- Each record came from the council, and no page of that pull had a different record with its number.
- Its listings are the saved ones, changed by those records in order and by nothing else. No other listing appears, goes or changes. A record for a listing that was never listed changes none, and is reported.
- Each field's last change is the last of those records that gave it a value, or else the one that was saved.
- It adds no edits. It removes one exactly when a newer record gives that field another value, and saves a conflict about it. But there's no conflict if the council already had the edit's value.
- It forgets a field's taken-back values exactly when a record gives that field a value. If that record makes the listing show one of them, there's a notice of it, or a conflict with that field's edit.
- It keeps all the earlier notices, and adds just the conflicts in the table under "A conflict", the notices of taken-back values that returned, and those of records for unlisted ids.
- The only conflict that a quiet record can raise is `:edit_kept`. A record whose values the listing already shows raises none.
- If an edit hides one of a record's values when that record is applied, there's a conflict.
- If it has no records, as when they're all repeats or beyond a gap, its book is the saved one, and nothing is saved.
- It only stops for a true reason. With `:caught_up`, it has every record up to the latest that the first page told of. With `:disputed`, the council sent two versions of the next record. Otherwise the council was asked for the next record, and left it out, had a feed that ends earlier, or gave no usable answer, as the reason says.

**The calls:**
- A pull saves nothing, and nor does canceling its batch. A pull only fails if the book can't be loaded, or if the checkpoint moved during the download.
- A commit saves the batch's book, with its checkpoint, in one call to the store, and returns the batch's report. If there's anything to save, it succeeds exactly when the store confirms it.
- The checkpoint and the notices in a sync's report are ones that were saved. A sync only fails if its pull or its save does.
- `edit_listing` and `drop_edit` change the edit of one field of one listing, and `dismiss` removes just the notices that it's given. The other edits and notices, the council's listings, their last changes and the checkpoint stay as they were.
- If the edit that's dropped or replaced was pending, the book remembers its value. Those three calls remember no other value, and forget none.
- Each of those three saves once, and succeeds exactly when the store confirms it. It saves nothing if the load fails, the listing is unknown, the edit is late or outdated, or there are no notices to dismiss.
- `edit_listing` fails with `LateEdit` exactly when the edit is late in the book that it loaded. It then gives that listing and that last change, and hasn't tried to save.
- It fails with `OutdatedEdit` exactly when the edit is outdated in that book. It then gives that listing and the newer edit, and hasn't tried to save. It never replaces a newer edit, or gives one an earlier date.
- No edit hides its field's last change if that change is newer, unless the book is too old to know of it (see Limits).
- Only a commit, `edit_listing`, `drop_edit`, `dismiss` and `send` save the book. Each save has the revision after the one that was loaded, so that the store can tell if someone else saved first.
- A call that fails with `:busy` has either not tried to save, or was told `busy` by the store.
- A store that can't be read is never taken for an empty one.
- A listing shows its edits, and the council's values in its other fields.
- No number in a page or a saved book can make these calls overflow.

**A send:**
- `pending_edits()` has just the edits whose values differ from the council's.
- Only `send` calls the `Inbox`.
- Each request has the checkpoint of the book that the send began with, and only values that its listing shows in that book. That listing has no open conflict or refusal there.
- A request's changes are those given under "Sending edits". They'd leave the council with the listing as it's shown, apart from the address of a sold or withdrawn one.
- No listing gets two calls to the `Inbox`, and there's none after one that wasn't answered.
- The report has each listing with pending edits once, and no other. Each has the right outcome for that book and the council's answer, and the changes that were sent. That a listing reported as `:not_tried` got no request is only tested.
- A send saves only its new refusals, on top of the book that it last loaded. So it changes no checkpoint, listing or edit, and loses no notice. With no refusal it saves nothing.
- There's a `save_error` exactly when a refusal isn't known to be saved. A send only fails if its first load does.

**`FolderStore`:**
- Before it writes a book, it takes the lock, and then checks that the file has the previous revision. A missing file counts as revision 0.
- It answers `saved` only after that write has succeeded, and `busy` only if it wrote no book.
- It only answers `empty` if the file is missing, so a book that was lost looks like a new one.
- If a load returns a book from a file that a save wrote, it's the book that was saved, and the folder has been flushed to disk.

**The demo** only dismisses a notice after a write of its line to standard output has succeeded.

**Where the proofs stop.** Each is about one call, and takes the council's and the store's answers as they come. So they don't show that the council tells the truth, gives two pulls the same record or answers `stale` when it should, or that a store of your own keeps the promises in the `Store` port. They assume that your providers don't call the ports or this package themselves, that Stet's libraries are right, and that memory and time don't run out. Most say nothing about a call that panics, is canceled or never ends.

## What's checked at run time
- The numbers and prices in a page or a saved book are tested as they're read, and so is that a saved field has neither two different edits nor a late one.

## What's only tested
- That a save is all or nothing and outlasts a power cut, that the lock is held until the write ends, and that tasks and processes don't overwrite each other. Both stores here are simulated with faults and races.
- That `FolderStore` reads a book's revision from its file correctly, accepts a good save or load, and refuses a damaged file.
- That a book from before last changes or taken-back values were kept still loads, with all that it had.
- That no change is published twice, and no unseen record is overwritten, which takes the council's rules as well as ours. Sends to the stand-in are simulated with lost answers, crashes and races.
- That a notice is only added once, which is compared with a plain model, and that a send tries again to save when the store is busy. The order of the ids, of new notices, of pending edits and of a send's requests.
- That a download ends, even if the feed keeps growing.
- That a program that never sends needs no new grant. That takes over a minute, so run `sh slow/never_sends.sh` by hand.
- All that `WebCouncil` does over HTTP: reading the feed, posting each request just once, and reading its answer.
- The programs in this file, and that none of them clears a notice unless it was written out and a person said so.
- The stand-ins, the rest of the demo, and the wording of notices, errors, reports and reasons, including their control characters.
