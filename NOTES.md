# Notes

## Rules that must always hold
1. The records that are applied run on from the saved checkpoint without a break.
2. Nothing after a gap is applied until the gap is filled.
3. Getting a record again after it was applied changes nothing.
4. My edit is never overwritten by a change that's older than it, and I'm told of the conflict.
5. The checkpoint moves only when a whole batch has been applied, and is saved together with it.
6. An edit never hides its field's last change if that change is newer, unless the book is too old to know of it.
7. A refused edit changes nothing.
8. Every book that an earlier version loaded still loads, and loses nothing.
9. With a council that keeps its rules, a send never overwrites a record that our book hasn't applied. So sending again, after a lost answer or from two programs at once, never publishes a change twice.
10. Only values that our listing shows are sent, and nothing for a held listing.
11. A send never changes the checkpoint, a listing or an edit.
12. Nothing but a send ever sends, and a program that never sends needs no permission or connection for it.
13. Saving a refusal loses nothing that was saved during the send.
14. A value that we took back never returns with its field's next record without our being told, unless the book is too old to know of it.
15. The demo never clears a notice that it couldn't write out.
16. An edit never replaces a newer edit of its field.

## Other rules
- Records are numbered from 1, and a new copy's checkpoint is 0.
- The numbers decide the order of the council's changes. Their times are only compared with those of local edits, to the microsecond.
- A price is an exact amount with two decimal places, and isn't negative. The feed has no currencies.
- A new listing under an id that's already in use puts that listing back on the market, with the new address and price.
- A price change doesn't put a withdrawn or sold listing back on the market. A sale has its own price, and leaves the asking price as it was.
- A record that changes a listing that the council never listed counts as applied, changes no listing, and is reported.
- An edit with the same time as a change counts as the newer one.
- An older edit that disagrees with an incoming change gives way, and that's reported as a conflict. If the council already had the edit's value, as when the edit only repeated it, it gives way with no conflict.
- A newer edit is kept with no conflict if the change says the same thing.
- A record is quiet if its listing, with our edits on top, shows the same address, price and status just after it as just before. Each record is judged by itself, in its turn, whoever it came from.
- A newer edit is a conflict if the change is to another field of the listing and isn't quiet, and both take effect.
- A newer edit that's kept over a record giving its field another value is a conflict, even if the record is quiet, is ours, or only repeats the council's value.
- A quiet record raises no other conflict. It's applied like any other, and notices that are already saved stay.
- An edit is refused as late if its field's last change is dated after it and gave another value. A record that repeats a field's value is still its last change.
- Only a listing that the council has listed can be edited.
- An edit that isn't late is refused as outdated if its field's saved edit, pending or not, is dated after it and has another value. If the values are the same, the call succeeds, and the edit keeps the later date.
- Otherwise a second edit of a field takes the place of the first, even if their times are the same.
- A value is taken back when we drop or replace a pending edit that has it, sent or not. An edit that gives way to a record isn't taken back.
- The book remembers all of a field's taken-back values until a record next gives that field a value, even the one that it had.
- If that record changes what the field shows to one of them, there's a notice, unless it raises a conflict with an edit of that field. These come after the record's conflicts, in the order address, price, status.
- Dismissing a conflict leaves the edit in place.
- A pull stops once it has what the council had published at its first page. Records after a gap or a dispute aren't kept, and are asked for again.
- Listing ids come in the order that the council first listed them.
- Odd text from the council is kept, and never blocks the feed. The control characters in an id, an address or a send's reason are spelled out in notices, errors, a send's report and the demo's lists. Nothing else is, so a backslash is shown as it is.
- The limits in README.md stand: separate pulls aren't compared, a feed that starts its numbers again can't be told from the old one, a missing book is taken for a new one, and half a surrogate pair is read as U+FFFD.
- A saved file that isn't a valid book, or has a field that this version doesn't know, can't be loaded, and is never taken for an empty book. Damage that leaves a valid book isn't noticed.
- An edit is pending if its value differs from the council's in the book. An edit that the council has accepted stays pending until a sync brings its record.
- A send works from the book as it was at its start, and makes at most one request for each listing with pending edits. After one that's unconfirmed it makes no more, and a later listing that needed none is still reported as held or unsendable.
- The council gives all three of its answers to a request with a 2xx status. Any other status leaves the listing unconfirmed.
- A conflict or a refusal holds its listing until it's dismissed, whichever field it's about. A notice of a taken-back value, or of a record for a listing that wasn't listed, holds nothing.
- The address of a sold or withdrawn listing isn't sent.
- A send saves its refusals together, after its last request. One that's the same as an open notice isn't added again, and if there's no new one, nothing is saved.
- A request that's both stale and for a listing that the stand-in refuses is answered as stale. The stand-in refuses a request with no changes.
- The demo's `send` exits with 1 if it can't load the book, as its other commands do.
