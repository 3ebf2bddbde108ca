# Notes

## Rules that must always hold
1. The records that are applied run on from the saved checkpoint without a break, so nothing after a gap is applied until it's filled.
2. Getting a record again after it was applied changes nothing.
3. The checkpoint moves only when a whole batch has been applied, and is saved together with it.
4. My edit is never overwritten by a change that's older than it, and I'm told of the conflict.
5. An edit never replaces a newer edit of its field. Nor does it hide the field's last change if that's newer, unless the book is too old to know of it. A refused edit changes nothing.
6. A value that we took back never returns with its field's next record without our being told, unless the book is too old to know of it.
7. With a council that keeps its rules, a send never overwrites a record that our book hasn't applied. So sending again, after a lost answer or from two programs at once, never publishes a change twice.
8. Only values that our listing shows are sent, and nothing for a held listing.
9. A send never changes the checkpoint, a listing or an edit, and saving its refusals loses nothing that was saved meanwhile.
10. Nothing but a send ever sends, and a program that never sends needs no permission or connection for it.
11. Every book that an earlier version loaded still loads, and loses nothing.
12. The demo never clears a notice that it couldn't write out.

## Other rules
- Records are numbered from 1, and a new book's checkpoint is 0. Their times are only compared with those of edits, to the microsecond.
- A pull stops once it has what the council had published at its first page. Records after a gap or a dispute aren't kept, and are asked for again.
- A price is an exact amount with two decimal places, and isn't negative. The feed has no currencies.
- A new listing gives all three fields a value, so one under an id that's in use puts that house back on the market. A price change gives only the price, and a withdrawal or a sale only the status. A sale has its own price.
- Each record is judged by itself, in its turn, whoever it came from. One that's quiet or repeats a value is applied like any other: it's the field's last change, and ends the memory of its taken-back values.
- An edit that isn't refused takes the place of its field's saved edit if it's as new or newer. An edit that gives way to a record isn't taken back.
- A record's conflicts come first, and then its returned values in the order address, price, status.
- Listing ids come in the order that the council first listed them. Pending edits come in that order, and then by address, price and status.
- If a listing shows as for sale and its address or status is pending, it's sent as one new listing. Otherwise a pending price is sent, and then a pending withdrawal or sale, but never the address.
- A send only fails if it can't load the book at its start. After an unconfirmed listing, one that needs no request is still reported as held or unsendable.
- A send saves its refusals together, after its last request, and tries for about 13 s while the store is busy. One that's the same as an open notice isn't added again, and if there's no new one, nothing is saved.
- Odd text from the council never blocks the feed. Where an id, an address or a send's reason is shown, a line feed is written as `\n`, and any other control character (U+0000 to U+001F, and U+007F to U+009F) by its number, as in `\u{1b}`. A backslash is shown as it is.
- A saved file that isn't a valid book, or has a field that this version doesn't know, can't be loaded.
- The stand-in council counts the records that it holds back when it judges a request, and fails requests while it's down. It answers `stale` before it refuses, and refuses a request with no changes.
- The demo exits with 3 if a sync hasn't caught up, or a send has a listing that wasn't accepted. It exits with 1 if a command fails, as `dismiss` does if any of its output can't be written.
