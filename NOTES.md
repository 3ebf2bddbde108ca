# Notes

## Open questions
- **Who wins when an edit and a change have the same time?** The spec only protects a newer edit. A tie counts as newer here, since that loses nothing.
- **What happens to an older edit that disagrees?** The council's value replaces it, and that's reported as a conflict too, unless the council already had the edit's value. That covers an edit that only repeated the council's value, though the spec asks for any that disagrees.
- **Is a newer edit a conflict if the change says the same thing?** Not here, since there's nothing to settle. The edit is kept.
- **Is it one if the change is to another field of the listing?** It is here, since the edit was made without knowing of the change. Both take effect.
- **What if a record changes a listing that the council never listed?** Stopping would block the feed for good. So the record counts as applied, changes no listing, and is reported.
- **What if two pulls get different records under one number?** Only the pages of one pull are compared, since the book keeps neither the applied records nor a dispute. So the first pull that gets just one version applies it, and another version that comes later is ignored without a notice.
- **What if the council starts its numbers again?** Syncs stop with `:council_behind` until the new feed passes the checkpoint, and then carry on from there, without the new feed's earlier records. The feed has nothing that tells one numbering from another.
- **Should a missing book be an error?** A missing file or folder, or a link to one, is taken for a new store. So if the file is lost, a sync rebuilds the listings without the edits and notices, and doesn't say so. The alternative is a separate call that creates the store.
- **Should odd text from the council be refused or cleaned?** Refusing it would block the feed, so it's kept. Control characters reach a notice's text as they are. Half a surrogate pair is read as U+FFFD, so two ids that differ only there become one listing.

## Rules that must always hold
1. The records that are applied run on from the saved checkpoint without a break.
2. Nothing after a gap is applied until the gap is filled.
3. Getting a record again after it was applied changes nothing.
4. My edit is never overwritten by a change that's older than it, and I'm told of the conflict.
5. The checkpoint moves only when a whole batch has been applied, and is saved together with it.
6. An edit never hides its field's last change if that change is newer, unless the book is too old to know of it.
7. A refused edit changes nothing.
8. Every book that an earlier version loaded still loads, and loses nothing.

## Other rules
- Records are numbered from 1, and a new copy's checkpoint is 0.
- The numbers decide the order of the council's changes. Their times are only compared with those of local edits, to the microsecond.
- A price is an exact amount with two decimal places, and isn't negative. The feed has no currencies.
- A new listing under an id that's already in use puts that listing back on the market, with the new address and price.
- A price change doesn't put a withdrawn or sold listing back on the market. A sale has its own price, and leaves the asking price as it was.
- Only a listing that the council has listed can be edited. Edits aren't sent to the council.
- A second edit of a field takes the place of the first, whatever their times, unless it's refused as late.
- Dismissing a conflict leaves the edit in place.
- A pull stops once it has what the council had published at its first page. Records after a gap or a dispute aren't kept, and are asked for again.
- Listing ids come in the order that the council first listed them.
- A saved file that's damaged, or has a field that this version doesn't know, can't be loaded. It's never taken for an empty book.
