# Notes

## Open questions
- **Who wins when an edit and a change have the same time?** The spec only protects a newer edit. A tie counts as newer here, since that loses nothing.
- **What happens to an older edit that disagrees?** The council's value replaces it, and that's reported as a conflict too, unless the council had already taken the edit up.
- **Is a newer edit a conflict if the change says the same thing?** Not here, since there's nothing to settle. The edit is kept.
- **Is it one if the change is to another field of the listing?** It is here, since the edit was made without knowing of the change. Both take effect.
- **What if a record changes a listing that the council never listed?** Stopping would block the feed for good. So the record counts as applied, changes no listing, and is reported.
- **What if two pulls get different records under one number?** Only the pages of one pull are compared, since the book keeps neither the applied records nor a dispute. So the first pull that gets just one version applies it, and another version that comes later is ignored without a notice.

## Rules that must always hold
1. The records that are applied run on from the saved checkpoint without a break.
2. Nothing after a gap is applied until the gap is filled.
3. Getting a record again after it was applied changes nothing.
4. My edit is never overwritten by a change that's older than it, and I'm told of the conflict.
5. The checkpoint moves only when a whole batch has been applied, and is saved together with it.

## Other rules
- Records are numbered from 1, and a new copy's checkpoint is 0.
- The numbers decide the order of the council's changes. Their times are only compared with those of local edits, to the microsecond.
- A price is an exact amount with two decimal places, and isn't negative. The feed has no currencies.
- A new listing under an id that's already in use puts that listing back on the market, with the new address and price.
- A price change doesn't put a withdrawn or sold listing back on the market. A sale has its own price, and leaves the asking price as it was.
- Only a listing that the council has listed can be edited. Edits aren't sent to the council.
- A second edit of a field takes the place of the first, whatever their times.
- Dismissing a conflict leaves the edit in place.
- A pull stops once it has what the council had published at its first page. Records after a gap aren't kept, and are asked for again.
- Listing ids come in the order that the council first listed them.
- A saved file that's damaged, or has a field that this version doesn't know, can't be loaded. It's never taken for an empty book.
