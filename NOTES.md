# Notes

## Open questions about the spec
None.

## Rules that must always hold
1. A claim is never called supported if something that it rules out can reach the plate, however small
   the amount, however deep the recipe, and whichever permitted substitute is used.
2. An ingredient with no declaration never supports a claim.
3. Contact goes forward in time through shared equipment, and only a recorded cleaning stops it.
4. "Contains" and "may contain" are never mixed up.
5. Every unsupported claim comes with a real path to the plate.
6. A line that can't be read is never skipped, and a typo can't make a claim look supported, with just
   two exceptions:
   - a typo that gives another real name, date or time, or is the same in two records. For a diet, a
     real name is one that's listed
   - a misspelled new `product` or `recipe` line beside the old one

   A leading `#` makes a comment, and is never a typo.
7. No claim gets a verdict unless the records have a use of equipment or say that none was used, and
   never both.
8. What went into a batch or touched it counts until a recorded discard. After that it still counts in
   whatever it had reached, and against a later batch only by way of equipment or another food.
9. A long use finds every source that a use at its start and another at its end would find.
10. Logging an addition never turns an unsupported claim into a supported one.

## Other rules
These are the ones that neither SPEC.md nor README.md gives.

### Lines and names
- Files are UTF-8, with no control characters but tabs.
- A name can't have a comma, a colon, a semicolon or the word "or". A diet's name can't begin with
  "free of", and no allergen is named "nothing".
- A food has one `product` or `recipe` line at most. Further lines of any other kind add to the first.
- A declaration needs a `contains` part, even if that's `contains nothing`. A recipe or a batch's list
  needs an ingredient.
- A product that declares a group is unknown as to each of its members, unless it also names that
  member, or says that it contains something in that member.

### Mistakes
- Mistakes are reported in rounds, each with its file and line, so correcting those may bring up others.
  After the last round, records with no `menu` line are refused, and then those with no log.
- `no equipment used` may be repeated. If there's also a `use` line, each one is a mistake.
- A listed diet that has no `diet` line is a mistake at the line that lists it.
- A food that's made from itself is a mistake even by way of an `or`. If it takes a list to close the
  circle, the mistake is at that `make` or `add to` line. Kitchen-wide substitutes may go in a circle.
- A kitchen-wide substitute doesn't excuse a line that names a food with none on hand.
- A discard is harmless if none of the food is on hand.

### What reaches the plate
- A substitute's own substitute may be used. In a circle of two or more kitchen-wide substitutes, a
  food's discarded batches do count.
- Contact passes from a food to the recipes that use it. Every plate is taken to be served after the
  whole log.
- The order of lines isn't trusted within a minute. Uses in one minute all touch each other, and a use
  in the minute of a cleaning is on both sides of it, so that cleaning doesn't count.
- A cleaning that counts removes everything.
- A food may be discarded and made again during a long use. A cleaning during that use doesn't count,
  even while none of the food is on hand.
- A second `make` adds to what's on hand. A discard in the minute of a `make` doesn't end that food's
  earlier batches either.

### The report
- Claims are reported in the menu's order. Each source gets just one path, so correcting that one may
  bring up another.
- The path from equipment that has no earlier cleaning starts at the equipment, since no product is known.
- Allergens in a finding are printed with their case folded, so "Eiweiß" is "eiweiss".
- A step that cites a long use gives the end's date only if it differs from the start's.
- The notes on discards are in the order written, and so are those on batches during long uses. The notes
  on dishes are in the order of the dishes' first `menu` lines.
- Both dates of a long use count for the note on dates, and those of cleanings and discards don't.
- A note spells a food as its `product` or `recipe` line does.
