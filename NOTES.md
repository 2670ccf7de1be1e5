# Notes

## Open questions about the spec
1. **Should one short use excuse the rest of a long one?** With `recipe stock: rice`, `09:00 make stock`,
   `09:00 to 12:00 use pot: rice`, `09:00 use pot: stock` and `10:00 use pot: butter`, stock is supported
   as free of milk, with no note. That follows the ticket, and README.md warns of it. Asking for a use of
   the stock in the long use's last minute would catch it.

## Rules that must always hold
1. A claim is never called supported if something that it rules out can reach the plate, however small
   the amount and however deep the recipe.
2. An ingredient with no declaration never supports a claim.
3. Every permitted substitute is considered.
4. Contact goes forward in time through shared equipment, and only a recorded cleaning stops it.
5. "Contains" and "may contain" are never mixed up.
6. Every unsupported claim comes with a real path to the plate.
7. A line that can't be read is never skipped, and a typo can't make a claim look supported, with just
   two exceptions:
   - a typo that gives another real name, date or time, or is the same in two records
   - a misspelled new `product` or `recipe` line beside the old one

   A leading `#` makes a comment, and is never a typo.
8. Misspelling a diet's name in any one line never makes a claim supported, unless it spells another
   listed diet.
9. No claim gets a verdict unless the records have a use of equipment or say that none was used, and
   never both.
10. What went into a batch or touched it counts until a recorded discard, and still counts afterward in
    whatever it had reached.
11. A discarded batch never counts against a later one, except by way of equipment or another food.
12. Records with no `make` or `discard` get the same report as they did before there were batches, apart
    from the notes on dishes that no use names.
13. A long use finds every source that a use at its start and another at its end would find.
14. Records with no long use get the same report as they did before a use could have an end, apart from
    the notes on dates and on dishes that no use names.
15. Logging an addition never turns an unsupported claim into a supported one.
16. Records with no addition get the same verdicts, paths and exit code as they did before there were
    additions.

## Other rules
- Any mistake in the records stops the check, with its file and line. Mistakes are reported in rounds,
  so correcting those may bring up others. After that, records with no `menu` line are refused, and then
  those with neither a `use` line nor `no equipment used`. Equipment or cleanings alone aren't enough.
- `no equipment used` may be repeated. If there's also a `use` line, each one is a mistake.
- An allergen, a diet or a piece of equipment has to be listed in a line of its kind. A food in the log,
  or one that has a kitchen-wide substitute, has to be in use: a product, a recipe, an ingredient or a
  dish on the menu, or else a substitute for a food that's in use. So `substitute for` lines can't vouch
  for themselves or for each other.
- A `diet` line whose diet isn't listed is a mistake, even if there's no `diets` line. A listed diet that
  has no `diet` line is a mistake at the line that lists it, whether or not the menu uses it.
- A food has one `product` or `recipe` line at most. Further lines of any other kind add to the first.
- A recipe or a batch's list needs an ingredient. No food can be made from itself, even by way of an
  `or`, judged over all lists and recipes together. If it takes a list to close the circle, the mistake
  is at that `make` line. Kitchen-wide substitutes may go in a circle.
- A substitute's own substitute may be used. A kitchen-wide substitute is considered wherever its food
  is named: in a recipe or a batch's list, as another substitute, in the log and on the menu. It doesn't
  excuse a line that names a food with none on hand.
- A declaration needs a `contains` part, even if that's `contains nothing`. It's free of every tracked
  allergen that it doesn't name, even one that was first tracked after it was written.
- Groups may hold groups. A product that declares a group is unknown as to each of its members, unless
  it also names that member, or says that it contains something in that member.
- Contact passes from a food to the recipes that use it, and never down to its own ingredients or
  substitutes.
- A food with no `make` line keeps the contact that it picked up. Every plate is taken to be served after
  the whole log.
- A long use is a `use` with an end, as in `11:30 to 12:10`. Its foods are in the equipment in every
  minute from the first through the last, so they pick up and leave traces in each. An end with no date
  is on the start's date. It's a mistake if the end can't be read or isn't later than the start, or if
  it's on a `clean`, a `make` or a `discard`.
- A food may be discarded and made again during a long use. A cleaning during that use doesn't count, even
  while none of the food is on hand.
- `make` starts a batch of one food, which needs a `recipe` line. A list replaces that recipe for this
  batch alone, and its names are ingredients like any other. The batch takes in what its ingredients
  carry in that minute, and nothing later. It's on hand from that minute through the minute of the food's
  next discard, and a second `make` adds to what's on hand. A `make` isn't a use of equipment.
- `add to` puts its list in the food's batches that are on hand. It needs a list, and is a mistake that
  names the food unless a batch from a `make` is on hand in that minute. It never cancels a discard: one
  that counts in its minute ends the addition too. In all else, notes included, it's read and reported as
  a `make` with a list.
- `discard` says that all of each food is gone. It's harmless if none is on hand, and a mistake if the
  food has no `make` line. It doesn't count for a food that's made in the same minute, not even for that
  food's earlier batches.
- Once a food has a `make` line, its name means:
  - in a `use` or as a batch's ingredient, all its batches on hand in that minute, and on the menu, all
    that are left after the whole log. If there are none, that line is a mistake that names the food.
  - in a long use, all its batches on hand in any minute of it. If there are none at the start, or none
    at the end, that line is a mistake that names the food.
  - after `or` in a batch, the same, or its `recipe` line if none is on hand.
  - in a recipe that's read without a `make`, or as a kitchen-wide substitute, its `recipe` line and every
    batch, discarded or not, though no path goes back in time. As its own kitchen-wide substitute, it
    means only its `recipe` line. In a circle of two or more foods, its discarded batches do count.
- Equipment is unknown before its first cleaning, so food that uses it then supports no claim. That path
  starts at the equipment, since no product is known.
- The order of lines isn't trusted within a minute. Uses in one minute all touch each other. A use in
  the same minute as a cleaning is taken to be on both sides of it, so its food carries everything past,
  and the cleaning doesn't count. That goes for a cleaning in any minute of a long use.
- A cleaning removes everything. Times are YYYY-MM-DD HH:MM on one 24-hour clock, with no time zone.
- Files are UTF-8, with no control characters but tabs. A name can't have a comma, a colon, a semicolon
  or the word "or". A diet's name can't begin with "free of", and no allergen is named "nothing".
- Allergens in a finding are printed with their case folded, so "Eiweiß" is "eiweiss".
- Claims are reported in the menu's order. Each source gets one path, the shortest of its most direct
  kind, so correcting that one may bring up another.
- A step into a batch gives the time and cites the `make` line. A batch's own ingredient is "contains".
- A step that cites a long use gives both times, and the end's date only if it differs from the start's.
- The report has a note for each cleaning that doesn't count, and for equipment with no recorded use.
  After those comes one for each discard that doesn't count, in the order written.
- Next, in the order written, a `make` gets a note if a name in its list or recipe, even after `or`, is
  named by a long use that covers its minute and ends later. That long use is excused if a use of the same
  equipment names the batch's food in any minute from the `make` through that end. A line gets one such
  note at most, which names its first such ingredient.
- Next comes one note for each dish that has a supported claim, if no `use` names that dish itself. Each
  cites the dish's first `menu` line, and they're in that order. With `no equipment used`, there are none.
- If the uses and makes have more than one date, the last note gives the earliest and the latest, even if
  there are no uses. Both dates of a long use count, and those of cleanings and discards don't. If there's
  any `make`, it begins "uses and batches". If any `make` has a list, it ends ", except for batches with
  their own ingredients".
- No note changes a verdict or the exit code. A note spells a food as its `product` or `recipe` line does.
