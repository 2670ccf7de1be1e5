# Notes

## Open questions about the spec
The first four were settled the way that's safer for a guest. In the rest, a slip in the records can
leave a claim supported.

1. **What's on equipment before its first recorded cleaning?** It's taken to be unknown, so food that
   uses it then supports no claim. That path starts at the equipment, since no product is known.
2. **Which came first, when log entries have the same minute?** The order of lines isn't trusted. Uses
   in one minute all touch each other. A use in the same minute as a cleaning is taken to be on both
   sides of it, so its food carries everything past, and the cleaning doesn't count. A cook who logs
   "clean" and then "use" at 08:00 thus leaves that equipment as it was until its next cleaning. The
   alternative is to trust the order of lines in one file.
3. **When does a food lose the contact that it picked up?** Never within one set of records, because the
   log doesn't tell batches apart. Every plate is taken to be served after the whole log.
4. **May a substitute's own substitute be used?** Yes. A kitchen-wide substitute is considered wherever
   its food is named: in a recipe, as another substitute, in the log and on the menu.
5. **What does a declaration's silence mean?** That the product is free of every tracked allergen that
   it doesn't name. Where the supplier hasn't answered, the instructor has to write `unknown`. So an
   allergen that's newly tracked is absent from every older declaration. The alternative is for each
   declaration to list what it's free of.
6. **Should a diet that no claim uses be refused?** If a diet has two lines and one misspells its name,
   that line reads as another diet, and the first rules out too little. Refusing would close that, but
   would also refuse a standing list of diets on a day when the menu doesn't use them all. A required
   `diets:` line, like `allergens:`, would close it without that. For now the report has a note for each
   such line, and the exit code is unchanged.
7. **Should records with no use of equipment pass?** They do, with a note. So if the log's file is left
   out of the example, its fries are supported as free of shellfish. The alternative is to refuse them,
   unless a line says that nothing is shared.
8. **Should a recipe have a date?** It has none, so yesterday's use of a stock is read with today's
   recipe. If butter has since been dropped from it, the milk that it left in an uncleaned pot is missed,
   with no note. README.md tells the instructor to keep the old version under another name. The
   alternative is to date recipes, and take an earlier use as unknown.

## Rules that must always hold
1. A claim is never called supported if something that it rules out can reach the plate, however small
   the amount and however deep the recipe.
2. An ingredient with no declaration never supports a claim.
3. Every permitted substitute is considered.
4. Contact goes forward in time through shared equipment, and only a recorded cleaning stops it.
5. "Contains" and "may contain" are never mixed up.
6. Every unsupported claim comes with a real path to the plate.
7. A line that can't be read is never skipped, and a typo can't make a claim look supported, apart from
   the kinds that README.md lists.

## Other rules
- Any mistake in the records stops the check, with its file and line. Mistakes are reported in rounds,
  so correcting those may bring up others. Records with no `menu` line are refused too.
- An allergen, a diet or a piece of equipment has to be listed in a line of its kind. A food in the log,
  or one that has a kitchen-wide substitute, has to be in use: a product, a recipe, an ingredient or a
  dish on the menu, or else a substitute for a food that's in use. So `substitute for` lines can't vouch
  for themselves or for each other.
- A food has one `product` or `recipe` line at most. Further lines of any other kind add to the first.
- A recipe needs an ingredient, and can't be made from itself, even by way of its own `or`. Kitchen-wide
  substitutes may go in a circle.
- A declaration needs a `contains` part, even if that's `contains nothing`.
- Groups may hold groups. A product that declares a group is unknown as to each of its members, unless
  it also names that member, or says that it contains something in that member.
- Contact passes from a food to the recipes that use it, and never down to its own ingredients or
  substitutes.
- A cleaning removes everything. Times are YYYY-MM-DD HH:MM on one 24-hour clock, with no time zone.
- Files are UTF-8, with no control characters but tabs. A name can't have a comma, a colon, a semicolon
  or the word "or". A diet's name can't begin with "free of", and no allergen is named "nothing".
- Allergens in a finding are printed with their case folded, so "Eiweiß" is "eiweiss".
- Claims are reported in the menu's order. Each source gets one path, the shortest of its most direct
  kind, so correcting that one may bring up another.
- The report has a note for each cleaning that doesn't count, for equipment with no recorded use, and for
  each `diet` line that no claim uses.
