# Notes

## Open questions about the spec
1. **Is a stray `#` a typo under rule 7?** It's taken not to be, since it can't be told from a record
   that was commented out on purpose. So a `#` before a `use`, `group`, `substitute for` or second `diet`
   line can leave a claim supported, just as deleting that line can. The alternative is to refuse a
   comment that reads as a record.

## Rules that must always hold
1. A claim is never called supported if something that it rules out can reach the plate, however small
   the amount and however deep the recipe.
2. An ingredient with no declaration never supports a claim.
3. Every permitted substitute is considered.
4. Contact goes forward in time through shared equipment, and only a recorded cleaning stops it.
5. "Contains" and "may contain" are never mixed up.
6. Every unsupported claim comes with a real path to the plate.
7. A line that can't be read is never skipped, and a typo can't make a claim look supported, with just
   two exceptions:
   - a typo that gives another real name, date or time, or is the same in two records
   - a misspelled new `product` or `recipe` line beside the old one
8. Misspelling a diet's name in any one line never makes a claim supported, unless it spells another
   listed diet.
9. No claim gets a verdict unless the records have a use of equipment or say that none was used, and
   never both.

## Other rules
- Any mistake in the records stops the check, with its file and line. Mistakes are reported in rounds,
  so correcting those may bring up others. After that, records with no `menu` line are refused, and then
  those with neither a `use` line nor `no equipment used`. Equipment or cleanings alone aren't enough.
- `no equipment used` may be repeated. If there's also a `use` line, each one is a mistake.
- An allergen, a diet or a piece of equipment has to be listed in a line of its kind. A food in the log,
  or one that has a kitchen-wide substitute, has to be in use: a product, a recipe, an ingredient or a
  dish on the menu, or else a substitute for a food that's in use. So `substitute for` lines can't vouch
  for themselves or for each other.
- A `diet` line whose diet isn't listed is a mistake, even if there's no `diets` line. A listed diet that
  has no `diet` line is a mistake at the line that lists it, whether or not the menu uses it.
- A food has one `product` or `recipe` line at most. Further lines of any other kind add to the first.
- A recipe needs an ingredient, and can't be made from itself, even by way of its own `or`. Kitchen-wide
  substitutes may go in a circle.
- A substitute's own substitute may be used. A kitchen-wide substitute is considered wherever its food
  is named: in a recipe, as another substitute, in the log and on the menu.
- A declaration needs a `contains` part, even if that's `contains nothing`. It's free of every tracked
  allergen that it doesn't name, even one that was first tracked after it was written.
- Groups may hold groups. A product that declares a group is unknown as to each of its members, unless
  it also names that member, or says that it contains something in that member.
- Contact passes from a food to the recipes that use it, and never down to its own ingredients or
  substitutes.
- A food keeps the contact that it picked up, because the log doesn't tell batches apart. Every plate is
  taken to be served after the whole log.
- Equipment is unknown before its first cleaning, so food that uses it then supports no claim. That path
  starts at the equipment, since no product is known.
- The order of lines isn't trusted within a minute. Uses in one minute all touch each other. A use in
  the same minute as a cleaning is taken to be on both sides of it, so its food carries everything past,
  and the cleaning doesn't count.
- A cleaning removes everything. Times are YYYY-MM-DD HH:MM on one 24-hour clock, with no time zone.
- Files are UTF-8, with no control characters but tabs. A name can't have a comma, a colon, a semicolon
  or the word "or". A diet's name can't begin with "free of", and no allergen is named "nothing".
- Allergens in a finding are printed with their case folded, so "Eiweiß" is "eiweiss".
- Claims are reported in the menu's order. Each source gets one path, the shortest of its most direct
  kind, so correcting that one may bring up another.
- The report has a note for each cleaning that doesn't count, and for equipment with no recorded use.
- If the uses have more than one date, the last note gives the earliest and the latest, on any equipment.
  The dates of cleanings don't count, and the note changes no verdict or exit code.
