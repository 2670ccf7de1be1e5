# Reviews

## 2027-01-08, at 37baa82: no bug found

### What was tried, on the built program
- The cases in examples.jsonl and ticket.jsonl all give their answers.
- 20,000 random kitchens agreed with a new model, written from NOTES.md, that plays each minute forward.
  They had batches, discards, substitutes, cleanings and long uses, crowded into 18 minutes across New
  Year. Every verdict, source and headline was compared. Every printed step cites a line that gives it,
  and none goes back in time.
- In the same kitchens, a long use found all that two short ones did, and the records with only short
  ones got exactly the report of the program before the ticket (5abaef9).
- 25,000 one-character slips in the example, with long uses added, caused no crash. Seven made a claim
  supported. Each gave another real date, which rule 7 excuses.
- Odd ends (`24:00`, `12:10 pm`, 29 February, years 0 and 9999), names that look alike, and groups in a
  circle. Files with a byte-order mark, CRLF, a lone CR or UTF-16. Files that are empty, cut short, linked,
  piped or given twice, and the report as input.
- Speed, with 350 foods made and in a long use daily, and 600 claims: a month takes up to 0.5 s, and a
  year 9 s. One use that spans many discards and cleanings costs more. With 20 of the foods in one
  year-long use, on equipment that's cleaned daily, it took 32 s and 1.2 GB. No real log is likely to have that.

### For the owner to decide
Each of these follows README.md or NOTES.md, so none is counted as a bug. But each gave **"supported" as
free of milk, with exit 0 and no note.** Butter contains milk, oil and rice contain nothing, the pot was
cleaned at 08:00, and there's `recipe stock: rice` where stock is named. Times are on one date unless it says otherwise.

1. **A batch misses what touches its ingredients while they cook.** With `09:00 make stock`,
   `09:00 to 12:00 use pot: rice` and `10:00 use pot: butter`, stock is supported. Without the `make`
   line, it isn't. The cook had to log the stock in the pot, and not its ingredient. Should a use of an
   ingredient that runs on past a `make` get a note?
2. **A substitute picks up nothing from a use that it may have stood in for.** With
   `substitute for oil: rice`, `09:00 use pot: butter` and `09:10 use pot: oil`, rice is supported. Yet what
   rice carries would be taken to be in that pot. Should contact go both ways?
3. **An old batch is read with today's recipe, with no note on dates.** Make stock on the 4th with no list,
   take butter out of its recipe, and log uses only on the 7th. Stock is supported. Should the date of a
   `make` with no list count for the note?
4. **A mistimed discard goes unnoticed after `or`.** With `recipe soup: oil or stock`,
   `09:00 make stock: butter`, `09:00 use pot: stock`, `10:00 discard stock` and `10:01 make soup`, soup is
   supported, on a recipe that no batch of stock followed. Should falling back on the recipe get a note?
5. **A use of over a day, with the end's date forgotten, is read as a short one.** With
   `09:00 to 10:00 use pot: rice`, meant to end the next day, and `15:00 use pot: butter`, rice is supported.
   The line alone can't show the slip.
6. **A missing `use` line looks like no contact.** With only `09:00 use pot: butter`, rice is supported.
   Likewise, without the last line of the example's log, its fries are supported as free of shellfish.
   Should a dish that's in no use get a note?

A stray `#`, a misspelled second `recipe` line and a newly tracked allergen also still give "supported".
The owner has already accepted those. The open question in NOTES.md, of a food that's made again during a
long use, errs only toward a false alarm.

## 2027-01-08, at 839f692, a second review: no bug found

### What was tried, on the built program
- 10,000 random labels, with groups that nest, overlap or go in a circle, and a diet over two lines. Each
  reached a dish as an ingredient, as a substitute and by contact. Every headline agreed with a new model,
  and no label was misquoted.
- 20,000 random logs across a leap day, about 8,000 of them faulty. Just the faulty ones were refused, and
  only lines at fault were cited. The rest got exactly the notes that the rules give, in order. They kept
  their verdicts, sources and headlines when lines were shuffled, repeated, split among three files, and
  given odd capitals and spaces.
- 2,142 slips in the example: lines wrapped or joined, and words doubled or dropped. None caused a crash.
  Three made a claim supported, each by dropping a whole item from a recipe or a group.
- Labels and recipes in ordinary prose, trailing comments, keywords as names, and invisible characters.
  Odd arguments and file names, and output that's closed, full or read-only.
- Speed, on 60 kinds of month with 350 foods and 600 claims. They mixed foods with and without batches,
  rare cleanings, products in many uses, substitutes and a shared fridge. The release build took at most
  3.5 s and 86 MB.

### For the owner to decide
These add to the six above, and use the same butter, oil, rice and pot. Each follows README.md or NOTES.md,
but gave **"supported" as free of milk, with exit 0 and no note.**

7. **A later addition erases the recipe, if the first `make` wasn't logged.** With `recipe soup: butter` and
   `12:00 use pot: soup`, soup contains milk. Add `12:00 make soup: rice`, which is how README.md says to log
   an addition, and soup is supported. Nothing tells an addition from a whole batch. Should an addition have
   its own word, and be a mistake if none of the food is on hand?
8. **Frying oil that's kept through a cleaning comes out clean.** With `recipe fritter: butter, oil`,
   `recipe fries: rice, oil`, `08:30 use pot: oil`, `09:00 use pot: fritter`, `10:00 clean pot`,
   `10:30 use pot: oil` and `11:00 use pot: fries`, fries are supported. One long use of the oil finds the
   milk. Should README.md say to log a fryer's oil that way?
9. **An addition to a pot leaves no trace on it.** With `recipe soup: oil`, `09:00 make soup`,
   `09:00 use pot: soup`, `09:30 make soup: butter` and `10:00 use pot: rice`, rice is supported. A long use
   of the soup finds the milk. Should README.md say that an addition needs a `use` that covers it?
10. **A late `make` is caught only if the `use` names that very food.** With `recipe stock: oil`,
    `recipe soup: stock`, `09:00 use pot: soup`, `09:05 make stock: butter` and `10:00 use pot: rice`, rice is
    supported, though the only stock ever made had butter. With stock in place of soup, the use is refused.
    As in 4, should falling back on the recipe get a note?
11. **A forgotten `group` line, member or file of substitutes goes unnoticed.** With `allergens: milk, whey`
    and no `group milk: whey`, a product that contains whey is supported. So is oil, if the file with
    `substitute for oil: butter` is left out. Should the report say what each claim ruled out, and how many
    substitutes it read?
12. **When the clocks go back, a later use can look earlier.** With `01:50 use pot: butter` and, twenty
    minutes later, `01:10 use pot: rice`, rice is supported. Only a kitchen that works at night would meet this.
