# Reviews

## 2027-01-07, of ad3c185
**No bug was found.**

### What was tried, on the built program
- 1,200 drawn herds of 5 to 16 animals, most with groups, against a separate model that names the sires
  in every way and tries every plan. All three commands agreed with it: figures, shares, ancestors,
  depths and marks, the best plan around chosen bulls, cows left out, and the line of a refused choice.
- A choice at the limit and just over it, over a capacity, over the limit only at worst, and of a group
  or an unlisted male. Loops through a group. Odd ways of writing a limit or a capacity.
- Files with a byte-order mark, CR LF, semicolons, quotes, ditto marks and odd names. Files that were
  empty, doubled, cut short, linked or piped in, and output to a full disk.
- Plans for up to 50,000 cows or 700 bulls, with thousands of ties or 2,500 choices, and pedigrees with
  groups of up to 40 bulls or 300 generations. The slowest took 51 s, and none crashed. A plan for 1,500
  cows came out the same three times, and again with a column `bull` that had no name in it.

### For the owner to decide
Each of these follows README.md or NOTES.md, but could hurt. The likeliest harm is first.
"The sample" is sample/herd.csv with sample/bulls.csv.

1. **Choices are dropped without a word if their column isn't found.** On the sample with `--limit 1/4`,
   the cows' file `id,toro` / `Alba,Trueno` gives Alba to Pampa, and exits with 0. So does a heading
   `bulls`, a blank heading, or a column that was added with another separator, as in `id,nombre;bull`.
   Other columns are ignored, and nothing in a report shows whether any choice was read. Should the
   program say how many it read, or warn of an ignored column that's full of bulls' names?
2. **Forgetting `--groups` lets a cow go to a bull that may be her father.** M's sire is the group Lote,
   of T and two others. With `--groups` she's kept from T, at 25% at worst. Without it she gets him at
   0.000%, even under `--limit 0`. The only signs are the shallow mark and Lote among the founders at the
   foot. Should a plan be refused, or end with another code, when a listed cow's or bull's own parent
   has no row?
3. **So does a sire that's spelled two ways,** as when a spreadsheet drops a tag's zeros. With the rows
   `007,M,,` and `Luna,F,7,V`, Luna goes to her father 007 at 0.000% under `--limit 0`, with the same two
   signs. In the other direction, `NULL`, `#N/A`, `00` or `N.N.` as the sire of two calves makes them
   half siblings, at 12.5%.
4. **Without `--cows`, old founders take the places.** The sample with `--limit 1/6` serves Mora and
   Overa, and leaves out their granddaughters Alba and Brisa. Should the list be required?
5. **A bull with no records looks unrelated, so he's preferred.** Add `Nuevo,M,,` to the sample with a
   capacity of 4, and he gets all four cows of sample/cows.csv. He's marked shallow, but by default so is
   every animal there. Should such bulls come last?
6. **Doubts further back can hide a pairing that's over the limit.** L, a daughter of M above, goes to T
   under `--limit 1/16`, with "At worst" 4.167%. If T is M's sire, it's 12.5%. README.md warns of this,
   but the report doesn't. Should it?
7. **One choice over the limit or a capacity refuses the whole plan.** On the sample with `--limit 1/6`,
   `Alba,Trueno` (README.md's own example of a choice) exits with 1. That's NOTES.md's open question.
