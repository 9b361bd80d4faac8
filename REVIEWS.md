# Reviews

The owner has answered questions 1 to 11 below. The bug, 1, 8, 9 and the lost zeros of 3 are mended,
as README.md describes. The rest are settled as built.

## 2027-01-07, of ad3c185
**No bug was found.**

### What was tried, on the built program
- 1,200 drawn herds of 5 to 16 animals, most with groups, against a separate model that names the sires
  in every way and tries every plan. All three commands agreed with it: figures, shares, ancestors,
  depths and marks, the best plan around chosen bulls, cows left out, and the line of a refused choice.
- A choice at the limit and just over it, over a capacity, over the limit only at worst, and of a group
  or an unlisted male. Loops through a group. Odd ways of writing a limit or a capacity.
- Files with a byte-order mark, CR LF, semicolons, quotes, ditto marks and odd names. Files that were
  empty, doubled, cut short, linked or piped in, and output to a full disk.
- Plans for up to 50,000 cows or 700 bulls, with thousands of ties or 2,500 choices, and pedigrees with
  groups of up to 40 bulls or 300 generations. The slowest took 51 s, and none crashed. A plan for 1,500
  cows came out the same three times, and again with a column `bull` that had no name in it.

### For the owner to decide
Each of these follows README.md or NOTES.md, but could hurt. The likeliest harm is first.
"The sample" is sample/herd.csv with sample/bulls.csv.

1. **Choices are dropped without a word if their column isn't found.** On the sample with `--limit 1/4`,
   the cows' file `id,toro` / `Alba,Trueno` gives Alba to Pampa, and exits with 0. So does a heading
   `bulls`, a blank heading, or a column that was added with another separator, as in `id,nombre;bull`.
   Other columns are ignored, and nothing in a report shows whether any choice was read. Should the
   program say how many it read, or warn of an ignored column that's full of bulls' names?
2. **Forgetting `--groups` lets a cow go to a bull that may be her father.** M's sire is the group Lote,
   of T and two others. With `--groups` she's kept from T, at 25% at worst. Without it she gets him at
   0.000%, even under `--limit 0`. The only signs are the shallow mark and Lote among the founders at the
   foot. Should a plan be refused, or end with another code, when a listed cow's or bull's own parent
   has no row?
3. **So does a sire that's spelled two ways,** as when a spreadsheet drops a tag's zeros. With the rows
   `007,M,,` and `Luna,F,7,V`, Luna goes to her father 007 at 0.000% under `--limit 0`, with the same two
   signs. In the other direction, `NULL`, `#N/A`, `00` or `N.N.` as the sire of two calves makes them
   half siblings, at 12.5%.
4. **Without `--cows`, old founders take the places.** The sample with `--limit 1/6` serves Mora and
   Overa, and leaves out their granddaughters Alba and Brisa. Should the list be required?
5. **A bull with no records looks unrelated, so he's preferred.** Add `Nuevo,M,,` to the sample with a
   capacity of 4, and he gets all four cows of sample/cows.csv. He's marked shallow, but by default so is
   every animal there. Should such bulls come last?
6. **Doubts further back can hide a pairing that's over the limit.** L, a daughter of M above, goes to T
   under `--limit 1/16`, with "At worst" 4.167%. If T is M's sire, it's 12.5%. README.md warns of this,
   but the report doesn't. Should it?
7. **One choice over the limit or a capacity refuses the whole plan.** On the sample with `--limit 1/6`,
   `Alba,Trueno` (README.md's own example of a choice) exits with 1. That's NOTES.md's open question.

## 2027-01-07, of 3f450df
**One small bug was found,** which takes a damaged file. No figure or plan was wrong for a sound one.

### Bug: a line of zero bytes is skipped as blank, so lost rows go unnoticed
A power cut can leave zero bytes in place of the rows that were last added to a file. Here they stand
for the row `Norte,Toro`:

    printf 'id,sex,sire,dam\nToro,M,,\nBayo,M,,\nLuna,F,Norte,\n' > herd.csv
    printf 'id,capacity\nToro,5\nBayo,5\n' > bulls.csv
    { printf 'group,bull\nNorte,Bayo\n'; head -c 11 /dev/zero; } > groups.csv
    tmp/main plan herd.csv --bulls bulls.csv --groups groups.csv --limit 0

- **The right answer** is to refuse groups.csv at line 3, with exit code 1, as it does if the bytes are
  0x01. By NOTES.md's rule 8, a line that isn't blank is read as a row or the file is refused, and a blank
  one holds only spaces and separators, which are commas, semicolons, tabs and bars.
- **The program** gives Luna to Toro, her possible father, at 0.000% at worst. It exits with 0, and says
  nothing of the line. It also skips such a line in the pedigree and in the cows' file.

### What was tried, on the built program
- 150 drawn herds of 40 to 110 animals with groups, which is too many to name the sires in every way.
  The ancestors named and counted, "2x3", shares, means and bulls' totals agreed with a separate model.
- 500 sets of the four files, written again with other separators, quoting, column orders, blank rows,
  case and accents. 493 gave the same answer. The other 7 were refused, and each had a cows' file with an
  ignored heading such as `id,bull` between other separators, which no breeder is likely to write.
- Invisible characters, Windows-1252, UTF-16 and a `sep=` line. Mistakes in the groups' file.
- The program run through a link, without its folder, with closed streams and 20 times at once. Its
  Python killed, itself killed, its pedigree replaced during a run, and its report piped back in.
- Ranches simulated year by year, with overlapping generations: up to 100 years, 193,000 animals or
  groups of 80, with and without `--cows`. A line of 15,000 sires. None crashed, but see 10.

### For the owner to decide
These go on from the seven above, which still stand.

8. **A slip in the groups' file drops a possible father, with no sign at all.** With the herd and bulls
   above, the rows `Norte,Bayo` and `Nrote,Toro` give Luna to Toro at 0.000% at worst, under `--limit 0`.
   So does `Norte,Bayo,Toro` under the header `group,bull,bull 2`. Unlike in 2 and 3, no name appears at
   the foot. Should a report list the groups that no calf has, and those of just one bull?
9. **A name can be misspelled invisibly.** A sire `Toro` followed by a zero-width space, or `Don Toro`
   with a no-break space, isn't the bull who has the row, so his daughter goes to him under `--limit 0`.
   The foot then says that a name which looks just like his has no row. Text that's pasted from a web
   page can have these. Should they be ignored in matching, or refused?
10. **Groups can cost far more than README.md's "two and a half times",** which is for small groups and 30%
    of the sires. These were timed with up to four runs at once, and nothing is printed meanwhile.
    Is that acceptable, with a word in README.md?

    | Ranch | Command | With groups | A like herd with none |
    |-|-|-|-|
    | 5,000 cows, 200 bulls, 30 years, most sires in groups of 2 to 30 | `plan` | 157 s, 1 GB | 13 s |
    | 3,000 cows, 120 bulls, closed for 50 years, most in groups of 2 to 10 | `kinship` | 89 s | 2 s |
    | 2,000 cows, 80 bulls, closed for 25 years, all in groups of 2 to 80 | `plan`, no `--cows` | 280 s, 2 GB | not run |

11. **With groups, "Exactly" can make a plan too wide to read or print.** For 1,000 cows over 40 years, with
    most sires in groups of 2 to 12, the lines are up to 307 characters long. "At worst" and the shallow
    marks come after that column, so they're pushed off the page. Should it come last, or be optional?
