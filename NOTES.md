# Notes

## Open questions
None.

## Rules that must always hold
1. No cow is paired with a bull whose kinship with her is above my limit, whichever of her possible
   sires and of his are the true ones. Doubts further back stay averaged.
2. No bull is given more cows than he can serve.
3. No other plan that's within those limits and keeps my choices of bull serves more cows, or as many
   with less inbred calves.
4. Kinship is exact, and exactly the same in both directions.
5. A pedigree that makes an animal its own ancestor, in any way of naming the sires, is refused, and
   I'm shown the loop.
6. The ancestors named for a relationship, with any that a row only counts, are all of those behind
   it and no others, and their shares add up to it.
7. A figure that rests on a shallow pedigree is always marked.
8. Every line of my files that isn't blank is read as a row of its own, or the file is refused.
9. A mark for an unknown parent gives exactly the report that a blank gives.
10. Each kinship, inbreeding and share is exactly the average of those that I'd get by naming the
    sires myself, in every possible way.
11. A group of one bull gives the same figures and pairings as naming him.
12. A cow whose bull I've chosen is never given a different one.
13. Without the column `bull` in the cows' file, or with no name in it, every report is as it would be
    if bulls couldn't be chosen.
14. Every group that's no calf's sire, and every ignored column with something in it in the cows' or
    groups' file, is listed in the report.
15. Format characters and the kind or number of spaces between words never change which animal a name
    means.
16. No report comes from a file with a zero byte.

## Other rules
- Without `--cows`, every female with a row is planned for, even one that's dead or sold.
- A plan keeps my choices first, then serves the most cows, and only then makes the calves as little
  inbred as it can. It exits with 3 if any cow is left out.
- Choices are held to the limit and the capacities once the cows' file has no other mistake. The first
  in the list that breaks either is reported, and for the limit if it breaks both.
- By default, a kinship of 1/32 or more is close, and fewer than three complete generations is shallow.
- A shallow pedigree is marked, and doesn't count against a pairing. Unknown parents are taken to be
  unrelated.
- A depth is counted from the animal that's shown. So a calf can be unmarked in `inbreeding`, while
  `plan` and `kinship` mark the same figure for its parents.
- A heading with only format characters and spaces is blank, so it's shown by its position. Such
  characters still count in a sex or a capacity, and keep a row or an ignored column from being empty.
- Unicode's modifier letters, such as the quote-like `ʺ`, aren't enough to make a name.
- A parent with no row is taken as a founder, and every report lists such names, since one may be a
  misspelling. It can be listed as a bull or a cow. Two such names that differ only in leading zeros
  are two founders.
- A sex may also be written `male` or `female`. A female sire, a male dam or a second row for one
  animal is refused.
- Only the first mistake is reported. A mistake in the groups' file comes before a loop, and a loop
  before a parent that isn't a name, has the wrong sex, differs from a row's id only in leading zeros
  or is a group given as a dam.
- A file's first zero byte is reported before any other mistake in that file, even that it isn't UTF-8.
  So a file in UTF-16 exits with 1.
- A group's bull may be a sire that has no row. One that only the groups' file names is refused.
- A group's name given to `kinship`, or listed as a bull or a cow, is refused as not in the pedigree.
- A groups' file with no rows is accepted, and the reports still have all that `--groups` adds.
- An animal's sire is settled once, so its kinship with itself at worst is with the worst single bull.
- A bull or a cow that's listed twice, has the wrong sex or isn't in the pedigree is refused.
- A bull's capacity may be 0. He's then never shown as a cow's least related bull. One that my
  choices have filled can be.
- Columns are found by name, and one that's read can't be there twice. Others are ignored.
- A row is blank if its cells hold only spaces and separators. Blank rows are ignored, even above the
  header, and put nothing in an ignored column. Any other row needs one cell for each heading.
- Semicolons, tabs or bars may stand in for commas. The header alone decides which.
- A stray quote, or a line that ends in CR alone, is refused, even in a column that's ignored.
- A line break is an LF or a CR. A cell that has one is refused at the line where it begins, even in
  the header or a blank row, and before the row's wrong number of cells. A quote that's never closed
  is reported as just that.
- An option that's given twice takes its last value.
- A kinship option above 1 is refused, so `6.25` isn't taken for `6.25%`.
- A percentage is rounded to three places for display. Every comparison uses the exact fraction.
- A row's shallow mark is on its depths. A plan's mean is marked if any served cow or her bull is
  shallow. `kinship` marks its figure if either animal is, and that mark covers the shares.
- A list's row names the three nearest of the ancestors that have a share, and counts the rest.
  Nearest is by the shortest line on each side, whatever the share. `kinship` gives the shares.
- The two numbers of "2x3" may come from different ways of naming the sires.
- A left-out cow's least related bull is the lowest at worst, and then the first listed, whatever the
  averages.
- A cow that's left out for the limit has those ancestors named even if the kinship isn't close.
- The same files always give the same plan. My choices take their places first. The other cows are
  placed in their list's order, and between equally good bulls each goes to the one with the most room
  at her turn. So the totals may be uneven.
