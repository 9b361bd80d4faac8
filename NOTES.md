# Notes

## Rules that must always hold
1. No cow is paired with a bull whose kinship with her is above my limit, whichever of her possible
   sires and of his are the true ones. Doubts further back stay averaged.
2. No bull is given more cows than he can serve.
3. A cow whose bull I've chosen is never given a different one.
4. No other plan that keeps rules 1 to 3 serves more cows, or as many with less inbred calves.
5. Each kinship, inbreeding and share is exactly the average of those that I'd get by naming the
   sires myself, in every possible way. So a group of one bull gives the same figures and pairings
   as naming him.
6. Kinship is exactly the same in both directions.
7. A pedigree that makes an animal its own ancestor, in any way of naming the sires, is refused, and
   I'm shown the loop.
8. The ancestors named for a relationship, with any that a row only counts, are all of those behind
   it and no others, and their shares add up to it.
9. A figure that rests on a shallow pedigree is always marked.
10. Every line of my files that isn't blank is read as a row of its own, or the file is refused. No
    report comes from a file with a zero byte.
11. A mark for an unknown parent gives exactly the report that a blank gives.
12. Format characters and the kind or number of spaces between words never change which animal a name
    means.
13. Every group that's no calf's sire, and every ignored column with something in it in the cows' or
    groups' file, is listed in the report.

## Other rules

### Files and options
- A column that's read can't be there twice.
- Semicolons, tabs or bars may stand in for commas. The header alone decides which, so in a file of
  one column they're all part of a cell.
- A row is blank if its cells hold only spaces and separators. Blank rows are ignored, even above the
  header, and put nothing in an ignored column. Any other row needs one cell for each heading.
- A stray quote, or a line that ends in CR alone, is refused, even in a column that's ignored.
- A line break is an LF or a CR. A cell that has one is refused at the line where it begins, even in
  the header or a blank row. A quote that's never closed is reported as just that.
- A heading with only format characters and spaces is blank. Such characters still count in a sex or
  a capacity, and keep a row or an ignored column from being empty.
- An option that's given twice takes its last value.
- A kinship option above 1 is refused, so `6.25` isn't taken for `6.25%`.

### Animals and groups
- Unicode's modifier letters, such as the quote-like `ʺ`, aren't enough to make a name.
- A sex may also be written `male` or `female`. A female sire or a male dam is refused.
- A parent with no row can be listed as a bull or a cow, or be one of a group's bulls. Two such names
  that differ only in leading zeros are two founders.
- A listed bull or cow, or a group's bull, is refused if it has the wrong sex, isn't in the pedigree
  or is in its list or group twice.
- A group's name given to `kinship`, or listed as a bull or a cow, is refused as not in the pedigree.
- A groups' file with no rows is accepted, and the reports still have all that `--groups` adds.

### Which mistake is reported
Only the first mistake is reported.
- A file's first zero byte comes before any other mistake in that file, even that it isn't UTF-8. So
  a file in UTF-16 exits with 1.
- A line break in a cell comes before its row's wrong number of cells.
- A mistake in the groups' file comes before a loop, and a loop before a parent that isn't a name, has
  the wrong sex, differs from a row's id only in leading zeros or is a group given as a dam. Those go
  by their rows' order.
- Choices are held to the limit and the capacities once the cows' file has no other mistake. The first
  in the list that breaks either is reported, and for the limit if it breaks both.

### Figures and marks
- A percentage is rounded to three places for display. Every comparison uses the exact fraction.
- Unknown parents are taken to be unrelated, and a shallow pedigree doesn't count against a pairing.
- A row's shallow mark is on its depths. A plan's mean is marked if any served cow or her bull is
  shallow. `kinship` marks its figure if either animal is, and that mark covers the shares.
- A depth is counted from the animal that's shown. So a calf can be unmarked in `inbreeding`, while
  `plan` and `kinship` mark the same figure for its parents.
- The two numbers of "2x3" may come from different ways of naming the sires.
- An animal's sire is settled once, so its kinship with itself at worst is with the worst single bull.

### Plans
- The same files always give the same plan. My choices take their places first. The other cows are
  placed in their list's order, and between equally good bulls each goes to the one with the most room
  at her turn. So the totals may be uneven.
- A bull's capacity may be 0, and he's then never a left-out cow's least related bull. One that my
  choices have filled can be. Between bulls that are equally related at worst, it's the first listed,
  whatever the averages.
- A cow that's left out for the limit has the shared ancestors named even if the kinship isn't close.
