# Notes

## Open questions
- **Which cows are bred?** The spec lists parent records, bulls and capacities, but no list of cows.
  So every female with a row in the pedigree is planned for, unless the breeder gives a list. Records
  that still hold dead or sold cows need that list, or those cows take up the bulls' places.
- **What if the limit and the capacities leave no room for every cow?** The plan serves as many cows
  as it can, and only then makes the calves as little inbred as it can. It names the cows left out.
- **What is "close", and what is "too shallow"?** A kinship of 1/32 or more, and fewer than three
  complete generations of ancestors. The breeder can change both.
- **Should a shallow pedigree count against a pairing?** Unknown parents are taken to be unrelated,
  so an animal with no records looks like an ideal mate. Such a pairing is made, and marked.

## Rules that must always hold
1. No cow is paired with a bull whose kinship with her is above my limit.
2. No bull is given more cows than he can serve.
3. No other plan within those limits serves more cows, or as many with less inbred calves.
4. Kinship is exact, and exactly the same in both directions.
5. A pedigree that makes an animal its own ancestor is refused, and I'm shown the loop.
6. The ancestors named for a relationship are those behind it, and their shares add up to it.
7. A figure that rests on a shallow pedigree is always marked.
