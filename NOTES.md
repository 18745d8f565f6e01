# Notes

## Open questions
None.

## Rules that always hold
These hold in either direction, with or without ties by index.

1. My keys come out in the order that a plain sort gives. If I choose descending, the largest comes first, and ranks count from there.
2. No key is lost, repeated or changed, a zero's sign included, and each still has its own index.
3. Not-a-number values go last.
4. A partial sort puts the ranks that I asked for where a full sort would, and every other key on the correct side of them.
5. No input takes quadratic time.
6. Sorting happens in place, and needs no second copy of my list.
7. The same call on the same input always gives the same result, ties included, on any number of cores.
8. With ties by index, the smallest index comes first among equal keys, in both directions. The two zeros are equal keys, and so are all NaNs.
9. With ties by index, a partial sort goes by key and then by index on both sides of my ranks too. So pages that I ask for separately join up into the whole sort, with no row shown twice or missed.
10. If I give a list of ranks, they're all in place at once when the call returns, and every other key is on its correct side of each of them. With ties by index, those sides go by key and then by index.
11. No call runs out of stack on a thread of the size that README.md gives, even on input that's built to recurse deeply.
