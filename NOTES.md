# Notes

## Open questions
None.

## Rules that always hold
These hold for every call, in either direction, with or without ties by index.

1. My keys come out in the order that a plain sort gives, with not-a-number values last. If I choose descending, the largest comes first, and ranks count from there.
2. No key is lost, repeated or changed, a zero's sign included, and each still has its own index.
3. With ties by index, the smallest index comes first among equal keys. The two zeros are equal keys, and so are all NaNs.
4. A partial sort puts all the ranks that I asked for, as a range or as a list, where a full sort would, and every other key on its correct side of each of them. With ties by index, those sides go by key and then by index, so pages that I ask for separately join up into the whole sort, with no row shown twice or missed.
5. The same call on the same input always gives the same result, ties included, on any number of cores.
6. No input takes quadratic time.
7. Sorting happens in place, and needs no second copy of my list.
8. No call runs out of stack on a thread of the size that README.md gives, even on input that's built to recurse deeply.
