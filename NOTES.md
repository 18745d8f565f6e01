# Notes

## Open questions
- **Must equal keys keep their order?** SPEC.md asks for a plain sort's order of *keys*, "each with its own index", and for an in-place partition, which isn't stable. So equal keys may come out with their indexes in any order. A plain sort counts -0.0 and 0.0 as equal, so they too may come out in either order, each with its own sign.
- **What is an attached index?** It's taken to be a second list of numbers, as long as the keys, which the caller fills. Its values are moved and never compared.
- **Must a NaN keep its bits?** All NaNs count as one value, as they do in Stet. So a caller in another language, through an export of its own, may lose a NaN's sign and payload. From C, shuffled F64 lists of 100 keys or more lost nearly every payload. That matters if a payload marks a missing value, as R's NA does. Keeping them would mean never moving a float as its bits or counting a NaN, which would probably be slower.
- **Should callers be able to sort their own number types?** Only the plain types are accepted. A `List<Size>` or a list of a distinct type doesn't compile, and a caller can't write a generic function around a sort, since the traits `Item` and `IndexItem` aren't exported. Exporting them would let a caller's type break what's proved of the eleven.

## Rules that always hold
1. My keys come out in the order that a plain sort gives.
2. No key is lost, repeated or changed, and each still has its own index.
3. Not-a-number values go last.
4. A partial sort puts the ranks that I asked for where a full sort would, and every other key on the correct side of them.
5. No input takes quadratic time.
6. Sorting happens in place, and needs no second copy of my list.
7. The same call on the same input always gives the same result, ties included, on any number of cores.
