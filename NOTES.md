# Notes

## Open questions
- **Must equal keys keep their order?** SPEC.md asks for a plain sort's order of *keys*, "each with its own index", and for an in-place partition, which isn't stable. So equal keys may come out with their indexes in any order. A plain sort counts -0.0 and 0.0 as equal, so they too may come out in either order, each with its own sign.
- **What is an attached index?** It's taken to be a second list of numbers, as long as the keys, which the caller fills. Its values are moved and never compared.

## Rules that always hold
1. My keys come out in the order that a plain sort gives.
2. No key is lost, repeated or changed, and each still has its own index.
3. Not-a-number values go last.
4. A partial sort puts the ranks that I asked for where a full sort would, and every other key on the correct side of them.
5. No input takes quadratic time.
6. Sorting happens in place, and needs no second copy of my list.
7. The same call on the same input always gives the same result, ties included, on any number of cores.

## Other rules
- All NaNs count as one value, as they do in Stet. A caller in another language may find that a NaN's sign or payload has changed.
