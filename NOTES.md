# Notes

## Open questions
- The spec doesn't say when a specimen counts as unstable. Here it does if leaving it out of every tree raises the total of the drawn groups' counts.
- The spec doesn't say what to do if the trees have different species. Here they're refused, since a count "out of all the trees" would mislead.

## Rules that must always hold
1. A group is drawn only if more than half the trees have it and it meets my threshold, and every such group is drawn.
2. The number on a group is exactly how many trees have it.
3. The order in which branches or trees were written changes nothing.
4. Where the trees disagree I see a many-way fork, and never a branching that was made up.
5. Every species appears exactly once: in the tree, or beside it as an unstable specimen.
6. Every home shown for a specimen comes from the trees, and each tree is counted for exactly one home.
7. A specimen that I didn't name is taken out of the tree only if putting it back would blur the result.
