# Fossil Consensus Family Tree

`fossil-tree` combines competing evolutionary trees into one ladder of the groups that they agree on, with the number of trees behind each group. It finds the specimens that blur the result by jumping between branches, and draws them apart, with dashed lines to their possible homes.

    stet build -o tmp/fossil-tree
    tmp/fossil-tree examples/theropods.nex -o tmp/theropods.svg    # the picture
    tmp/fossil-tree examples/theropods.nex                         # the same, as text
    tmp/fossil-tree examples/theropods.nex -t 90 -s New_quarry_specimen --no-search
    echo '(((A,X),B),(C,D)); ((A,B),((C,X),D));' | tmp/fossil-tree

It reads Newick or NEXUS, from a file or standard input. Every tree has to have the same species. The example's trees are made up.

| Option | Meaning |
|-|-|
| `-o`, `--out PATH` | Save the result. A name that ends in `.svg` gets the picture. |
| `--svg` | Draw the picture, wherever it goes. |
| `-t`, `--threshold PERCENT` | The share of the trees that a group needs, up to 100. It always needs more than half. |
| `-s`, `--specimen NAME` | Show this species apart with its homes, even if it's stable. May be repeated. |
| `--no-search` | Leave in the tree every species that wasn't named. |
| `--outgroup NAME` | Root every tree on this species. Use it for unrooted trees, since each tree otherwise keeps the root that it was written with. |

A group's number counts the trees that have it once the specimens shown apart are cut out. A solid badge counts the trees that attach a specimen to that branch. A hollow one counts those that put it somewhere inside that fork, on no branch that's drawn.

It exits with 1 for a mistake in the trees or a name that they lack, and with 2 for a wrong option or a file that it can't read or save.

On four cores, 500 trees of 200 species took a tenth of a second, and 1,000 noisy trees of 1,000 species took 14 to 22 seconds.

## What's proved

These start from each tree's set of groups:
- The consensus has just the groups that are in more than half the trees and meet the threshold, each with its exact count. A group that every tree has is never left out.
- Any two groups in the consensus stand together in at least one of the trees.
- Groups with the same species count as the same group, and the order of the trees changes no group's count.
- The counts of a specimen's homes add up to the number of trees.

## What's only tested

- Against a plain model, on generated trees: finding the groups of a Newick tree, cutting specimens out, and which home each tree gives a specimen.
- The search, against the same model: putting back any one specimen that it found lowers the total of the groups' counts, and taking out one more doesn't raise it, while those that are out remain a minority. It doesn't try every combination, so a better one may exist.
- On generated trees: that the groups are joined into a tree with each species once, that no branches cross, and that reordering branches or trees leaves the output the same to the byte.
- By examples: NEXUS, rooting, the ladder's order, the error messages, and the text and SVG themselves.
