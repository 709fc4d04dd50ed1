# Notes

## Open questions
- Should these three rare NEXUS files be refused too? Each can still give a numbered species the wrong name: a second TRANSLATE in one block replaces the first, a DATA block's own TAXLABELS is passed over, and a comment inside a name splits it, which only NTAX can show.

## Rules that must always hold
1. A group is drawn only if more than half the trees have it and it meets my threshold, and every such group is drawn.
2. The number on a group is exactly how many trees have it.
3. The order in which branches or trees were written changes nothing.
4. Where the trees disagree I see a many-way fork, and never a branching that was made up.
5. Every species appears exactly once: in the tree, or beside it as an unstable specimen.
6. Every home shown for a specimen comes from the trees, and each tree is counted for exactly one home.
7. A specimen that I didn't name is taken out of the tree only if putting it back would blur the result.
8. A tree that its file says is unrooted is never counted without an outgroup.
9. A refused `--out` creates no file and changes none.
10. The warning of a doubtful root never changes the result, and doesn't depend on the order of branches or trees.
11. A specimen's count for a clade is exactly how many trees put it there, whatever the threshold and whichever others are shown apart.
12. Every clade's name is either on the one branch that enough trees give it, or listed as not placed.
13. Naming clades changes no group, count, home or choice of specimens.
14. A species that I keep is always in the tree, and never shown apart.
15. If none of the species that I keep would have been shown apart, the result is just as it is without `--keep`.
16. No other species leaves the tree in a kept one's place.
17. Where a TRANSLATE or TAXLABELS applies, each numbered tip gets a name from it, or the file is refused.
18. Trees with different weights are never counted as equals.
19. Without `--keep`, the search never stops while leaving out one or two more species, within its limit, would raise the total of the counts.

## Other rules
- Named specimens are cut out first. The search then takes out fewer than half of the species that remain. It tries pairs only when it finds nothing else to gain.
- The search runs as if nothing were kept. If it finds a kept species, the others that it found go back one at a time, in byte order, unless that would blur the result. One that went back comes out again if it then blurs the result.
- A name that the trees lack is reported before a species that's given to both `--keep` and `--specimen`. Among several such mistakes in `--keep`, the first in byte order is reported.
- At least one species has to stay in the tree.
- Specimens that have the same home in every tree share one box. How they're related to each other isn't shown.
- At a fork, the branch with fewer species goes on top. Ties go by their first names, in byte order.
- Every tree counts once, even if it repeats another. Branch lengths and labels on groups are ignored.
- A weight needs a space or `=` after its `W`, and then a value, whose capitals don't matter. A tree with several different weights only matches trees with the same ones in the same order. Unequal weights are reported before a missing outgroup or a difference in species.
- A mark may stand anywhere before the tree's first parenthesis, even before NEXUS's TREE. One after a semicolon belongs to the next tree. A tree of one species with no parentheses may be marked on either side.
- In a comment, a brace or a double quote that's never closed makes the rest of it one item.
- If a block sets `rooted` more than once, even in one command, a tree goes by the latest before it. `yes` or `no` may be in single quotes. `rooted` with no value is refused, and so is a value in double quotes that isn't closed before the next semicolon.
- Doubtful roots are counted in the trees as they were written, before any specimen is cut out.
- A NEXUS block with no `END;` is refused, since the file may have been cut short. So is a command with `#NEXUS` inside it. Whole files may be joined end to end.
- NEXUS commands that aren't needed are skipped, unless that could lose a tree. So these are refused: a command outside any block, PROPERTIES or an unknown command in a TREES block if it has a bare parenthesis or comma, and a quote that runs on over a tree. A misspelt PROPERTIES is skipped, as is one that follows a skipped command with no semicolon.
- In NEXUS, a number that isn't translated means a species of the TAXA block that `LINK` names, or else of the latest one in the same file. A `LINK` to an unknown title is refused if there are several TAXA blocks.
- Every NTAX in a TAXA block has to be a whole number, and match the block's names wherever it stands. A block with no TAXLABELS has no names. Other blocks' NTAX and TAXLABELS aren't read.
- A TRANSLATE or TAXLABELS applies even if it's empty. A tip's digits are matched as written, so `01` doesn't stand for species 1.
- Names are compared exactly, except that an underscore outside quotes is a space. A name can't be blank or hold a control character.
- A threshold may have four decimal places, and is never rounded: 2 trees of 3 meet 66.6666 but not 66.6667. One below 50 acts as 50, with a warning.
- `--out` is refused if it's the file that the trees are read from, whether that's named or given by `< FILE`. It can't be told for a pipe, or for standard input that's partly read or open for writing too.
- `--out` is also refused if it's the `--clades` file, under any name.
- A clades file with no definitions still gives each specimen its list of clades, which says `none`.
- In a clades file, a `#` begins a comment if only spaces come before it on its line. Anywhere else it's part of a name, and so is an apostrophe that doesn't begin one. An underscore in quotes stays an underscore, and one at the edge of a bare name is a space that's kept, both as in the trees.
- A clades file's lines may end in LF, CR LF or CR, and byte-order marks are ignored. A line that isn't UTF-8 is a mistake, and exits with 1. Only the first mistake is reported.
- In the picture, a branch's names stand on one line above it, and the branch is lengthened to fit them. The names that aren't placed are listed below the tree.
