# Notes

## Rules that must always hold
1. A group is drawn if and only if more than half the trees have it and it meets my threshold. Its number is exactly how many trees have it.
2. Where the trees disagree I see a many-way fork, and never a branching that was made up.
3. The order in which branches or trees were written changes nothing, not even a warning.
4. Every species appears exactly once: in the tree, or beside it as an unstable specimen.
5. Every home shown for a specimen comes from the trees, and each tree is counted for exactly one home.
6. A specimen that I didn't name is taken out of the tree only if putting it back would blur the result.
7. Without `--keep`, the search never stops while leaving out one or two more species, within its limit, would raise the total of the counts.
8. A species that I keep is always in the tree, and no other leaves in its place. If none that I keep would have been shown apart, the result is just as it is without `--keep`.
9. Every clade's name is either on the one branch that enough trees give it, or listed as not placed. Naming clades changes no group, count, home or choice of specimens.
10. A specimen's count for a clade is exactly how many trees put it there, whatever the threshold and whichever others are shown apart.
11. A tree that its file says is unrooted is never counted without an outgroup. The warning of a doubtful root never changes the result.
12. Trees with different weights are never counted as equals.
13. Where a TRANSLATE or TAXLABELS applies, each numbered tip gets a name from it, or the file is refused.
14. A refused `--out` creates no file and changes none.

## Other rules

### Options
- A threshold may have four decimal places, and is never rounded: 2 trees of 3 meet 66.6666 but not 66.6667. One below 50 acts as 50, with a warning.
- `--out` is refused if it's an input under any name: the `--clades` file, or the trees' file, whether that's named or given by `< FILE`. It can't be told for a pipe, or for standard input that's partly read or open for writing too.
- `--specimen` has to leave at least one species in the tree.
- A name that the trees lack is reported before a species that's given to both `--keep` and `--specimen`. Among several such mistakes in `--keep`, the first in byte order is reported.

### The search
- Named specimens are cut out first, and the search's limit goes by the species that remain. It tries pairs only when it finds nothing else to gain.
- The search runs as if nothing were kept. If it finds a kept species, the others that it found go back one at a time, in byte order, unless that would blur the result. One that went back comes out again if it then blurs the result.

### The report and the picture
- At a fork, the branch with fewer species goes on top. Ties go by their first names, in byte order.
- Specimens that have the same home in every tree share one box. How they're related to each other isn't shown.
- In the picture, a branch's clades stand on one line above it, and the branch is lengthened to fit them. Those that aren't placed are listed below the tree.

### Trees
- Every tree counts once, even if it repeats another. Branch lengths are ignored.
- Names are compared exactly, except that an underscore outside quotes is a space, even at a name's edge. A name can't be blank or hold a control character. The same goes for a clades file.
- A mark may stand even before NEXUS's TREE, and one after a semicolon belongs to the next tree. A tree of one species with no parentheses may be marked on either side.
- In a comment, a brace or a double quote that's never closed makes the rest of it one item.
- A weight needs a space or `=` after its `W`, and then a value, whose capitals don't matter. A tree with several different weights only matches trees with the same ones in the same order. Unequal weights are reported before a missing outgroup or a difference in species.
- Doubtful roots are counted in the trees as they were written, before any specimen is cut out.

### NEXUS
- Whole files may be joined end to end. One that may have been cut short is refused, which means a block with no `END;` or a command with `#NEXUS` inside it.
- Commands that aren't needed are skipped, unless that could lose a tree. So these are refused: a command outside any block, PROPERTIES or an unknown command in a TREES block if it has a bare parenthesis or comma, and a quote that runs on over a tree. A misspelt PROPERTIES is skipped, as is one that follows a skipped command with no semicolon.
- If a block sets `rooted` more than once, even in one command, a tree goes by the latest before it. `yes` or `no` may be in single quotes. `rooted` with no value is refused, and so is a value in double quotes that isn't closed before the next semicolon.
- A number that isn't translated means a species of the TAXA block that `LINK` names, or else of the latest one in the same file. A `LINK` to an unknown title is refused if there are several TAXA blocks.
- A TRANSLATE or TAXLABELS applies even if it's empty. A tip's digits are matched as written, so `01` doesn't stand for species 1.
- Every NTAX in a TAXA block has to be a whole number, and is checked wherever it stands in the block. A block with no TAXLABELS counts as having no names. Other blocks' NTAX and TAXLABELS aren't read.

### The clades file
- A file with no definitions still gives each specimen its list of clades, which says `none`.
- A `#` begins a comment if only spaces come before it on its line. Anywhere else it's part of a name, and so is an apostrophe that doesn't begin one.
- Lines may end in LF, CR LF or CR, and byte-order marks are ignored. A line that isn't UTF-8 is a mistake, and only the first mistake is reported.
