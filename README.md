# Fossil Consensus Family Tree

`fossil-tree` combines competing evolutionary trees into one ladder of the groups that they agree on, with the number of trees behind each group. It finds the specimens that blur the result by jumping between branches, and draws them apart, with dashed lines to their possible homes.

    stet build -o tmp/fossil-tree
    tmp/fossil-tree examples/theropods.nex -o tmp/theropods.svg    # the picture
    tmp/fossil-tree examples/theropods.nex                         # the same, as text
    tmp/fossil-tree examples/theropods.nex -t 90 -s New_quarry_specimen --no-search
    tmp/fossil-tree examples/theropods.nex --keep Isolated_jaw
    tmp/fossil-tree examples/theropods.nex --clades examples/theropod-clades.txt
    echo '(((A,X),B),(C,D)); ((A,B),((C,X),D));' | tmp/fossil-tree

It reads Newick or NEXUS, from a file or standard input. The example's trees are made up.

| Option | Meaning |
|-|-|
| `-o`, `--out PATH` | Save the result. A name that ends in `.svg` gets the picture. One that ends in `.png`, `.ppm`, `.jpg`, `.jpeg`, `.gif`, `.tif`, `.tiff`, `.pdf` or `.eps`, in any capitals, is refused, since pictures are only saved as SVG. |
| `--svg` | Draw the picture, wherever it goes. |
| `-t`, `--threshold PERCENT` | The share of the trees that a group needs, up to 100. It always needs more than half. |
| `-s`, `--specimen NAME` | Show this species apart with its homes, even if it's stable. May be repeated. |
| `--keep NAME` | Keep this species in the tree, even if it's unstable. May be repeated. |
| `--no-search` | Leave in the tree every species that wasn't named. |
| `--outgroup NAME` | Root every tree on this species. Use it for unrooted trees, since each tree otherwise keeps the root that it was written with. |
| `--clades FILE` | Name the clades that this file defines, and count how many trees put each specimen in them. |

A group's number counts the trees that have it once the specimens shown apart are cut out. A solid badge counts the trees that attach a specimen to that branch. A hollow one counts those that put it somewhere inside that fork, on no branch that's drawn. There are six colours, so with seven or more boxes each gets a letter, from the top down: a to z, then aa, ab and so on. Its badges show that letter before the count.

It exits with 1 for a mistake in the trees or the clades, or a name that they lack, and with 2 for a wrong option, a refused `--out`, or a file that it can't read or save.

## Keeping a species

A species that you `--keep` stays at a tip and looks like any other. The groups, counts, homes and clades' names are worked out with it in, which can give lower counts and more many-way forks. The outgroup may be kept. Giving a species to both `--keep` and `--specimen` is refused, with exit code 2.

No other species leaves the tree in its place, and keeping one that wouldn't have been shown apart changes nothing. The other specimens that the search finds are still shown apart, unless leaving one out gains nothing with the kept species in. That happens when the two jump together, or across the same branches. Such a specimen goes back in the tree, so name it with `--specimen` if you want its homes.

## Named clades

`--clades` reads one definition from each line. These are in examples/theropod-clades.txt:

    Coelurosauria = Tyrannosaurus, Archaeopteryx ~ Allosaurus
    Tyrannosauroidea = Tyrannosaurus ~ Gallimimus, Velociraptor
    Tyrannosauridae = Tyrannosaurus, Albertosaurus
    Spinosauridae = Spinosaurus, Baryonyx
    Dromaeosauridae = Velociraptor ~ Troodon, Archaeopteryx
    Deinonychosauria = Deinonychus, Troodon ~ Archaeopteryx

Without `~`, a clade is the smallest branch that holds all the listed species. With it, it's the largest branch that holds all those before `~` and none after, and a tree may lack it. A single species and the whole tree count as branches. Clades are found in each tree after any rooting by `--outgroup`, with every species in, so a definition may use a specimen that's shown apart.

Blank lines and lines that begin with `#` are skipped. Spaces around names are ignored, and an underscore is a space. A name may be in single quotes, as in Newick, and must be if it holds `=`, `,` or `~`. Each definition needs its own name and at least two species, with none twice. A mistake is reported with its line, and gives no result.

Here are some parts of the example's report:

    └─ [200] = Coelurosauria (188)
       ├─ [200] = Tyrannosauroidea (177)
       │  ├─ Guanlong
       │  └─ [200] = Tyrannosauridae (200)

    Not placed: Deinonychosauria

    Possible homes of New quarry specimen:
       84 of 200  beside Guanlong
       61 of 200  beside Deinonychus + Microraptor + Velociraptor
       44 of 200  beside Troodon
       11 of 200  beside Compsognathus

    Clades of New quarry specimen:
      200 of 200  Coelurosauria
       85 of 200  Tyrannosauroidea
       61 of 200  Dromaeosauridae
       40 of 200  Deinonychosauria

A name goes on a branch if enough trees to draw a group give the clade just that branch's species, once the specimens shown apart are cut out. The number in brackets counts those trees, so it can be below the group's own. Any other name is listed as not placed. A home at a named fork of more than three species, other than the root, reads "the 4 drawn species of Tyrannosauroidea".

A specimen's clades are counted in each tree, whether they're placed or not. So the new specimen is a tyrannosauroid in 85 of 200 trees, which no sum of its homes gives. The picture shows the same names and numbers.

## Roots

A tree that its file says is unrooted is refused without `--outgroup`.

- A tree's own mark comes first. `[&U]` or NEXUS's UTREE means unrooted, and `[&R]` means rooted. A tree with both kinds is unrooted.
- A mark goes before the tree's first parenthesis, or between its last one and its semicolon. It may share its comment, as in `[&U,W=1]`: a comment that begins with `&` holds items, split at commas outside braces and double quotes. Capitals and spaces around an item don't matter.
- A tree with no mark goes by `PROPERTIES rooted=no` or `rooted=yes`, which applies to the trees after it in that TREES block alone. Any other value for `rooted` is refused.

Many programs write unrooted trees with no mark and three branches at the first fork. Rooted trees can look the same, so such a tree keeps its written root, and you're warned. A tree is doubtful if neither it nor its block says whether it's rooted, and its first fork has three or more branches. Parentheses around a single branch aren't a fork. When a run without `--outgroup` gives a result and any tree is doubtful, one line on standard error says how many are, and suggests `--outgroup`. The report, picture and exit code stay the same. An unmarked unrooted tree with a two-way first fork can't be noticed.

## Limits

- A specimen is unstable if leaving it out of every tree raises the total of the drawn groups' counts. So a higher threshold can make many more specimens unstable, and a fossil that mostly stays put remains in the tree unless you name it.
- The search takes out fewer than half of the species. Within that limit, it goes on while leaving out one or two more would raise the total, so it finds two fossils that trade places. It can miss three or more that hide each other. Name your suspects with `--specimen`.
- Trees with different species are refused, since a count "out of all the trees" would mislead.
- Trees with different weights are refused, as in MrBayes's .trprobs files. A weight is an item such as `[&W 0.9]`, `[&W 1/2]` or `[&W=0.9]` before a tree's first parenthesis. Weights are compared as written and a missing one is `1`, so `0.5` differs from `1/2`. With equal weights, each tree counts once.
- All of a file's TREES blocks are counted together, so a stored consensus or favourite tree gets a vote.
- Only the last `--outgroup` counts.
- TNT's own format isn't read. Save its trees as Newick or NEXUS.
- Names aren't read from a NEXUS DATA matrix. Numbered species need a TAXA block or TRANSLATE in their file to be shown by name, and are otherwise shown as numbers. Where a TRANSLATE or TAXLABELS applies, a number that they neither stand for nor list as a name is refused. A tree may use only some of the listed species.
- A TAXA block is refused if its NTAX differs from its number of names, as when a space splits `New specimen` in two. Without NTAX, a split name can't be noticed, and the later species get the wrong names.
- Three rare kinds of NEXUS file can also give a numbered species the wrong name. A second TRANSLATE in a block replaces the first, a DATA block's own TAXLABELS is passed over, and a comment inside a name splits it, which only NTAX can show.
- Joined files whose species have only numbers are matched by number, even if their DATA matrices list the species in different orders.
- A label on a group is ignored, so a species that's written as one is dropped: `((A,B)C,(D,E));` has no C.
- The search is meant for hundreds of trees, or a few thousand. On four cores, 500 trees of 200 species took a tenth of a second, and 1,000 noisy trees of 1,000 species took 14 to 22 seconds. It can take a minute or more when many specimens jump among 500 or more species. The search costs the most when trees disagree, and its memory then grows with the square of their number: 20,000 noisy trees of 100 species took 3.4 GB. `--no-search` skips it.
- Naming takes time in proportion to the trees, species and clades multiplied together. On 1,000 trees, 598 clades of 305 species added 2 seconds, and 999 clades of 1,000 species added 18.

## What's proved

These rules are proved of every run that gives a result, for any number of species, trees and clades, and whichever specimens are shown apart.

The proofs start once your files have been read, and stop before the result is printed or drawn. Those steps are only tested, so a misread name would give an exact count of the wrong group. It's also only tested that valid trees are accepted, and that the program doesn't crash.

- **The trees.** Every tree that was read is counted, and has each species once. Its groups are just those that its parentheses enclose. With an outgroup, they're just the sides of its branches that face away from the outgroup. A tree that was read as unrooted is never counted without an outgroup, and trees that were read with different weights are never counted together.
- **The names that you type.** The outgroup is the species that you named. Each specimen that you name is shown apart, and with `--no-search` no other is.
- **The species that you keep** are never shown apart, so each is at a tip. No other species leaves in a kept one's place. If the search finds no kept species, the same specimens are shown apart as without `--keep`. If it finds one, which of its other specimens stay apart is only tested.
- **The groups.** The specimens shown apart are first cut out of every tree. Of the groups that remain, the consensus has just those that are in more than half the trees and meet the threshold, each with its exact count. No threshold hides one that's in every tree.
- **The forks.** The consensus has no forks but its root and those groups, and none twice. Each has two or more branches, and each of its species goes to exactly one of them. Any two of the groups stand together in at least one of the trees, with the specimens cut out.
- **The species.** Each is at exactly one tip or in exactly one specimen's box, and never both.
- **The homes.** Each tree gives a specimen exactly one home, at the smallest tip or fork that holds its closest relatives in that tree. Other specimens shown apart don't count as relatives. It's "beside" them only if they're a branch both there and in the consensus. Each home's count is exact and above zero, and the counts add up to the number of trees.
- **The clades' names.** A name goes on a tip, fork or root exactly when enough trees give the clade just that branch's species, with the specimens cut out. It goes on one branch at most, with its exact count. Every other name is listed as not placed.
- **A specimen's clades** are just those that hold it in some tree. Each count is exactly how many trees put it there with every species in, so neither the threshold nor the other specimens can change it.
- **Order.** With the same specimens shown apart, the order of the trees or their branches changes no group's count. That the search finds the same specimens in any order is only tested.
- **The search** is given the threshold that you asked for, and doesn't run with `--no-search`. It takes out fewer than half of the species that you didn't give to `--specimen`, though counting the species for this limit is only tested.
- **The warning** of doubtful roots comes only without `--outgroup`, and only after the result has been printed or saved. Its number of doubtful trees is exact. That it comes whenever it's due is only tested.

One thing is proved of a refusal: a run that refuses `--out` creates no file and changes none. That it does refuse to overwrite your trees or clades is only tested.

## What's only tested

- **Reading the file:** Newick and NEXUS, by examples, with damaged input and on generated trees. That includes what the marks and PROPERTIES say of each tree's root, each tree's weight, the check of NTAX, and the names that NEXUS's numbers stand for. One NEXUS file is tried with a slip at every place, and is always refused or read with all its trees. Two things are proved of it: the pairs of parentheses never cross, and once a TRANSLATE or TAXLABELS has been found for a tree, none of its species is called by a number that they don't list as a name.
- **Reading the clades,** by examples of each mistake, with damaged input and on generated definitions.
- **Showing the clades.** On generated trees and definitions, the text and the SVG are read back and compared with a plain model. That covers the order of the names, their use in homes, and that naming changes no choice of specimens. With long names on every fork, no text touches other text, a badge or a branch, or is cut off, going by Helvetica's widths.
- **Which specimens the search finds,** and that it finds any. Against a plain model, at thresholds from 50 to 100: putting back any one that it found lowers the total of the groups' counts, and taking out one or two more doesn't raise it, while those that are out remain a minority. The generated trees include species that trade places, and what each pair would gain is compared with the model too. The search doesn't try every combination, so a better one may exist.
- **Which other specimens stay out when the search finds a kept species.** Against a plain model: each is out just if it would blur the result, and they all stay out if each of them would. With `--keep`, the text and the SVG are also read back and compared with the model, and the order of the options changes nothing.
- **The text and the picture.** The command is run on generated trees, with and without named specimens and an outgroup, and on a few with up to 131 species or 70 trees. Its text and its SVG are read back and compared with the model's ladder, counts, boxes and homes. The SVG is read by position, so a name, count, badge or dashed line on the wrong branch is caught. A badge's box is found by its colour and letter, as in print, with up to 70 specimens. No test renders it, and the width of its text is an estimate.
- **On generated trees:** that no branches cross, that no badges or boxes overlap, that no name is cut off, that the warning is printed when it's due and changes neither the result nor the exit code, and that reordering branches or trees leaves the output the same to the byte.
- **By examples:** the wording, the error messages and exit codes, that `--out` spares the trees and the clades, and refuses just the listed endings, and that a file is saved whole or not at all. A script runs the built program on 1,000 trees of 305 species, and on 600 trees in which ten pairs of fossils trade places.

Checked on every run: at least one species stays in the tree.
