# Fossil Consensus Family Tree

A study of a new fossil often ends with hundreds of equally plausible evolutionary trees. `fossil-tree` combines them into one tree of the groups that they agree on, and says how many trees are behind each group. It also finds the specimens that blur this result by jumping between branches, and shows each of them apart, with the places where it could belong.

## An example

The file examples/new-find.tre has four trees, which differ only in where they put a new find:

    (((Tyrannosaurus,New_find),Guanlong),(Troodon,Velociraptor));
    (((Tyrannosaurus,New_find),Guanlong),(Troodon,Velociraptor));
    ((Tyrannosaurus,Guanlong),((Troodon,New_find),Velociraptor));
    ((Tyrannosaurus,Guanlong),(Troodon,(Velociraptor,New_find)));

They're written in Newick, a notation in which each pair of parentheses encloses a group of related species, and a semicolon ends a tree. Build the program, and give it the file:

    stet build -o tmp/fossil-tree
    tmp/fossil-tree examples/new-find.tre

It prints this report:

    Consensus of 4 trees of 5 species
    A group's number is how many trees have it. It needs 3 to be drawn (more than half).
    The counts leave out 1 specimen. That gives 2 groups, against 0 with every species in.

    [root]
    ├─ [4]
    │  ├─ Guanlong
    │  └─ Tyrannosaurus
    └─ [4]
       ├─ Troodon
       └─ Velociraptor

    Possible homes of New find:
      2 of 4  beside Tyrannosaurus
      1 of 4  beside Troodon
      1 of 4  beside Velociraptor

With the new find in, no group is in more than half the trees. Once it's left out, all four trees agree on two groups. The find is listed below the tree with its *homes*, which are the places where the trees put it. A home reads "beside" a branch if the find's closest relatives are just that branch, and otherwise "somewhere among" the species of the smallest fork that holds them.

Where the trees still disagree, you get a fork with three or more branches. The smaller branches of each fork come first, so that a large tree descends in tidy steps, like a ladder.

To get the same result as a picture, save it under a name that ends in `.svg`:

    tmp/fossil-tree examples/new-find.tre -o tmp/new-find.svg

In the picture, each specimen that's shown apart has a box, with a dashed line to a badge at each of its homes. A solid badge counts the trees that attach the specimen to that branch. A hollow one counts those that put it somewhere inside that fork, on no branch that's drawn. There are six colours, so with seven or more boxes each gets a letter, from the top down: a to z, then aa, ab and so on. Its badges show that letter before the count.

The program also reads NEXUS, the format in which programs such as PAUP* and MrBayes save their trees. A NEXUS file holds Newick trees in a TREES block, and often numbers the species, with their names in a TRANSLATE command or in a TAXA block's TAXLABELS. There are 200 such trees in examples/theropods.nex. The trees in both examples are made up.

## Options

Run it as `fossil-tree [options] [FILE]`. With no file, it reads the trees from standard input.

| Option | Meaning |
|-|-|
| `-o`, `--out PATH` | Save the result. A name that ends in `.svg` gets the picture. One that ends in `.png`, `.ppm`, `.jpg`, `.jpeg`, `.gif`, `.tif`, `.tiff`, `.pdf` or `.eps`, in any capitals, is refused, since pictures are only saved as SVG. |
| `--svg` | Draw the picture, wherever it goes. |
| `-t`, `--threshold PERCENT` | The share of the trees that a group needs, up to 100. It always needs more than half. |
| `-s`, `--specimen NAME` | Show this species apart with its homes, even if it's stable. May be repeated. |
| `--keep NAME` | Keep this species in the tree, even if it's unstable. May be repeated. |
| `--no-search` | Leave in the tree every species that wasn't named. |
| `--outgroup NAME` | Root every tree on this species. Use it for unrooted trees, since each tree otherwise keeps the root that it was written with. |
| `--clades FILE` | Name the clades that this file defines, and count how many trees put each specimen in them. |

A group's number counts the trees that have it once the specimens shown apart are cut out.

It exits with 1 for a mistake in the trees or the clades, or a name that they lack, and with 2 for a wrong option, a refused `--out`, or a file that it can't read or save.

### Keeping a species

A species that you `--keep` stays at a tip and looks like any other. The groups, counts, homes and clades' names are worked out with it in, which can give lower counts and more many-way forks. The outgroup may be kept. Giving a species to both `--keep` and `--specimen` is refused, with exit code 2.

No other species leaves the tree in its place, and keeping one that wouldn't have been shown apart changes nothing. The other specimens that the search finds are still shown apart, unless leaving one out gains nothing with the kept species in. That happens when the two jump together, or across the same branches. Such a specimen goes back in the tree, so name it with `--specimen` if you want its homes.

### Named clades

A clade is a named branch of the family tree, which is defined by species that it does or doesn't hold. `--clades` reads one definition from each line of a file. These are in examples/theropod-clades.txt:

    Coelurosauria = Tyrannosaurus, Archaeopteryx ~ Allosaurus
    Tyrannosauroidea = Tyrannosaurus ~ Gallimimus, Velociraptor
    Tyrannosauridae = Tyrannosaurus, Albertosaurus
    Spinosauridae = Spinosaurus, Baryonyx
    Dromaeosauridae = Velociraptor ~ Troodon, Archaeopteryx
    Deinonychosauria = Deinonychus, Troodon ~ Archaeopteryx

Without `~`, a clade is the smallest branch that holds all the listed species. With it, it's the largest branch that holds all those before `~` and none after, and a tree may lack it. A single species and the whole tree count as branches. Clades are found in each tree after any rooting by `--outgroup`, with every species in, so a definition may use a specimen that's shown apart.

Blank lines and lines that begin with `#` are skipped. Spaces around names are ignored, and an underscore is a space. A name may be in single quotes, as in Newick, and must be if it holds `=`, `,` or `~`. Each definition needs its own name and at least two species, with none twice. A mistake is reported with its line, and gives no result.

Here are some parts of the report from `tmp/fossil-tree examples/theropods.nex --clades examples/theropod-clades.txt`:

    └─ [200] = Coelurosauria (188)
       ├─ [200] = Tyrannosauroidea (177)
       │  ├─ Guanlong
       │  └─ [200] = Tyrannosauridae (200)

    Not placed: Deinonychosauria

    Possible homes of New quarry specimen:
       84 of 200  beside Guanlong
       61 of 200  beside Deinonychus + Microraptor + Velociraptor
       44 of 200  beside Troodon
       11 of 200  beside Compsognathus

    Clades of New quarry specimen:
      200 of 200  Coelurosauria
       85 of 200  Tyrannosauroidea
       61 of 200  Dromaeosauridae
       40 of 200  Deinonychosauria

A name goes on a branch if enough trees to draw a group give the clade just that branch's species, once the specimens shown apart are cut out. The number in brackets counts those trees, so it can be below the group's own. Any other name is listed as not placed. A home at a named fork of more than three species, other than the root, reads "the 4 drawn species of Tyrannosauroidea".

A specimen's clades are counted in each tree, whether they're placed or not. So the new specimen is a tyrannosauroid in 85 of 200 trees, which no sum of its homes gives. The picture shows the same names and numbers.

### Roots

An unrooted tree shows how species are connected, but not which of them branched off first. A tree that its file says is unrooted is refused unless you name that species with `--outgroup`.

- A tree's own mark comes first. `[&U]` or NEXUS's UTREE means unrooted, and `[&R]` means rooted. A tree with both kinds is unrooted.
- A mark goes before the tree's first parenthesis, or between its last one and its semicolon. It may share its comment, as in `[&U,W=1]`: a comment that begins with `&` holds items, split at commas outside braces and double quotes. Capitals and spaces around an item don't matter.
- A tree with no mark goes by `PROPERTIES rooted=no` or `rooted=yes`, which applies to the trees after it in that TREES block alone. Any other value for `rooted` is refused.

Many programs write unrooted trees with no mark and three branches at the first fork. Rooted trees can look the same, so such a tree keeps its written root, and you're warned. A tree is doubtful if neither it nor its block says whether it's rooted, and its first fork has three or more branches. Parentheses around a single branch aren't a fork. When a run without `--outgroup` gives a result and any tree is doubtful, one line on standard error says how many are, and suggests `--outgroup`. The report, picture and exit code stay the same. An unmarked unrooted tree with a two-way first fork can't be noticed.

## Limits

- A specimen is unstable if leaving it out of every tree raises the total of the drawn groups' counts. So a higher threshold can make many more specimens unstable, and a fossil that mostly stays put remains in the tree unless you name it.
- The search takes out fewer than half of the species. Within that limit, it goes on while leaving out one or two more would raise the total, so it finds two fossils that trade places. It can miss three or more that hide each other. Name your suspects with `--specimen`.
- Trees with different species are refused, since a count "out of all the trees" would mislead.
- Trees with different weights are refused, as in MrBayes's .trprobs files. A weight is an item such as `[&W 0.9]`, `[&W 1/2]` or `[&W=0.9]` before a tree's first parenthesis. Weights are compared as written and a missing one is `1`, so `0.5` differs from `1/2`. With equal weights, each tree counts once.
- All of a file's TREES blocks are counted together, so a stored consensus or favourite tree gets a vote.
- Only the last `--outgroup` counts.
- TNT's own format isn't read. Save its trees as Newick or NEXUS.
- Names aren't read from a NEXUS DATA matrix. Numbered species need a TAXA block or TRANSLATE in their file to be shown by name, and are otherwise shown as numbers. Where a TRANSLATE or TAXLABELS applies, a number that they neither stand for nor list as a name is refused. A tree may use only some of the listed species.
- A TAXA block is refused if its NTAX, which declares how many species it has, differs from its number of names, as when a space splits `New specimen` in two. Without NTAX, a split name can't be noticed, and the later species get the wrong names.
- Three rare kinds of NEXUS file can also give a numbered species the wrong name. A second TRANSLATE in a block replaces the first, a DATA block's own TAXLABELS is passed over, and a comment inside a name splits it, which only NTAX can show.
- Joined files whose species have only numbers are matched by number, even if their DATA matrices list the species in different orders.
- A label on a group is ignored, so a species that's written as one is dropped: `((A,B)C,(D,E));` has no C.
- The search is meant for hundreds of trees, or a few thousand. On four cores, 500 trees of 200 species took a tenth of a second, and 1,000 noisy trees of 1,000 species took 14 to 22 seconds. It can take a minute or more when many specimens jump among 500 or more species. The search costs the most when trees disagree, and its memory then grows with the square of their number: 20,000 noisy trees of 100 species took 3.4 GB. `--no-search` skips it.
- Naming takes time in proportion to the trees, species and clades multiplied together. On 1,000 trees, 598 clades of 305 species added 2 seconds, and 999 clades of 1,000 species added 18.

## What's proved and what's only tested

The proofs start once your files have been read, and stop before the result is printed or drawn. Between those points, these rules are proved of every run that gives a result, whatever its size:

- **Trees.** Every tree that was read is counted, from its written root or from your outgroup. A tree that was read as unrooted is never counted without an outgroup, and trees that were read with different weights are never counted together.
- **Groups.** With the specimens shown apart cut out, the result has just the groups that are in more than half the trees and meet the threshold, each with its exact count. It has no other forks but its root.
- **Species.** Each is at exactly one tip or in exactly one box. Those that you give to `--specimen` are shown apart, and with `--no-search` no others are. Those that you keep stay in the tree, and no other leaves in their place.
- **Homes.** Each tree gives a specimen one home, at the smallest tip or fork that holds its closest relatives among the species that stay in the tree. Each home's count is exact.
- **Clades.** A name goes on a branch exactly when enough trees give it that branch's species, and is otherwise listed as not placed. Its count is exact, and so is each specimen's count for it.

It's also proved that a run which refuses `--out` creates no file and changes none, and that a warning of doubtful roots has the exact count.

These things are only tested, by examples and on generated input, much of it against plain models:

- Reading the trees and the clades is only tested, including marks, weights and NEXUS's numbers. So a misread name would give an exact count of the wrong group.
- Which specimens the search finds is only tested, including that it finds the same ones in any order of the trees, and which stay apart when it finds one that you keep. It doesn't try every combination, so a better one may exist.
- The report and the picture are read back and compared with the models. No test renders the picture, and the width of its text is an estimate.
- It's only tested that valid input is accepted, that the program doesn't crash, that messages, warnings and exit codes come when they're due, that `--out` spares your inputs, and that a file is saved whole or not at all.

That at least one species stays in the tree is checked on every run.
