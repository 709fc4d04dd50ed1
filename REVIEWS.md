# Reviews

## 2027-01-08, at 5ebc751

Two bugs, below. I found none in the counts, homes, clades or picture.

### What I tried
- 3,000 generated runs against a model of my own, with ties, many-way forks, thresholds, `--outgroup`, `--specimen`, `--keep` and `--clades`. The groups, counts, homes' counts and clades all matched, rule 7 held, shuffling changed nothing, and each SVG parsed as XML.
- 2,500 sets of 100 trees with planted specimens. The search never did worse than leaving those out.
- About 60 odd files and options by hand: marks, comments, quotes, numbered species, joined and cut-off files, and the report piped back in. Also `--out` through links, onto the inputs and onto a full disk, and one picture in Chromium.
- Large inputs. 500 trees of 500 species, with 100 that jump, took 4 to 6 s. 1,000 trees of 1,000 species, with 200 that jump anywhere, took 43 s, which is twice README.md's figure.

### Bug 1: one name with a space in TAXLABELS gives the later species the wrong names

    #NEXUS
    begin taxa; dimensions ntax=4; taxlabels New specimen Allosaurus Troodon Velociraptor; end;
    begin trees; tree a = [&R] ((1,2),(3,4)); end;

**Right answer:** a refusal, with exit code 1. The block says that it has four species and lists five, so the numbers can't be trusted. With `New_specimen`, the groups are New specimen + Allosaurus and Troodon + Velociraptor.

**What it did:** it exited with 0 and no warning, and drew Allosaurus + Troodon and New + specimen, each with full support. Velociraptor is nowhere (rule 5), and no tree has those groups (rules 2 and 4). `"New specimen"` in double quotes does the same. The file is at fault, but it's an easy slip when renaming a fossil by hand, and every name after it lands on the wrong tip.

### Bug 2: `--keep` also puts other unstable specimens in the tree, and their homes are lost

    (O,(((((A,Fossil),(B,T_rex)),C),D),E));
    (O,((((A,B),C),(D,Fossil)),(E,T_rex)));
    (O,(((((A,T_rex),B),C),D),(E,Fossil)));
    (O,((((A,(B,Fossil)),C),D),(E,T_rex)));

With no options, Fossil and T rex are both shown apart. Now run it with `--keep T_rex`.

**Right answer:** Fossil is still shown apart, with its four homes, as `-s Fossil --no-search` prints it. The ticket for `--keep` says "The other specimens that the search finds are shown apart as usual", gives that command as what the option replaces, and accepts lower counts and more many-way forks.

**What it did:** it put Fossil in a seven-way fork, with no homes and no word that it's unstable. That's the ticket's own use, keeping the species that the fossil is compared with. It happened in 113 of my 459 generated runs in which the search found both a kept species and another.

This one is deliberate: README.md describes it, and NOTES.md asks the owner whether `--keep` should override rule 7. I count it as a bug because the ticket is the owner's later and more exact word. If the owner prefers rule 7, there's nothing to mend.

### For the owner to decide
Each of these exits with 0 and gives no warning. README.md or NOTES.md names the first five gaps.
- **Weights are ignored.** With `[&W 0.9]((A,B),C)` and two trees `[&W 0.05]((A,C),B)`, it draws A + C, which has a tenth of the weight. MrBayes's .trprobs files are weighted like this. Should unequal weights be refused, or warned of?
- **Joined files that number their species by a DATA matrix are matched by number.** If one matrix lists A, B, C and the other C, B, A, then `((1,2),3)` in each counts as one group in 2 of 2 trees, though the trees disagree.
- **An unrooted tree with a two-way first fork can pass as rooted,** although its file says otherwise. I saw it with `[&U ]`, with `[&U,W=1]`, with `[&U]` after the tree, and with `properties rooted=no;` after a TITLE that lacks its semicolon.
- **A species written as an ancestor is dropped,** as a group's label, if every tree has it so. `((A,B)C,(D,E));` gives four species, with no C.
- **`cat trees | fossil-tree -o trees` replaces the trees** with the report.
- **A number that the TAXA block lacks becomes a species.** With `taxlabels A B C D`, a tree numbered from 0, `((0,1),(2,3))`, gives 0 + A and B + C, with no D.
- **Only the last `--outgroup` counts.** Someone with two outgroup species may well give both.

## 2027-01-08, second review, at 773f61a

One new bug, in the search. The code hasn't changed since the first review, so its two bugs and its gaps stand too.

### What I tried
- 6,400 sets of 200 trees in which specimens, or pairs of them, have just two to four homes, and move on their own, move in step or trade places. Thresholds ran from 50 to 100. I compared the search's choice with the specimens that I'd planted.
- The search's time on ladder-shaped and random trees, and on 10,000 trees, at thresholds of 50, 90 and 100, and with `--keep` and `--outgroup`. Also one tree of 5,000 species, and 200,000 nested parentheses.
- Files in the styles of Mesquite, BEAST and TNT, several blocks in one file, the same file twice, odd characters and odd thresholds.
- Saving to a named pipe, a hard link and a private file, two runs saving to one file, signals during the search, and the trees replaced during a run. Nothing was lost or half written.
- One picture in Chromium, with eight specimens, and with markup, Cyrillic and Arabic in its names. Nothing was cut off.

### Bug 3: two fossils that trade places can both be missed, even in hundreds of trees

Give it 100 copies of each of these trees, with no options:

    (((((X,A),B),C),D),((((Y,E),F),G),H));
    (((((Y,A),B),C),D),((((X,E),F),G),H));

**Right answer:** X and Y are shown apart, each beside A in 100 trees and beside E in 100. The other eight species then have six groups, each in all 200 trees, as `-s X -s Y` prints. SPEC.md has the command test "which specimens blur the result by jumping between branches". The owner accepted that specimens can hide each other only "with very few trees" (the ticket in 60dc793), and that's the limit that README.md gives.

**What it did:** it exited with 0 and drew one ten-way fork, with no groups, no specimen apart and no warning. A crew would conclude that their trees agree on nothing. It does the same with 190 and 10 copies at `-t 100`.

It isn't because the trees repeat. It also missed both fossils in these 200 trees, which all differ:

    from itertools import permutations
    for p in [p for p in permutations("PQRSTU") if p[0] < p[1]][:100]:
        for x, y in "XY", "YX":
            print("((((((%s,%s),%s),%s),%s),%s)," % p + f"((((({x},A),B),C),D),(((({y},E),F),G),H)));")

I generated 200 sets of 200 trees of 40 species, with nearly every tree different and two fossils trading two random homes. Leaving the two out would have helped in 189 sets, and it missed both in 77. The trade has to be exact: one added tree with Y somewhere else made it find both in the first example. Other specimens were seldom missed. It fell short of the planted ones in 21 of the other 6,000 sets, mostly where they moved in step or the tree was small.

### For the owner to decide
Each of these exits with 0 and gives no warning.
- **The search can take minutes on a ladder-shaped tree.** I made 900 trees of 400 species in one ladder, swapped each with the next one time in five, and put 100 fossils anywhere. That took 73 s, or 115 s at `-t 100`, against 0.6 s with `--no-search`. The owner accepted the search's time, but README.md's figure is 14 to 22 s for twice as many species.
- **All of a file's TREES blocks are counted together.** A Mesquite project may keep a consensus or a favourite tree in a block of its own, which then gets a vote. With `((A,B),C)` and `((A,C),B)` in a block titled Search, and `((A,B),C)` in one titled Favourite, it draws A + B, which only half of the search's trees have.
- **Colours repeat from the seventh box on.** With eight specimens, two red badges stood side by side on one branch, and their dashed lines crossed. Only a tooltip said which was whose, and a printed figure has none.
- **Numbered species can get the wrong names in three more ways,** all rare. In each, the tree is `((1,2),(3,4))`.
  - A comment inside a name splits it, as the space does in bug 1. `taxlabels Allo[?]saurus B C D` gives Allo + saurus and B + C, with no D.
  - A second TRANSLATE discards the first. After `taxlabels A B C D`, `translate 1 C, 3 A; translate 2 B, 4 D;` gives A + B, where the two together say C + B.
  - A DATA block's own TAXLABELS are passed over for an earlier TAXA block's. With `taxlabels A B C D` in TAXA, and then `newtaxa` and `taxlabels A C B D` in DATA, a tree after both gives A + B.
