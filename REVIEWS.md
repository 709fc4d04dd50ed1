# Reviews

## 2027-01-08, at 5ebc751

Two bugs, below. I found none in the counts, homes, clades or picture.

### What I tried
- 3,000 generated runs against a model of my own, with ties, many-way forks, thresholds, `--outgroup`, `--specimen`, `--keep` and `--clades`. The groups, counts, homes' counts and clades all matched, rule 7 held, shuffling changed nothing, and each SVG parsed as XML.
- 2,500 sets of 100 trees with planted specimens. The search never did worse than leaving those out.
- About 60 odd files and options by hand: marks, comments, quotes, numbered species, joined and cut-off files, and the report piped back in. Also `--out` through links, onto the inputs and onto a full disk, and one picture in Chromium.
- Large inputs. 500 trees of 500 species, with 100 that jump, took 4 to 6 s. 1,000 trees of 1,000 species, with 200 that jump anywhere, took 43 s, which is twice README.md's figure.

### Bug 1: one name with a space in TAXLABELS gives the later species the wrong names

    #NEXUS
    begin taxa; dimensions ntax=4; taxlabels New specimen Allosaurus Troodon Velociraptor; end;
    begin trees; tree a = [&R] ((1,2),(3,4)); end;

**Right answer:** a refusal, with exit code 1. The block says that it has four species and lists five, so the numbers can't be trusted. With `New_specimen`, the groups are New specimen + Allosaurus and Troodon + Velociraptor.

**What it did:** it exited with 0 and no warning, and drew Allosaurus + Troodon and New + specimen, each with full support. Velociraptor is nowhere (rule 5), and no tree has those groups (rules 2 and 4). `"New specimen"` in double quotes does the same. The file is at fault, but it's an easy slip when renaming a fossil by hand, and every name after it lands on the wrong tip.

### Bug 2: `--keep` also puts other unstable specimens in the tree, and their homes are lost

    (O,(((((A,Fossil),(B,T_rex)),C),D),E));
    (O,((((A,B),C),(D,Fossil)),(E,T_rex)));
    (O,(((((A,T_rex),B),C),D),(E,Fossil)));
    (O,((((A,(B,Fossil)),C),D),(E,T_rex)));

With no options, Fossil and T rex are both shown apart. Now run it with `--keep T_rex`.

**Right answer:** Fossil is still shown apart, with its four homes, as `-s Fossil --no-search` prints it. The ticket for `--keep` says "The other specimens that the search finds are shown apart as usual", gives that command as what the option replaces, and accepts lower counts and more many-way forks.

**What it did:** it put Fossil in a seven-way fork, with no homes and no word that it's unstable. That's the ticket's own use, keeping the species that the fossil is compared with. It happened in 113 of my 459 generated runs in which the search found both a kept species and another.

This one is deliberate: README.md describes it, and NOTES.md asks the owner whether `--keep` should override rule 7. I count it as a bug because the ticket is the owner's later and more exact word. If the owner prefers rule 7, there's nothing to mend.

### For the owner to decide
Each of these exits with 0 and gives no warning. README.md or NOTES.md names the first five gaps.
- **Weights are ignored.** With `[&W 0.9]((A,B),C)` and two trees `[&W 0.05]((A,C),B)`, it draws A + C, which has a tenth of the weight. MrBayes's .trprobs files are weighted like this. Should unequal weights be refused, or warned of?
- **Joined files that number their species by a DATA matrix are matched by number.** If one matrix lists A, B, C and the other C, B, A, then `((1,2),3)` in each counts as one group in 2 of 2 trees, though the trees disagree.
- **An unrooted tree with a two-way first fork can pass as rooted,** although its file says otherwise. I saw it with `[&U ]`, with `[&U,W=1]`, with `[&U]` after the tree, and with `properties rooted=no;` after a TITLE that lacks its semicolon.
- **A species written as an ancestor is dropped,** as a group's label, if every tree has it so. `((A,B)C,(D,E));` gives four species, with no C.
- **`cat trees | fossil-tree -o trees` replaces the trees** with the report.
- **A number that the TAXA block lacks becomes a species.** With `taxlabels A B C D`, a tree numbered from 0, `((0,1),(2,3))`, gives 0 + A and B + C, with no D.
- **Only the last `--outgroup` counts.** Someone with two outgroup species may well give both.
