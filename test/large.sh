#!/bin/sh
# Runs the built program on 1,000 ladders of 300 species, in which five more specimens jump.
set -eu

awk 'BEGIN {
  for (tree = 0; tree < 1000; tree++) {
    for (s = 0; s < 300; s++) tip[s] = "S" s
    for (x = 0; x < 5; x++) {
      home = (int(tree / 4 ^ x) % 4) * 90 + x * 3
      tip[home] = "(" tip[home] ",X" x ")"
    }

    text = tip[0]
    for (s = 1; s < 300; s++) text = (tree + s) % 2 ? "(" text "," tip[s] ")" : "(" tip[s] "," text ")"
    print text ";"
  }
}' > trees

"$PROGRAM" trees > report
test "$(sed -n 's/^Possible homes of //p' report | tr -d '\n')" = 'X0:X1:X2:X3:X4:'
test "$(grep -c '\[1000\]$' report)" = 298
grep -qx '   250 of 1000  beside S270' report

"$PROGRAM" trees -o tree.svg
test "$(sed -n '/<g id="dashes"/,/<\/g>/p' tree.svg | grep -c '<path')" = 20

# X0 is inside 90 of the forks in just half of the trees, so keeping it loses those.
"$PROGRAM" trees --keep X0 --keep S7 > kept
test "$(sed -n 's/^Possible homes of //p' kept | tr -d '\n')" = 'X1:X2:X3:X4:'
grep -q '─ X0$' kept
grep -q '^The counts leave out 4 specimens. That gives 208 groups' kept

# Each fork gets a name of each kind, and the tip S0 and the root get one.
awk 'BEGIN {
  for (s = 1; s < 300; s++) print "Node" s " = S0, S" s "\nStem" s " = S0 ~ S" s
}' > clades

"$PROGRAM" trees --clades clades > named
sed -e 's/ = .*//' -e '/^Clades of/,/^$/d' named | sed '$d' | cmp - report
test "$(grep -c '\[1000\] = Node[0-9]* (1000) = Stem[0-9]* (1000)$' named)" = 298
sed -n '/^Clades of X0:/,/^$/p' named > listed
grep -qx '   750 of 1000  Stem270' listed
grep -qx '  1000 of 1000  Node270' listed

"$PROGRAM" trees --clades clades -o named.svg
test "$(sed -n '/<g id="clades"/,/<\/g>/p' named.svg | grep -c '<text')" = 300

# In 600 trees of 200 species, each of ten ladders has two fossils that trade its top and bottom.
awk 'BEGIN {
  for (tree = 0; tree < 600; tree++) {
    whole = ""
    for (l = 0; l < 10; l++) {
      traded = int(tree / (l + 1)) % 2
      text = (traded ? "X" : "Y") l
      for (s = 0; s < 18; s++) text = "(" text ",S" l "." s ")"
      text = "(" text "," (traded ? "Y" : "X") l ")"
      whole = l ? "(" whole "," text ")" : text
    }

    print whole ";"
  }
}' > trading

"$PROGRAM" trading > traded
test "$(grep -c '^Possible homes of [XY][0-9]:$' traded)" = 20
test "$(grep -c '\[600\]$' traded)" = 178
