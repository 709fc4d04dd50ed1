#!/bin/sh
# Tests the output and exit codes of the built program, $PROGRAM. It runs in an empty folder.
set -eu

# Runs a command, saves what it prints in the files out and err, and checks its exit code.
expect_exit() {
  expected_code=$1
  shift
  code=0
  "$@" > out 2> err || code=$?
  if [ "$code" != "$expected_code" ]; then
    echo "$*: expected exit code $expected_code, but got $code: $(cat err)"
    exit 1
  fi
}

expect_text() {
  grep -qF -- "$2" "$1" || { echo "expected '$2' in $1, but got: $(cat "$1")"; exit 1; }
}

echo '((A,B),C); (C,(B,A)); ((A,C),B);' > in
expect_exit 0 "$PROGRAM" in
expect_text out '└─ [2]'

expect_exit 2 "$PROGRAM" missing
expect_text err 'no such file or folder'

expect_exit 0 "$PROGRAM" --help
expect_text out usage
expect_text out '--keep NAME'

# However the trees are given and whatever --out calls them, they're kept. Other files are replaced.
as_operand() { "$PROGRAM" "$1" -o "$2"; }
redirected() { "$PROGRAM" -o "$2" < "$1"; }
as_device() { "$PROGRAM" /dev/stdin -o "$2" < "$1"; }

"$PROGRAM" in > report
cp in trees
ln -s trees soft_link
ln trees hard_link
names='trees ./trees soft_link hard_link'
for way in as_operand redirected as_device; do
  for input in $names; do
    for output in $names; do
      expect_exit 2 $way $input $output
      expect_text err 'would overwrite the trees'
      cmp in trees
    done

    cp in copy
    rm -f new
    for output in copy new; do
      expect_exit 0 $way $input $output
      cmp report $output
    done

    expect_exit 0 $way $input /dev/stdout
    cmp report out
  done
done

"$PROGRAM" < in | cmp - report
cat in | "$PROGRAM" -o piped
cmp report piped

# A warning that can't be written changes neither the result nor the exit code.
echo '(A,B,(C,D));' > doubtful
expect_exit 0 "$PROGRAM" doubtful
expect_text err '1 tree has a doubtful root'
"$PROGRAM" doubtful > unwarned 2< doubtful
cmp out unwarned

# The clades are kept too, whatever --out calls them. They may come from a pipe, but not a folder.
echo 'Abidae = A, B' > clades
ln -s clades soft_clades
ln clades hard_clades
for input in clades soft_clades hard_clades; do
  for output in clades soft_clades hard_clades; do
    expect_exit 2 "$PROGRAM" in --clades $input -o $output
    expect_text err 'would overwrite the clades'
  done
done

cat clades | expect_exit 0 "$PROGRAM" in --clades /dev/stdin
expect_text out '└─ [2] = Abidae (2)'
expect_exit 2 "$PROGRAM" in --clades .
