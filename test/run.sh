#!/bin/sh
# Runs the built program, $PROGRAM, on README.md's example and on a real disk's links.
set -eu

example=$(dirname "$0")/../example

# Runs a command, saves its messages in the file err, and checks its exit code.
expect_exit() {
  expected_code=$1
  shift
  code=0
  "$@" 2> err || code=$?
  if [ "$code" != "$expected_code" ]; then
    echo "$*: expected exit code $expected_code, but got $code: $(cat err)"
    exit 1
  fi
}

expect_exit 0 "$PROGRAM" "$example/saved" woven --aliases "$example/aliases.txt"
diff -r "$example/expected" woven

# A link that leaves the folder of saved copies isn't followed.
cp -R "$example/saved" saved
mv saved/bob.opml outside.opml
ln -s ../outside.opml saved/bob.opml
rm -r woven
expect_exit 1 "$PROGRAM" saved woven
grep -q "bob.opml: can't be read" err

# Without Bob's list, nothing says which site Cy's feed belongs to.
diff - woven/seeds.txt <<END
http://solder.example/rss
http://www.solder.example/
https://sky.example/Moon/
https://sky.example/moon/
END

# A copy that's really kept in the output folder isn't overwritten, though it can't be read.
mkdir kept
cp outside.opml kept/directory.opml
ln -sf ../kept/directory.opml saved/bob.opml
expect_exit 2 "$PROGRAM" saved kept
grep -q "bob.opml: this may lead to one of OUT's files" err

rm saved/bob.opml
ln -s ../kept saved/linked
echo "https://di.example/ | linked/directory.opml | Di" >> saved/index.txt
expect_exit 2 "$PROGRAM" saved kept
cmp outside.opml kept/directory.opml

# Nor is one that an output's name leads to, by a link of either kind.
for kind in -s -P; do
  rm -r kept
  mkdir kept
  ln "$kind" "$PWD/saved/ann.opml" kept/seeds.txt
  expect_exit 2 "$PROGRAM" saved kept
  cmp "$example/saved/ann.opml" saved/ann.opml
done

# Nor is a copy that leads to an output by way of another link.
rm -r kept
mkdir kept
cp outside.opml kept/directory.opml
ln -s kept/directory.opml latest.opml
ln -s ../latest.opml saved/bob.opml
cp "$example/saved/index.txt" saved/index.txt
expect_exit 2 "$PROGRAM" saved kept
cmp outside.opml kept/directory.opml
