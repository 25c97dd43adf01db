#!/bin/sh
# Runs the built program, $PROGRAM, on README.md's example and on a real disk's links.
set -eu

example=$(dirname "$0")/../example

# Runs a command, saves its messages in the file err, and checks its exit code.
expect_exit() {
  expected_code=$1
  shift
  code=0
  "$@" 2> err || code=$?
  if [ "$code" != "$expected_code" ]; then
    echo "$*: expected exit code $expected_code, but got $code: $(cat err)"
    exit 1
  fi
}

expect_exit 0 "$PROGRAM" "$example/saved" woven --aliases "$example/aliases.txt"
diff -r "$example/expected" woven

# A link that leaves the folder of saved copies isn't followed.
cp -R "$example/saved" saved
mv saved/bob.opml outside.opml
ln -s ../outside.opml saved/bob.opml
expect_exit 1 "$PROGRAM" saved woven
grep -q "bob.opml: can't be read" err

# Without Bob's list, nothing says which site Cy's feed belongs to.
diff - woven/seeds.txt <<END
http://solder.example/rss
http://www.solder.example/
https://sky.example/Moon/
https://sky.example/moon/
END
