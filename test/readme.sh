#!/bin/sh
# Runs each example in README.md, in a new project that has added the package as a user would.
set -eu
. test/support/importer.sh

enter_project examples

awk '
  /^```stet/ { count += 1; file = "example" count ".stet"; next }
  /^```/ { file = "" }
  file { print > file }
' "$package/README.md"

for example in example*.stet; do stet run "$example"; done > printed

# These are the answers that the examples' comments give.
diff -u - printed <<'END'
Bob
9-11 Ann
11-13 Bob
13-14 Ann
14-16 closed
8-9 free
16-18 free
4-6 is full
0 taken
10-20: rw -> r
rw
10 has changed
540-660 Ann
660-780 Bob
13 would come before 11
11-13 would be lost
1-2 Ann
25 is too late
kernel
END
