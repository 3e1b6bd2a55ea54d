#!/bin/sh
# Releases the programs in test/released as a user would, in a project that has added the package.
# A release checks the package's code again for the user's types, which a test or a build doesn't.
# They aren't .stet files, or `stet prove` would take minutes to prove the tree for their types.
set -eu
package=$PWD
folder=$(mktemp -d)
trap 'rm -rf "$folder"' EXIT
cd "$folder"
stet new user tool empty
cd user
stet add "$package" local/ranked

release() {
  cp "$package/test/released/$1.stet.in" src/main.stet
  stet release -o "../$1/program"
}

# Sorts each run of releases in a log, since a map promises no order for them.
in_order() {
  awk '{ run += !/^released/; print run, /^released/ + 0, $0 }' | LC_ALL=C sort -k1,1n -k2
}

release every_call
test "$(../every_call/program)" = "0 seats are out"

release holds
../holds/program 2> ../log
in_order < ../log > ../actual
in_order > ../expected <<END
put returned Bo
released Bo
pop_first returned 10 and Ann
released Ann
clearing
released Cy
released Di
dropping the map
add returned true
released Ann
add returned false
dropping the set, whose keys have [2] seats
released Ann
the total is 5
10 moved from rank 0 to rank 1
20 didn't move
the total is 5
released Ann
released Bo
cleared
the size is 2
10 moved from rank 0 to rank 1
20 didn't move
the size is 2
released Ann
released Bo
cleared
removing the even keys
$(seq 0 2 99999 | sed 's/^/released /')
dropping the large map
$(seq 1 2 99999 | sed 's/^/released /')
END
diff ../expected ../actual
