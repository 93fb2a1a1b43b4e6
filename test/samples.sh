#!/bin/sh
# Checks the sample rulebooks with the built program. The plumbing one has one change that's meant
# to fail.
set -e
cd "$(dirname "$0")/../samples"

test "$("$PROGRAM" electrical/base.txt electrical --check)" = "4 changes made, 0 not made."

status=0
report=$("$PROGRAM" plumbing/base.txt plumbing/amendments --check) || status=$?
test "$status" = 1
test "$report" = "plumbing/amendments/2023-22.txt:18: Ord. 2023-22 can't amend 708.1: the words “75 feet” aren't there.
9 changes made, 1 not made."

# The second edition is in the folder, and its own lines aren't counted.
status=0
both=$("$PROGRAM" plumbing/base.txt plumbing --check) || status=$?
test "$status" = 1
test "$both" = "$report"

# It readopts four changes, and has one of its own. The edition gave 1002.2 to another section.
status=0
readopted=$("$PROGRAM" plumbing/base.txt plumbing plumbing-readoption.txt --check) || status=$?
test "$status" = 1
test "$readopted" = "${report%9 changes*}plumbing-readoption.txt:6: Ord. 2025-02 can't repeal 1002.2: its section 1002.2 was repealed by Ord. 2021-03, and 1002.2 went to another section.
13 changes made, 2 not made."
