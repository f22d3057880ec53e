#!/bin/sh
# The library's tests have their own copy of the example's handbook, which has to stay the same.
set -eu

project=$(dirname "$0")/..
cmp "$project/example/handbook.txt" "$project/milestones/tests/example_handbook.txt"
