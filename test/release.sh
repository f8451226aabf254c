#!/bin/sh
# Releases a program that has added the package. That proves the package's guards again, in the
# user's project, and can fail even though `stet prove` passes here.
set -eu

. test/user_project.sh
sed 's|^import lending|import local/lending|' "$package/demo/main.stet" > src/main.stet
quietly stet release
