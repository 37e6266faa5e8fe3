#!/bin/sh
# Every claim is proved in a new clone of the latest commit, with nothing cached, and no file changes.
# `stet prove --thorough` can't show that by itself, since it searches longer and caches what it finds.
set -eu

clone=$(mktemp -d)
trap 'rm -rf "$clone"' EXIT
git clone --quiet "$(dirname "$0")/.." "$clone"
cd "$clone"

fail() {
  echo "$1" >&2
  exit 1
}

expect_to_pass() {
  report=$("$@" 2>&1) || fail "$report
\`$*\` exited with $?."
  [ "$(echo "$report" | tail -n 1)" = "prove: passed." ] || fail "$report"
  [ -z "$(git status --porcelain)" ] || fail "\`$*\` changed files: $(git status --porcelain)"
  echo "\`$*\` passed."
}

expect_to_pass stet prove --fresh
expect_to_pass stet prove --thorough --fresh
