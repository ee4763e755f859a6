#!/usr/bin/env bash
# A user checks the package's claims by `stet prove deps`. That has none of our saved proofs, since
# `stet add` doesn't copy them. Run this from the package's folder, after any change to a proof.

source test/support/new_project.sh

stet prove deps --fresh
stet prove deps

# That searches for as long as a release does, and a proof that needs all of it can pass in one
# project and fail in the next. So each has to be found by the short search too.
mkdir "$project/alone"
cp -R "$project/deps/local.reconcile/." "$project/alone"
cd "$project/alone"
chmod -R u+w .
stet prove proved.stet --fresh
