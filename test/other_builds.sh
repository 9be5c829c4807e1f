#!/bin/sh
# Runs the tests of depth as JavaScript and as Wasm, which have far less stack than a native program.
# A development build and a release use different amounts of it, so this tries both.

status=0
for build in "--js" "--wasm" "--js --release" "--wasm --release"; do
  stet run test/deep_text.stet $build -- 100 || { echo "deep text failed with $build"; status=1; }
  stet run test/deep_trees.stet $build -- 500 || { echo "deep trees failed with $build"; status=1; }
done

exit $status
