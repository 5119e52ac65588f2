#!/bin/sh
# README.md says that the claims hold for any node and any relation. Stet proves a generic function
# that way only while the package never calls it with types of its own, and says nothing when that
# changes. So this checks that each public call is still proved "at a sample type".

verdicts=$(stet prove labels.stet solve Labels.relation Labels.value Labels.anchor \
  Labels.set_anchor Labels.pieces Labels.set_known Labels.rests_on_known sift Sifted.explain 2>&1) ||
  { echo "$verdicts"; exit 1; }

for name in solve Labels.relation Labels.value Labels.anchor Labels.set_anchor Labels.pieces \
  Labels.set_known Labels.rests_on_known sift Sifted.explain; do
  if ! echo "$verdicts" | grep -qF "$name at a sample type"; then
    echo "$name is no longer proved for any relation:"
    echo "$verdicts"
    exit 1
  fi
done
