#!/bin/sh
# The proofs about a host's outputs read its ledger, so they would miss a call that went round it.
if grep -n '\bemit(' ./*.stet | grep -v '^\./ledger\.stet:'; then
  echo "Only ledger.stet may call emit."
  exit 1
fi

# If the closure were renamed, the search above would pass and show nothing.
grep -q '\bemit(' ledger.stet
