#!/bin/sh
node=Int one=1 two=2
. test/support/claimed_edits.sh
