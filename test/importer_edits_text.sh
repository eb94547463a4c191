#!/bin/sh
node=Text one='"1"' two='"2"'
. test/support/claimed_edits.sh
