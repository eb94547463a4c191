#!/bin/sh
# README.md's first steps work as they're shown, and its first program prints what it says.
. test/support/importer.sh

# Start again outside the program that was made for us, with README's own commands.
cd "$scratch"
readme_block 'Getting started' sh | sed 's/DIR/"$package"/' > steps.sh
. ./steps.sh

readme_example 'Getting started' > src/main.stet
stet run src/main.stet > "$scratch/printed"
readme_block 'Getting started' text | diff - "$scratch/printed"
