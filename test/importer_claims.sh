#!/bin/sh
# README.md's examples are released with a true claim that has nothing to do with the outline, and
# refused with a false one.
. test/support/importer.sh

line='a line beneath 2 rows, 24 pixels in'
move='Boots goes to Home[1]'

readme_example 'Getting started' > src/main.stet
echo 'claim every n in 0..9 { n * n >= n }' >> src/main.stet
expect_release_prints "$line" "$move"

readme_example 'Moving a selection' > src/main.stet
echo 'claim every n in 0..9 { n * n >= n }' >> src/main.stet
expect_release_prints 'Boots, Map'

# The package adds nothing to what the program's report claims or assumes.
grep '^Proved  *1 claim,' out/main.report
if grep 'claims on or under' out/main.report; then exit 1; fi

readme_example 'Getting started' | sed '1i must terminate' > src/main.stet
expect_release_prints "$line" "$move"

readme_example 'Getting started' | sed 's/indent_width: 24/indent_width: larger(8, 24)/' > src/main.stet
grep -q 'larger(8, 24)' src/main.stet
cat >> src/main.stet <<'END'

fn larger(a: Int, b: Int) -> Int {
  claim result >= a

  max(a, b)
}
END
expect_release_prints "$line" "$move"

readme_example 'Getting started' > src/main.stet
echo 'claim every n in 0..9 { n * n > n }' >> src/main.stet
if stet release > "$scratch/refusal" 2>&1; then
  echo "A program with a false claim was released."
  exit 1
fi

grep -F "the claim at src/main.stet:$(grep -c '' src/main.stet) is false" "$scratch/refusal"
