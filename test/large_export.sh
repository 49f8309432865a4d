#!/bin/sh
# Runs the built program on a million readings, as a plain log and as an export in UTF-16 with notes,
# a row of units, decimal commas and headings of its own. The two have to get the same report.
set -eu

awk 'BEGIN {
  srand(1)
  printf "\n\n\n"
  for (i = 0; i < 1000000; i++) printf "%.3f,%.7f\n", i * 0.02 + rand() * 20, 0.3 + i * 2.5e-7
}' > plain.csv

{
  printf '\377\376'
  {
    printf 'Sample;B-12\r\nDay;Kraft;Weg\r\n;N;mm\r\n'
    tail -n +4 plain.csv | tr ',.' ';,' | sed 's/^/06.01.2027;/'
  } | iconv -f UTF-8 -t UTF-16LE
} > export.csv

"$PROGRAM" plain.csv --area 20 --length 50 > expected
echo 'Header             line 2: "Kraft" as N, "Weg" as mm' >> expected
"$PROGRAM" export.csv --area 20 --length 50 --decimal-comma --load-column kraft \
  --extension-column weg > report
diff expected report
