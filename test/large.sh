#!/bin/sh
# Runs a consortium's worth of holdings through the built program, $PROGRAM, and then expands the
# normalized statements again. It runs in an empty folder.
set -eu
libraries=${LIBRARIES:-10}

# There are 200 journals of 50 quarterly volumes, and a weekly, W, of 600 volumes.
awk 'BEGIN {
  print "journal,title,continues,volume,year,issues"
  for (j = 1; j <= 200; j++) for (v = 1; v <= 50; v++) print "J" j ",Journal " j ",," v "," 1949 + v ",1-4"
  for (v = 1; v <= 600; v++) print "W,Weekly,," v "," 1870 + int(v / 4) "," 13 * v - 12 "-" 13 * v
}' > history.csv

# The first library also has the weekly, and lacks an issue of every volume.
awk -v libraries="$libraries" 'BEGIN {
  print "library,journal,statement"
  for (l = 1; l <= libraries; l++) for (j = 1; j <= 200; j++)
    print "L" l ",J" j ",\"v.1-50, lacking v.12 no.3; v.20 incomplete\""
  printf "L1,W,\"v.1-600, lacking v.1:no.7"
  for (v = 2; v <= 600; v++) printf ", v.%d:no.%d", v, 13 * v - 6
  print "\""
}' > statements.csv

awk -v libraries="$libraries" 'BEGIN {
  print "library,journal,binding,contents"
  for (l = 1; l <= libraries; l++) for (j = 1; j <= 200; j++) for (v = 1; v <= 50; v++)
    print "L" l ",J" j ",B" j "-" v ",v." v
  for (v = 1; v <= 600; v++) print "L1,W,W-" v ",v." v
}' > bindings.csv

runs=$((libraries * 200))
"$PROGRAM" history.csv statements.csv first --bindings bindings.csv > summary
echo "Issues: $((runs * 195 + 7200)) held, $((runs * 4)) uncertain, $((runs + 600)) missing. Lines in the report: $runs." |
  diff - summary
test "$(wc -l < first/volumes.csv)" -eq $((1 + runs * 50 + 600))

"$PROGRAM" history.csv first/statements.csv second --bindings bindings.csv > summary
cmp first/register.csv second/register.csv
cmp first/statements.csv second/statements.csv

# The same holdings and bindings by date give the same register. The weekly stays by number.
awk -F, 'NR == 1 { print $0 ",months"; next } { print $0 "," ($1 == "W" ? "" : "\"Jan, Apr, Jul, Oct\"") }' \
  history.csv > months.csv
sed 's/v.1-50, lacking v.12 no.3; v.20 incomplete/1950-1999, lacking July 1961; 1969 incomplete/' \
  statements.csv > dated.csv
awk -F, -v OFS=, '$2 ~ /^J/ { $4 = "Jan.-Dec. " 1949 + substr($4, 3) } { print }' bindings.csv > spines.csv
"$PROGRAM" months.csv dated.csv third --bindings spines.csv > summary
grep -q 'July 1961' dated.csv
cmp first/register.csv third/register.csv
cmp first/statements.csv third/statements.csv
cmp first/volumes.csv third/volumes.csv

# So do open ranges, since every volume is bound.
sed 's/v.1-50,/v.1-,/; s/v.1-600,/v.1-,/' statements.csv > open.csv
"$PROGRAM" history.csv open.csv fourth --bindings bindings.csv > summary
test "$(grep -c 'open range' fourth/report.csv)" -eq $((runs + 1))
cmp first/register.csv fourth/register.csv
cmp first/statements.csv fourth/statements.csv
cmp first/volumes.csv fourth/volumes.csv
