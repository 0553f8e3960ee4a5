#!/bin/sh
# Runs the built program on a history far larger than an institute's: 50,000 specimens that are
# each sampled once, all joined into one individual and then capped, in 450,000 entries. Then
# it extends 200 of their permits, after they have expired.
set -e

awk -v count=50000 'BEGIN {
  day = "{\"on\":\"2026-01-01\",\"type\":"
  for (i = 0; i < 500; i++) print day "\"researcher\",\"id\":\"r" i "\"}"
  for (i = 0; i < count; i++) {
    who = "\"researcher\":\"r" i % 500 "\",\"specimen\":\"f" i "\""
    print day "\"specimen\",\"id\":\"f" i "\",\"limit_mg\":1000000,\"custodians\":[\"museum\"]}"
    print day "\"consent\",\"custodian\":\"museum\"," who ",\"until\":\"2030-01-01\"}"
    print day "\"permit\",\"id\":\"p" i "\"," who ",\"material\":\"bone\",\"mg\":10,\"expires\":\"2026-06-01\",\"report_due\":\"2026-12-01\"}"
    print day "\"cut\",\"permit\":\"p" i "\",\"sample\":\"s" i "\",\"mg\":8}"
    print day "\"consumed\",\"sample\":\"s" i "\",\"mg\":5}"
    print day "\"returned\",\"sample\":\"s" i "\",\"mg\":1}"
    print day "\"results\",\"sample\":\"s" i "\"}"
  }
  for (i = 1; i < count; i++) print day "\"join\",\"specimen\":\"f" i "\",\"other\":\"f" i - 1 "\"}"
  for (i = 0; i < count; i++) print day "\"cap\",\"specimen\":\"f" i "\",\"material\":\"Bone\",\"limit_mg\":" (i ? 25 : 700000) "}"
}' > history.jsonl

"$PROGRAM" status history.jsonl --on 2026-06-01 > status.txt

# The fragments have line 2 to themselves, and their figures follow.
totals=$(awk 'NR == 3 { $1 = $1; print }' status.txt)
test "$totals" = "1000000.000 250000.000 100000.000 50000.000 100000.000 500000.000"

# Each fragment has the cap that its join made, and one on its bone, which is low for all but f0.
awk '{ $1 = $1; print }' status.txt > rows.txt
test "$(grep -c '^f[0-9]* 1000000.000 8.000 2.000 500000.000$' rows.txt)" = 50000
test "$(grep -c '^f[0-9]* (Bone) 25.000 8.000 2.000 15.000$' rows.txt)" = 49999

"$PROGRAM" request history.jsonl --on 2026-06-02 \
  --researcher r0 --specimen f0 --material bone --mg 600000 > request.txt
test "$(head -n 1 request.txt)" = "The request can proceed."

# Every fragment has a leftover, and r0 has consent for only 100 of them.
test "$(grep -c '^Consent missing for leftovers from f[0-9]*: museum$' request.txt)" = 49900

# Each of these reserves its uncut 2 mg again, which has to fit the limit and both its caps.
awk 'BEGIN {
  for (i = 0; i < 200; i++) print "{\"on\":\"2026-06-02\",\"type\":\"extension\",\"permit\":\"p" i "\",\"expires\":\"2026-07-01\"}"
}' >> history.jsonl

"$PROGRAM" status history.jsonl --on 2026-07-01 > status.txt
totals=$(awk 'NR == 3 { $1 = $1; print }' status.txt)
test "$totals" = "1000000.000 250000.000 100000.000 50000.000 400.000 599600.000"

# One researcher cuts 100,000 samples under p0 and reports on none. They stop none of the 100,000
# cuts under p1, but they do stop the next cut under p0, though both permits were extended.
awk -v count=100000 'BEGIN {
  day = "{\"on\":\"2026-01-01\",\"type\":"
  later = "{\"on\":\"2027-01-01\",\"type\":"
  who = "\"researcher\":\"r\",\"specimen\":\"f\""
  print day "\"researcher\",\"id\":\"r\"}"
  print day "\"specimen\",\"id\":\"f\",\"limit_mg\":1000000,\"custodians\":[\"museum\"]}"
  print day "\"consent\",\"custodian\":\"museum\"," who ",\"until\":\"2030-01-01\"}"
  for (i = 0; i < 2; i++) print day "\"permit\",\"id\":\"p" i "\"," who ",\"material\":\"bone\",\"mg\":200000,\"expires\":\"2026-06-01\",\"report_due\":\"2026-12-01\"}"
  for (i = 0; i < count; i++) print day "\"cut\",\"permit\":\"p0\",\"sample\":\"s" i "\",\"mg\":1}"
  for (i = 0; i < 2; i++) print day "\"extension\",\"permit\":\"p" i "\",\"expires\":\"2027-06-01\",\"report_due\":\"2027-12-01\"}"
  for (i = 0; i < count; i++) print later "\"cut\",\"permit\":\"p1\",\"sample\":\"t" i "\",\"mg\":1}"
  print later "\"cut\",\"permit\":\"p0\",\"sample\":\"last\",\"mg\":1}"
}' > history.jsonl

code=0
"$PROGRAM" status history.jsonl --on 2027-01-01 2> error.txt || code=$?
test "$code" = 2
grep -q "^allowances: line 200008: the researcher's results are overdue for s0, s1, s2, " error.txt
