#!/bin/sh
# Runs the built command on today's date, and on far more students than a department has.
set -eu

cat > handbook <<'END'
leaves medical
milestone qualifier
  attempts 2
candidacy qualifier
clock limit 2 years from admission to degree else dismissal
  pauses for medical
  extends freely
END

# With no date, it reports on today in the local time zone. The day may change while it runs.
: > nobody
for zone in EAST-14 WEST+12; do
  before=$(TZ=$zone date +%F)
  printed=$(TZ=$zone "$PROGRAM" handbook nobody)
  after=$(TZ=$zone date +%F)
  [ "$printed" = "Standing on $before" ] || [ "$printed" = "Standing on $after" ]
done

# Each student has 59 days that are stopped, in spans that overlap.
awk 'BEGIN {
  for (n = 1; n <= 50000; n++) {
    print "student Number " n " admitted 2025-09-01"
    print "  2026-01-01..2026-01-31 leave medical"
    print "  2026-01-15..2026-02-28 extension limit"
    print "  2026-05-01 exam qualifier fail"
  }
}' > many
"$PROGRAM" handbook many --on 2027-01-07 > out
[ "$(grep -c 'Controlling deadline: 2027-10-30' out)" = 50000 ]
[ "$(grep -c 'May attempt now: qualifier (attempt 2 of 2)' out)" = 50000 ]

# Each of 500 extensions is granted on the deadline that the one before it gave, and one is late.
awk 'BEGIN {
  print "student Slow admitted 2024-12-31"
  for (year = 2027; year < 2527; year++) {
    print "  " year "-01-01.." year "-12-31 extension limit granted " (year - 1) "-12-31"
  }
  print "  2527-01-01.. extension limit granted 2527-01-01"
}' > chain
"$PROGRAM" handbook chain --on 2600-01-01 > out
grep -q 'Slow: dismissed on 2527-01-01' out
[ "$(grep -c 'was granted too late' out)" = 1 ]

# Each of 50,000 students is dismissed, and then given an attempt and more time.
awk 'BEGIN {
  for (n = 1; n <= 50000; n++) {
    print "student Number " n " admitted 2024-09-01"
    print "  2025-05-01 exam qualifier fail"
    print "  2025-09-01 exam qualifier fail"
    print "  2026-12-01 allow qualifier"
    print "  2026-12-01 defer limit to 2027-06-30"
  }
}' > lifted
"$PROGRAM" handbook lifted --on 2027-01-07 > out
[ "$(grep -c 'Controlling deadline: 2027-06-30' out)" = 50000 ]
[ "$(grep -c 'May attempt now: qualifier (attempt 3 of 3)' out)" = 50000 ]

# One student is dismissed and reinstated in each of 500 years, and is then waived through.
awk 'BEGIN {
  print "student Stubborn admitted 2024-12-31"
  for (year = 2027; year < 2527; year++) {
    print "  " year "-02-01 defer limit to " year "-12-31"
    print "  " year "-02-01 allow qualifier"
    print "  " year "-03-01 exam qualifier fail"
  }
  print "  2526-12-31 waive qualifier"
}' > stubborn
"$PROGRAM" handbook stubborn --on 2600-01-01 > out
grep -q 'Stubborn: completed on 2526-12-31' out
[ "$(grep -c 'was lifted' out)" = 500 ]

# With weekends closed, the 50,000 deadlines of Saturday 2027-10-30 move to Monday.
{ cat handbook; echo 'closed weekends'; } > weekends
"$PROGRAM" weekends many --on 2027-01-07 > out
[ "$(grep -c '2027-11-01  limit.*, moved from 2027-10-30 (closed)$' out)" = 50000 ]

# One deadline moves through 5,000 closed years, each on its own line.
{ cat weekends; awk 'BEGIN {
  for (year = 7026; year >= 2027; year--) print "closed " year "-01-01.." year "-12-31"
}'; } > shut
echo 'student Patient admitted 2025-09-01' > patient
"$PROGRAM" shut patient --on 2027-01-07 > out
grep -q '7027-01-01  limit.*, moved from 2027-09-01 (closed)$' out

# Each of 50,000 students has a deferral at the exam, and a leave that's granted too late for it.
# The handbook closes weekends a year at a time, and needs the last of its 5,000 appointments.
{ cat handbook; awk 'BEGIN {
  print "clock revisions 90 days for conditions of qualifier\n  pauses for medical"
  print "milestone defense\n  needs 1 q5000 member"
  for (year = 1927; year < 2027; year++) {
    print "closed weekends during " year "-01-01.." year "-12-31"
  }
  for (n = 1; n <= 5000; n++) print "faculty f" n " 2000-01-01.. q" n
}'; } > revising
awk 'BEGIN {
  for (n = 1; n <= 50000; n++) {
    print "student Number " n " admitted 2025-09-01"
    print "# The committee gave six months."
    print "  2026-06-05 exam qualifier conditional"
    print "  2026-06-05 defer revisions to 2026-12-05"
    print "  2026-10-01..2026-10-31 leave medical granted 2026-12-08"
  }
}' > revisers
"$PROGRAM" revising revisers --on 2027-01-07 > out
[ "$(grep -c "was granted too late for revisions's deadline of 2026-12-07$" out)" = 50000 ]
