# PhD in structural engineering

leaves medical parental personal

faculty okafor     2008-08-15..
faculty okafor     2014-07-01..            tenured
faculty lindqvist  2001-08-15..2026-06-30  tenured
faculty tanaka     2021-08-15..
faculty brandt     2012-08-15..            tenured
faculty mehta      2015-01-05..            tenured outside

milestone qualifier
  parts mechanics dynamics design
  attempts 2

milestone proposal
  after qualifier
  attempts 2
  needs adviser
  needs 3 members

milestone defense
  after proposal
  attempts 2
  needs adviser
  needs 4 members
  needs 2 tenured members
  needs 1 outside member during 2024-09-01..

candidacy proposal

clock qualifying 24 months from admission to qualifier else dismissal
  pauses for medical parental personal

clock advancing 3 years from admission to candidacy else probation
  pauses for medical parental personal
  extends by 180 days

clock time-limit 7 years from admission to degree else dismissal
  pauses for medical parental
  extends by 365 days

clock partial-pass 12 months for parts of qualifier
  pauses for medical parental

clock revisions 90 days for conditions of proposal
  pauses for medical parental
  extends freely

clock shelf-life 5 years for result of qualifier
