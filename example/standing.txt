Standing on 2027-01-07

Ana Alvarez: candidate
  Controlling deadline: 2028-01-09, in 367 days (shelf-life: qualifier goes stale)
  May attempt now: defense (attempt 1 of 2)
  Milestones
    qualifier  passed on 2023-01-09
    proposal   passed on 2024-04-12
    defense    open
  Deadlines
    2028-01-09  shelf-life  qualifier goes stale; from 2023-01-09
    2029-04-23  time-limit  degree due, or dismissal; from 2021-08-23, plus 120 days of leave, plus 123 days of extension

Bo Chen: precandidate
  Controlling deadline: 2027-08-17, in 222 days (partial-pass: qualifier mechanics goes stale)
  May attempt now: qualifier (attempt 2 of 2, only design)
  Milestones
    qualifier  mechanics passed, dynamics passed, design owed; 1 attempt used; open
    proposal   needs qualifier first
    defense    needs qualifier first
  Deadlines
    2027-08-17  partial-pass  qualifier mechanics goes stale; from 2026-08-17
    2027-08-17  partial-pass  qualifier dynamics goes stale; from 2026-08-17
    2027-08-25  qualifying    qualifier due, or dismissal; from 2025-08-25
    2028-08-25  advancing     candidacy due, or probation; from 2025-08-25
    2032-08-25  time-limit    degree due, or dismissal; from 2025-08-25
  Notes
    2026-05-18  qualifier  voided on 2026-06-02, so no attempt was used

Dara Haddad: precandidate, on probation, on medical leave
  Controlling deadline: 2027-04-04, in 87 days (revisions: condition on proposal due)
  May attempt now: nothing
  Milestones
    qualifier  passed on 2024-05-13
    proposal   conditional; 1 attempt used; awaiting conditions
    defense    needs proposal first
  Deadlines
    2026-08-21  advancing   MISSED: candidacy due, or probation; from 2023-08-21
    2027-04-04  revisions   condition on proposal due; from 2026-11-16, plus 49 days of leave
    2029-05-13  shelf-life  qualifier goes stale; from 2024-05-13
    2030-10-09  time-limit  degree due, or dismissal; from 2023-08-21, plus 49 days of leave
  Notes
    2026-07-20  proposal  not counted: committee needs 1 adviser and 3 members
