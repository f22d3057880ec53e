student Ana Alvarez admitted 2021-08-23
  2021-09-01 adviser okafor
  2022-05-16 exam qualifier mechanics=pass dynamics=fail design=pass
  2023-01-09 exam qualifier dynamics=pass
  2023-09-01 committee tanaka lindqvist
  2024-04-12 exam proposal pass
  2024-10-01..2025-03-31 extension time-limit  # waiting for the shake table
  2025-02-01..2025-05-31 leave parental
  2026-08-20 committee tanaka brandt mehta

student Bo Chen admitted 2025-08-25
  2026-05-18 exam qualifier mechanics=fail dynamics=fail design=fail
  2026-06-02 void qualifier 2026-05-18         # fire alarm
  2026-08-17 exam qualifier mechanics=pass dynamics=pass design=fail

student Dara Haddad admitted 2023-08-21
  2023-09-01 adviser lindqvist
  2024-05-13 exam qualifier mechanics=pass dynamics=pass design=pass
  2025-10-01 committee okafor tanaka
  2026-07-20 exam proposal pass                # Lindqvist had just retired
  2026-09-01 adviser brandt
  2026-11-16 exam proposal conditional
  2026-12-14..2027-01-31 leave medical
