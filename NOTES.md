# Notes

## Open questions
- **Who may look a tag up?** SPEC.md says "someone". Here it's anyone who is signed in, at any
  school, so that stray equipment can be traced. The public can't, since tags count upward and
  would give away the whole inventory and where it's kept.
- **How long is a tag?** SPEC.md doesn't say. Here it's eight digits: a serial number from 1000000
  to 9999999, and its check digit. No tag starts with a zero, which label software might drop. This
  can't change once labels are printed.
- **What does the label printer read?** Here it's a CSV file with a row for each label.
- **How does an asset get its tag?** SPEC.md doesn't say. Here a technician records the asset under
  a tag that was issued to their school.

## Rules that must always hold
1. Every tag that's issued passes the Damm check.
2. If I get one digit of a tag wrong, or swap two neighboring digits that differ, the check fails,
   so I'm never shown the wrong asset.
3. Each tag that's suggested to me has been issued, and is exactly one such slip from what I typed.
   The tag that I meant is always among them.
4. No number is ever issued twice.
5. Only people whom the office manager invited get in, and only until the manager disables them.
6. Another school's technician can't order or print my school's labels, or change its assets.
