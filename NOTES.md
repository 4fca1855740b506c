# Notes

## Open questions
- Should the upgrade also end the codes of anyone who was once disabled and hasn't yet accepted? The
  older version's data doesn't tell a second invitation's code from one that it mailed for a withdrawn
  invitation. So such a code works until its seven days are up, but no more are mailed until that
  person is invited again.

## Rules that must always hold
1. Every tag that's issued passes the Damm check.
2. If I get one digit of a tag wrong, or swap two neighboring digits that differ, the check fails,
   so I'm never shown the wrong asset.
3. Each tag that's suggested to me has been issued, and is exactly one such slip from what I typed.
   The tag that I meant is always among them.
4. No number is ever issued twice. After a restore, that covers every tag up to the highest that the
   backup, the log or any school shows.
5. Only people whom the office manager invited get in, and only until the manager disables them.
6. Another school's technician can't order my school's labels, send away, print or change what it
   holds, or accept equipment for it.
7. Once the office is handed over, the former manager can do nothing that the public can't.
8. A start never leaves the district with no manager when it had one, even if it's refused, is cut
   short, or runs at the same time as another copy's.
9. Every tag is held by exactly one school. It changes school only when a transfer from its holder is
   accepted, together with all of that transfer's tags, even if requests race or the service crashes.
10. Removing an asset changes nothing that's recorded under any other tag.
11. Once I've removed an asset, no lookup or list shows it, unless someone records it again.
12. A withdrawn invitation never lets anyone in. Nor, after a restore, does any from before the backup.
13. From when a transfer is sent until it's accepted or canceled, its assets keep their descriptions
    and serial numbers.
14. A start that's refused changes nobody's access.

## Other rules
- A former manager gets 401 for an old session, 403 at login, and 202 and no mail from `/forgot`.
  They aren't listed among the technicians. Inviting their address gets 409, and enabling them 403.
- A start is refused if `MANAGER_EMAIL` has a space around it, or is a new address that no mail could
  be sent to. A new manager's password can't be all spaces, or have a control character.
- A start that can't listen at its host and port counts as refused. One that's cut short has either
  handed over completely or changed nothing.
- The first start after a restore ends the backup's sessions, codes and invitations as it opens the
  database, even if it's then refused. No start would have let them be used.
- An empty `MANAGER_EMAIL` counts as unset. Until a start names someone, any managers whom earlier
  versions left behind keep their access.
- A tag is eight digits: a serial number from 1000000 to 9999999, and its check digit. None starts
  with a zero, which label software might drop. This can't change once labels are printed.
- Writing tags by direct SQL isn't supported, and no migration checks older rows. A stray one shows
  on its batch's sheet. If it's above the counter, each order that reaches it gets 409 until the
  counter is raised.
- A tag is at first held by the school that ordered it. A batch, with its count and its first and
  last tags, stays with that school for good.
- A technician belongs to one school, and one who is moved loses the old school's batches, assets and
  transfers. Another school's get 404.
- A transfer is refused for the first of these that applies, and nothing changes: 400 for too few or
  too many tags, a repeated tag or the same school twice; 404 for a school that doesn't exist, or a
  sender that isn't the caller's; 404 for a tag that the sender doesn't hold; 409 for a tag that has
  no asset or is in a pending transfer. The last two name the first such tag, in the order given.
- A transfer's tags are taken as they're written. Any other string, even a tag with a space around
  it, is a tag that the sender doesn't hold. A body over 64 KiB gets 413, as on any route, and that
  comes before the 400 for too many tags.
- While a transfer is pending, the sender still holds its tags. Removing one's asset, or recording a
  different description or serial number, gets 409 with `in_transfer`, even for the manager. They're
  compared exactly, and leaving out a serial number that it has is a difference. Any 400, 401 or 404
  comes first. Recording the same two gets 204, and replaces the location.
- A tag that lost its asset in a pending transfer, under an earlier version, still goes where the rest
  go. Until then, removing from it gets 204, and recording under it gets that 409.
- A third school's technician gets 404 from every route about a transfer. The sender's technicians
  get 403 for accepting it, and for its sheet. Both come before any 409.
- A transfer that isn't pending never changes again, and accepting or canceling it gets 409. Its
  sheet gets 409 unless it's accepted.
- A transfer issues no numbers, and doesn't count toward the limit on orders.
- No request slows down as the district's inventory, its past transfers or its removed assets grow.
- One person can order 20,000 tags in any 24 hours, and then gets 429, since numbers never come back.
- A batch that needs more numbers than are left gets 409. A refused batch uses no numbers.
- An `Idempotency-Key` lasts a day. After that, the same order issues a second batch, and the same
  transfer is taken as a new request.
- A sheet is a CSV file with a row for each label. It can be fetched any number of times, and that
  issues nothing. It has only those of its tags that the school on its labels holds now, even if that
  leaves just the heading.
- A lookup needs a sign-in, at any school, so that stray equipment can be traced. Tags count upward,
  so a public lookup would give away the whole inventory.
- A lookup ignores any kind of space around the tag. Anything but eight digits gets 400, with no
  suggestions.
- Suggestions are in the order of their numbers. A tag that passes the check but wasn't issued gets
  none, since no single slip leads to it.
- A tag that's issued but has no asset is found, and suggested, with a null `asset`.
- A lookup, and each suggestion, names the school that holds the tag.
- A technician records and removes assets under the tags that their own school holds. Others get 404,
  whether or not the tag has an asset.
- Recording an asset replaces all that was recorded under its tag. Each field has up to 200
  characters. A tag that fails its check or wasn't issued gets 404, and so does removing from one.
- Removing an asset leaves its tag as an unused label of the school that holds it, even if another
  ordered it. Its batch's count, and how many tags anyone may order, stay the same. Removing from a tag
  that has no asset gets 204, and changes nothing.
- A school's name is one line of up to 100 characters, with something visible and no space at either
  end. It can't start with =, +, - or @, which a spreadsheet that opened the sheet would run.
- A new school gets 409 if its name differs from another's only in case, in the kind or number of
  spaces, in invisible characters, or in how a letter or its accent is encoded.
- An invitation's code lasts seven days, and a reset's an hour. Each works once, and ends its
  owner's sessions.
- A reset is mailed at most every ten minutes, whoever asks, and its code replaces the last. But
  someone who has used their code can be mailed one more at once.
- Asking for a reset before accepting an invitation mails a new one, unless it has run out.
- Inviting someone again before they accept replaces their code and their school. Afterward it gets
  409. So does inviting someone who's disabled.
- Disabling someone withdraws their invitation, so once they're enabled they need a new one. If its
  mail was still waiting, it isn't sent, and `/forgot` mails them nothing.
- Inviting an address that no mail could be sent to, such as ann@oak-.example, gets 400.
- A password has at least eight characters, and can't be a well-known one. A session lasts 30 days
  from its login, whether or not it's used. But a person has at most 20, and one more ends the one
  that they used least recently.
