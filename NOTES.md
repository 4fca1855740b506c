# Notes

## Rules that must always hold
1. Every tag that's issued passes the Damm check.
2. If I get one digit of a tag wrong, or swap two neighboring digits that differ, the check fails,
   so I'm never shown the wrong asset.
3. Each tag that's suggested to me has been issued, and is exactly one such slip from what I typed.
   The tag that I meant is always among them.
4. No number is ever issued twice. After a restore, that covers every tag up to the highest that the
   backup, the log or any school shows.
5. Only people whom the office manager invited get in, and only until the manager disables them.
6. A withdrawn invitation never lets anyone in. Nor, after a restore, does any from before the backup.
   The one exception is a code that an older version mailed for a withdrawn invitation, which goes on
   working after the upgrade until its seven days are up.
7. Another school's technician can't order my school's labels, send away, print or change what it
   holds, or accept equipment for it.
8. Once the office is handed over, the former manager can do nothing that the public can't.
9. A start that's refused changes nobody's access, and one that's cut short has either handed over
   completely or changed nothing. No start leaves the district with no manager when it had one, even
   if it runs at the same time as another copy's.
10. Every tag is held by exactly one school. It changes school only when a transfer from its holder is
    accepted, together with all of that transfer's tags, even if requests race or the service crashes.
11. From when a transfer is sent until it's accepted or canceled, its assets keep their descriptions
    and serial numbers.
12. Once I've removed an asset, no lookup or list shows it, unless someone records it again. Removing
    it changes nothing that's recorded under any other tag.

## Other rules
These are the rules that neither SPEC.md nor README.md gives.

### Tags, batches and sheets
- A tag's first seven digits are a serial number from 1000000 to 9999999. None starts with a zero,
  which label software might drop. This can't change once labels are printed.
- One person can order 20,000 tags in any 24 hours, and then gets 429, since numbers never come back.
  A batch that needs more numbers than are left gets 409. A refused batch uses no numbers.
- A sheet can be fetched any number of times, and that issues nothing. If its school no longer holds
  any of its tags, it has just the heading.
- A stray tag that was written by direct SQL shows on its batch's sheet. If it's above the counter,
  each order that reaches it gets 409 until the counter is raised.

### Lookups
- A lookup covers every school's tags, so that stray equipment can be traced. It can't be public,
  since tags count upward, and that would give away the whole inventory.
- A lookup ignores any kind of space around the tag. Anything but eight digits gets 400, with no
  suggestions.
- Suggestions are in the order of their numbers. A tag that passes the check but wasn't issued gets
  none, since no single slip leads to it.
- A tag that's issued but has no asset is found, and suggested, with a null `asset`.

### Assets
- Recording an asset replaces all that was recorded under its tag. Each field has up to 200
  characters, can't be blank, and is kept as it was typed.
- Recording or removing gets 404 if the tag fails its check, wasn't issued or is another school's,
  whether or not it has an asset. Otherwise, removing from a tag that has no asset gets 204.
- In a pending transfer, a description and a serial number are compared exactly, even for the manager,
  and leaving out a serial number that the asset has is a difference. Any 400, 401 or 404 comes before
  that 409.

### Transfers
- A transfer is refused for the first of these that applies, and nothing changes: 400 for too few or
  too many tags, a repeated tag or the same school twice; 404 for a school that doesn't exist, or a
  sender that isn't the caller's; 404 for a tag that the sender doesn't hold; 409 for a tag that has
  no asset or is in a pending transfer. The last two name the first such tag, in the order given.
- A transfer's tags are taken as they're written. Any other string, even a tag with a space around
  it, is a tag that the sender doesn't hold.
- A third school's technician gets 404 from every route about a transfer. The sender's technicians
  get 403 for accepting it, and for its sheet. Both come before any 409.
- Accepting or canceling a transfer gets 409 unless it's pending, and its sheet gets 409 unless it's
  accepted.
- A tag that lost its asset in a pending transfer, under an earlier version, still goes where the rest
  go. Until then, removing from it gets 204, and recording under it gets 409 with `in_transfer`.

### Schools
- A school's name is one line of up to 100 characters, with something visible and no space at either
  end. It can't start with =, +, - or @, which a spreadsheet that opened the sheet would run.
- A new school gets 409 if its name differs from another's only in case, in the kind or number of
  spaces, in invisible characters, or in how a letter or its accent is encoded.
- A technician belongs to one school, and gets 404 for another's batches, assets and transfers. Once
  they're moved, that includes their old school's.

### Invitations and passwords
- An invitation's code lasts seven days, and a reset's an hour. Each works once, and ends its
  owner's sessions.
- A reset is mailed at most every ten minutes, whoever asks, and its code replaces the last. But
  someone who has used their code can be mailed one more at once.
- Asking for a reset before accepting an invitation mails a new one, unless it has run out.
- Inviting someone again before they accept replaces their code and their school. Afterward it gets
  409. So does inviting someone who's disabled.
- Inviting an address that no mail could be sent to, such as ann@oak-.example, gets 400.
- Disabling someone withdraws their invitation, so once they're enabled they need a new one. If its
  mail was still waiting, it isn't sent, and `/forgot` mails them nothing.
- A password has at least eight characters, and can't be a well-known one. A session lasts 30 days
  from its login, whether or not it's used. But a person has at most 20, and one more ends the one
  that they used least recently.

### Starts and the office manager
- A former manager gets 401 for an old session, 403 at login, and 202 and no mail from `/forgot`.
  They aren't listed among the technicians. Inviting their address gets 409, and enabling them 403.
- A start is refused if it can't listen at its host and port, or if `MANAGER_EMAIL` has a space around
  it or is a new address that no mail could be sent to. A new manager's password can't be all spaces,
  or have a control character.
- An empty `MANAGER_EMAIL` counts as unset. Until a start names someone, any managers whom earlier
  versions left behind keep their access.
- The first start after a restore ends the backup's sessions, codes and invitations as it opens the
  database, even if it's then refused. No start would have let them be used.

### Any request
- A body over 64 KiB gets 413, which comes before a transfer's 400 for too many tags.
- An `Idempotency-Key` lasts a day. After that, the same order issues a second batch, and the same
  transfer is taken as a new request.
- No request slows down as the district's inventory, its past transfers or its removed assets grow.
