# Reviews

## 2027-01-07, at 360b5ac: no bug found

Tried on the built server:
- 8,000 random definitions, moves and withdrawals, on days that include 0000-01-01, leap days and
  9999-12-31. After each, the reply, any loop's date, the list, the sheet, conversions there and back
  and a record all agreed with a separate model in Python's fractions.
- Odd numbers, dates, spans, names, cursors and bodies; each editor's route as a stranger and with a
  false token; an editor on the admin's routes; a removed editor; and a repeated move.
- 25 kills during moves, 200 pairs of moves that make a loop together, and 11,000 conversions racing
  with corrections. Nothing acknowledged was lost, half done or stale.
- A second server on the same data, data through a link, a folder replaced while in use, a journal
  that can't grow, and one that was cut short, altered or missing after a clean stop. None gave a wrong
  answer or silently lost an edit.
- Chains of 100 and 101, terms of 5,000 digits, and 100 records of 1,000 entries at once (5 s in all).

### For the owner to decide
README.md or NOTES.md names each of these, so none is counted as a bug, but each could hurt a user.
The worst is first.

1. **A leaked admin password can be a loss for good.** NOTES.md says that the access lasts until the
   password is changed, but the thief can change it first, by `POST /password`. The true admin's token
   and password then get 401, even after a restart. A second admin, added by ADMIN_NAME, gets 403
   `outranked` on removing the first, while the thief still withdraws definitions and removes editors.
   Should the operator have a way to shut an admin out?
2. **A correction that comes after someone else's move adds a definition.** One editor moves the pint
   of 1825-05-01 to 1826-01-01. Another, who read the list before that, corrects it by
   `PUT /units/pint/definitions/1825-05-01` with 0.5683 litre, and gets 200. The pint now has both, so
   the correction lasts eight months and 1900 still converts by 0.568. More widely, the later write
   wins, `If-Match` is ignored, and neither the API nor the log shows an overwritten factor. Should an
   editor be able to say "only if it's still as I read it"?
3. **A total in a unit that changed adds unlike things, and the reply doesn't warn.** With the pint at
   0.55 litre from 1600 and 0.568 from 1825, 100 pint in 1700 and 100 pint in 1900 total 200 pint, with
   nothing left out. They're 111.8 litres, which is 200 of neither pint. Should the reply say so?
4. **A source's own dates can be misread.** `1711-12`, a common way to write 1711 to 1712, is silently
   December 1711. A Julian day is taken as Gregorian, and the Julian 1700-02-29 is refused: with 400 in
   a record, and with 404 "start: it wasn't found" as a new definition's start.
5. **A sheet leaves a name such as "May 1" unmarked,** so a spreadsheet may turn it into a date.

Smaller: a record with a field too many, such as an entry's `note`, gets 400 `unknown_name`. README.md
doesn't list that code, and gives `bad_request` for a malformed record.

## 2027-01-07, at d41a1ba: no bug found

Tried on the built server, where the review above didn't look:
- Data written by the first version (abebef8) and grown to 59,000 definitions, through compaction, a
  kill and a clean stop. Every list and sheet, and 3,000 conversions each time, agreed with Python's
  fractions. Paging while units were added neither skipped nor repeated one.
- Idempotency keys reused with another body, path or editor, by a stranger, and after a restart.
- An edit under way as its editor is removed, logs out or changes their password; four password changes
  at once; a removed editor's name used again; and an ADMIN_NAME that an editor has.
- Fields and parameters sent twice, other content types, 1 MB of malformed record, and 26 awkward names
  in a sheet, which was read as text and not in a spreadsheet.
- 5,145 decimals at and beside a half, to 0 to 20 places, and 144 fractions of 5,000 digits that are
  hard to reduce. 10,000 conversions by huge factors, with hang-ups, while the cache overflowed.
- A chain of 100,000 units, SIGTERM during records and edits, 24 of the largest replies at once in as
  little as 256 MB, and 40 callers who never read theirs. Conversions and edits kept working under the
  last two, and no acknowledged edit was lost.

### For the owner to decide
These are besides the five above, and none breaks a stated rule. The worst is first.

1. **A definition can't be ended, so two units can't swap roles.** Enter the ligne as 1/864 toise from
   1668-01-01, and the metre as 443.296 ligne from 1799-12-10. The toise of 1812-02-12, which was 2
   metres, then gets 409 `loop`, and a toise in 1820 stays 27000/13853 metre, about 1.949. The only way
   to keep both periods is to first redefine the metre in some other unit, such as a made-up one. An
   abolished unit also converts for ever, with no warning. Should an editor be able to end a definition?
2. **A changed ADMIN_PASSWORD is silently ignored.** After a restart with the same ADMIN_NAME and a new
   password, the new one gets 401 and the old one still logs in. The log doesn't mention it, and
   README.md only says that the settings make the first editor. An operator who does this after a leak
   may believe that it's closed. Should the service or README.md warn of it?
3. **A stranger can get a reply 100 times the size of their request.** A record repeats an unknown
   unit's text in each reading, so a unit of 1 MB, after one whose link changed 200 times, gets a reply
   of 100 MB. With 24 at once the server took 3 GB, though it kept answering. Should a unit's text in a
   record be limited, as an id is?

Smaller: when memory is short (STET_MEMORY=1G, with those 24 at once), a record that gets 200 alone may
get 503, 507 or 422 `over_cpu`, which blames the record. README.md gives only 429 and 504 for a busy
server.
