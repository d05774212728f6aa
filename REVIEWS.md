# Reviews

## 2027-01-07, at 360b5ac: no bug found

Tried on the built server:
- 8,000 random definitions, moves and withdrawals, on days that include 0000-01-01, leap days and
  9999-12-31. After each, the reply, any loop's date, the list, the sheet, conversions there and back
  and a record all agreed with a separate model in Python's fractions.
- Odd numbers, dates, spans, names, cursors and bodies; each editor's route as a stranger and with a
  false token; an editor on the admin's routes; a removed editor; and a repeated move.
- 25 kills during moves, 200 pairs of moves that make a loop together, and 11,000 conversions racing
  with corrections. Nothing acknowledged was lost, half done or stale.
- A second server on the same data, data through a link, a folder replaced while in use, a journal
  that can't grow, and one that was cut short, altered or missing after a clean stop. None gave a wrong
  answer or silently lost an edit.
- Chains of 100 and 101, terms of 5,000 digits, and 100 records of 1,000 entries at once (5 s in all).

### For the owner to decide
README.md or NOTES.md names each of these, so none is counted as a bug, but each could hurt a user.
The worst is first.

1. **A leaked admin password can be a loss for good.** NOTES.md says that the access lasts until the
   password is changed, but the thief can change it first, by `POST /password`. The true admin's token
   and password then get 401, even after a restart. A second admin, added by ADMIN_NAME, gets 403
   `outranked` on removing the first, while the thief still withdraws definitions and removes editors.
   Should the operator have a way to shut an admin out?
2. **A correction that comes after someone else's move adds a definition.** One editor moves the pint
   of 1825-05-01 to 1826-01-01. Another, who read the list before that, corrects it by
   `PUT /units/pint/definitions/1825-05-01` with 0.5683 litre, and gets 200. The pint now has both, so
   the correction lasts eight months and 1900 still converts by 0.568. More widely, the later write
   wins, `If-Match` is ignored, and neither the API nor the log shows an overwritten factor. Should an
   editor be able to say "only if it's still as I read it"?
3. **A total in a unit that changed adds unlike things, and the reply doesn't warn.** With the pint at
   0.55 litre from 1600 and 0.568 from 1825, 100 pint in 1700 and 100 pint in 1900 total 200 pint, with
   nothing left out. They're 111.8 litres, which is 200 of neither pint. Should the reply say so?
4. **A source's own dates can be misread.** `1711-12`, a common way to write 1711 to 1712, is silently
   December 1711. A Julian day is taken as Gregorian, and the Julian 1700-02-29 is refused: with 400 in
   a record, and with 404 "start: it wasn't found" as a new definition's start.
5. **A sheet leaves a name such as "May 1" unmarked,** so a spreadsheet may turn it into a date.

Smaller: a record with a field too many, such as an entry's `note`, gets 400 `unknown_name`. README.md
doesn't list that code, and gives `bad_request` for a malformed record.
