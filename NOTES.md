# Notes

## Open questions
None.

## Rules that must always hold
1. A conversion uses only the definitions in force on the day that I ask about. A definition covers
   the days from its start up to, but not including, its successor's start.
2. On no day does a chain of definitions loop back to the unit that it started from.
3. If I convert a quantity to another unit and back on the same day, I get exactly what I began with.
4. Once a unit is redefined, I'm never again served a derived factor that depended on it.
5. Only editors change units and definitions.
6. An edit that was acknowledged is never lost, and one that was refused changes nothing.
7. On every day of a record's entry, its reading is exactly the sum of what /convert gives for its
   amounts that day, and has an error just when /convert refuses one.
8. A reading's listed definitions were all in force on all its days, and are enough to work it out by
   hand.
9. One reply to a record never mixes definitions from before and after an edit, and reflects every
   edit that was acknowledged before I asked.
10. A move changes one definition's start and nothing else. No definition is lost, doubled or otherwise
    altered.
11. I never see a move half done, even after a crash.
12. A newly added admin can always remove an earlier one, and is never removed by one.
13. An edit that I send with a tag never goes through if that unit's definitions changed after the tag
    was given, even when editors race.
14. When a total's `unit_changed` is false, `to` had the same chain of definitions on every day that the
    total counts.

## Other rules
- Dates are Gregorian, also before a region adopted that calendar, and run from the year 0000 to 9999.
  A Julian date in a source has to be converted first.
- A unit can't be abolished, so its last definition stays in force for ever.
- A unit with no definition in force, such as the litre or a bushel before its first, ends its chain.
  Two units convert if their chains meet, and a unit always converts to itself.
- A factor is positive. A quantity may be zero or negative.
- A unit's id never changes, and a unit can't be deleted. Any editor may edit any unit.
- If two editors write a definition with the same start and no `If-Match`, the later write wins.
- Every accepted PUT of a definition ends the unit's tag, even if it writes what was there. A move to
  the same start doesn't, and nor does a new name or region.
- `If-Match` may list several tags. One that's weak (`W/`), has no quotes or is another unit's doesn't
  match, and an empty header gets 412. The other `If-` headers are ignored.
- A tag counts its unit's edits. So after the data is replaced, as from a backup, a tag may be given
  again for other definitions.
- A `:start` that isn't a day gets its 400 before anything wrong in the body, or an unknown `:id`. With
  a bare slash in it, as in 1825/05/01, the path is no route's, and gets 404 `no_route`. With a control
  character, it gets 400 `odd_path`, as any path does.
- Withdrawing a definition gives its days to its predecessor, and is refused if that makes a loop.
- To correct a start date, move the definition, with `PATCH /units/:id/definitions/:start`. It may go
  any distance, and past the unit's other definitions, but never onto one's start (`taken`). A unit that
  has 200 definitions can still have one moved.
- A move is refused (`loop`) if a chain would loop once it's made, since rule 2 comes first. That may be
  on days that the moved definition gains, or on days that it leaves to another.
- A move to the start that a definition already has changes nothing, and so ends no derived factor.
- A derived factor depends on the units whose definitions it multiplies, and not on the one where the
  chains meet. Any edit to those units' definitions ends it, even one for another period. It's also
  forgotten after a day, at a restart, or when the cache is full.
- An id has up to 64 of a-z, 0-9 and -, and doesn't begin with -. A name or a region has up to 200
  characters.
- A factor's numerator and denominator have up to 40 digits each, and a quantity's up to 5,000. A
  conversion whose result would have more is refused (`too_large`), since it couldn't be converted back.
- A conversion goes through at most 100 definitions (`too_far`). Edits put no limit on how long or
  tangled a chain is, and a conversion reads both of its chains to their ends.
- An edit gets 422 `over_cpu` if its search for loops takes over about a second. It only searches the
  days on which it defines its unit in another unit than before, so correcting a factor never does.
- In a record, a new reading begins on exactly those days when the list of definitions, or the error or
  its unit, changes. So a new definition with the same value begins one, and a change beyond where the
  chains meet doesn't.
- A record's quantity has terms of up to 40 digits once it's in lowest terms, as a factor does. An
  amount of 0 still needs its definitions, and lists them.
- Any text of up to 64 characters that isn't a stored unit's id is an `unknown_unit` in a record, even
  if no id could be spelled that way. Characters are code points, so a separate accent counts as one.
- A record is `too_large` if a reading or a running total has a term of over 5,000 digits, or if it has
  over 100,000 readings and listed definitions together. The totals run in the order of the entries.
  The readings of an entry that's left out count too.
- A record neither uses nor adds to the remembered factors.
- In a sheet, a ' comes before a cell that a spreadsheet would run as a formula or change as a number,
  such as a numerator of over 11 digits. It also comes before an id that has both digits and other
  characters, since mar-12 would be read as a date. A name or a region such as "May 1" isn't marked.
- The admin chooses an editor's first password. An editor who forgets theirs is removed and added
  again, and what they entered stays. If the admin forgets theirs, starting the service with another
  ADMIN_NAME adds a second admin.
- An admin's `role` is one more than the highest that anyone had when they were added, and they can
  remove just those whose role is lower. Admins from before that rule all have the role 1, so they
  can't remove each other. The editors that a removed admin added stay.
