# Notes

## Open questions
None.

## Rules that must always hold
1. A conversion uses only the definitions in force on the day that I ask about. A definition covers
   the days from its start up to, but not including, its successor's start.
2. On no day does a chain of definitions loop back to the unit that it started from.
3. If I convert a quantity to another unit and back on the same day, I get exactly what I began with.
4. Once a unit is redefined, I'm never again served a derived factor that depended on it.
5. Only editors change units and definitions.
6. An edit that was acknowledged is never lost, and one that was refused changes nothing.
7. On every day of a record's entry, its reading is exactly the sum of what /convert gives for its
   amounts that day, and has an error just when /convert refuses one.
8. A reading's listed definitions were all in force on all its days, and are enough to work it out by
   hand.
9. One reply to a record never mixes definitions from before and after an edit, and reflects every
   edit that was acknowledged before I asked.
10. A move changes one definition's start and nothing else, so no definition is lost, doubled or
    otherwise altered. I never see one half done, even after a crash.
11. A newly added admin can always remove an earlier one, and is never removed by one.
12. An edit that I send with a tag never goes through if that unit's definitions changed after the tag
    was given, even when editors race.
13. When a total's `unit_changed` is false, `to` had the same chain of definitions on every day that the
    total counts.

## Other rules
Units and definitions:
- Dates are Gregorian, also before a region adopted that calendar, and run from the year 0000 to 9999.
  A Julian date in a source has to be converted first.
- An id has up to 64 of a-z, 0-9 and -, doesn't begin with -, and never changes. A name or a region has
  up to 200 characters. Any editor may edit any unit.
- A unit can't be deleted or abolished, so its last definition stays in force for ever.
- A factor is positive, and its numerator and denominator have up to 40 digits each.
- A `:start` that isn't a day gets its 400 before anything wrong in the body, or an unknown `:id`. With
  a bare slash in it, as in 1825/05/01, it gets 404 `no_route`, and with a control character, 400
  `odd_path`.
- Withdrawing a definition gives its days to its predecessor, and is refused if that makes a loop.
- A definition may be moved any distance, and past the unit's others, even if the unit has 200. The move
  is refused if it leaves a loop, whether on days that the definition gains or on days that it gives up.
  A move to the same start changes nothing, and so ends no tag and no derived factor.
- A tag counts its unit's edits. So every accepted PUT of a definition ends it, even one that writes
  what was there, and a new name or region doesn't. After the data is replaced, as from a backup, a tag
  may be given again for other definitions.
- `If-Match` may list several tags. One that's weak (`W/`), has no quotes or is another unit's doesn't
  match, and an empty header gets 412. The other `If-` headers are ignored.
- An edit gets 422 `over_cpu` if its search for loops takes over about a second. It only searches the
  days on which it defines its unit in another unit than before, so correcting a factor never does.

Conversions:
- A unit with no definition in force, such as the litre or a bushel before its first, ends its chain.
  A unit always converts to itself.
- A quantity may be zero or negative, and its terms have up to 5,000 digits. A conversion whose result
  would have more is refused (`too_large`), since it couldn't be converted back.
- Edits put no limit on how long or tangled a chain is, and a conversion reads both of its chains to
  their ends, even though it may only use 100 definitions.
- A derived factor depends on the units whose definitions it multiplies, and not on the one where the
  chains meet. Any edit to those units' definitions ends it, even one for another period. It's also
  forgotten after a day, at a restart, or when the cache is full. A record neither uses nor adds
  to the remembered factors.

Records:
- A new reading begins on exactly those days when the list of definitions, or the error or its unit,
  changes. So a new definition with the same value begins one, and a change beyond where the chains meet
  doesn't.
- A quantity's 40 digits are counted once it's in lowest terms, as a factor's are. An amount of 0 still
  needs its definitions, and lists them.
- Any text of up to 64 characters that isn't a stored unit's id is an `unknown_unit`, even if no id
  could be spelled that way. Characters are code points, so a separate accent counts as one.
- A record is `too_large` if a reading or a running total has a term of over 5,000 digits, or if it has
  over 100,000 readings and listed definitions together. The totals run in the order of the entries.
  The readings of an entry that's left out count too.

Sheets and accounts:
- In a sheet, a ' comes before a cell that a spreadsheet would run as a formula or change as a number,
  such as a numerator of over 11 digits. It also comes before an id that has both digits and other
  characters, since mar-12 would be read as a date. A name or a region such as "May 1" isn't marked.
- An admin can remove just those whose `role` is lower, and a new admin's is one more than the highest
  that anyone has. Admins that an earlier version added all have the role 1, so they can't remove each
  other. What a removed editor entered stays, and so do the editors that a removed admin added.
- An admin chooses an editor's first password. An editor who forgets theirs is removed and added again.
  If an admin forgets theirs, starting the service with another ADMIN_NAME adds a new admin.
