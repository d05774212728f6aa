# Notes

## Open questions
- **Who is an editor, and who is a researcher?** The spec names both, and says nothing of accounts.
  Here anyone may read, convert and export. Only editors sign in, and an admin makes their accounts.
- **Which calendar?** Dates are Gregorian, also before a region adopted that calendar, and run from
  the year 0000 to 9999. A Julian date in a source has to be converted first.
- **Can a unit be abolished?** The spec ends a definition only by its successor, so a unit's last
  definition stays in force for ever.
- **Does a factor depend on the unit where its chains meet?** Here it doesn't. Redefining the pint
  can't change how many pints a bushel is, so that factor stays remembered, with its `derived_at`.
  The other reading would work the same number out again.
- **How long and tangled may chains be?** The spec sets no limit, and nor do edits here. But linking a
  unit to a chain of 100 that changes course 20,000 times is refused (`over_cpu`), and a conversion
  reads both chains to their ends, at about 1 ms for each 1,000 units of their length. A limit on
  chains would move the refusal to the edits that build them.
- **Can an admin be removed?** Here not, even by another admin, so one whose password has leaked keeps
  their access until it's changed. The alternative is a higher role that the operator can give.

## Rules that must always hold
1. A conversion uses only the definitions in force on the day that I ask about. A definition covers
   the days from its start up to, but not including, its successor's start.
2. On no day does a chain of definitions loop back to the unit that it started from.
3. If I convert a quantity to another unit and back on the same day, I get exactly what I began with.
4. Once a unit is redefined, I'm never again served a derived factor that depended on it.
5. Only editors change units and definitions.
6. An edit that was acknowledged is never lost, and one that was refused changes nothing.

## Other rules
- A unit with no definition in force, such as the litre or a bushel before its first, ends its chain.
  Two units convert if their chains meet, and a unit always converts to itself.
- A factor is positive. A quantity may be zero or negative.
- A unit's id never changes, and a unit can't be deleted. Any editor may edit any unit.
- If two editors write a definition with the same start, the later write wins.
- Withdrawing a definition gives its days to its predecessor, and is refused if that makes a loop. To
  correct a start date, add the definition at the right date and withdraw the other.
- A derived factor depends on the units whose definitions it multiplies, and not on the one where the
  chains meet. Any edit to those units' definitions ends it, even one for another period. It's also
  forgotten after a day, at a restart, or when the cache is full.
- An id has up to 64 of a-z, 0-9 and -, and doesn't begin with -. A name or a region has up to 200
  characters.
- A factor's numerator and denominator have up to 40 digits each, and a quantity's up to 5,000. A
  conversion whose result would have more is refused (`too_large`), since it couldn't be converted back.
- A conversion goes through at most 100 definitions (`too_far`).
- An edit gets 422 `over_cpu` if its search for loops takes over about a second. It only searches the
  days on which it defines its unit in another unit than before, so correcting a factor never does.
- In a sheet, a ' comes before a cell that a spreadsheet would run as a formula or change as a number,
  such as a numerator of over 11 digits. It also comes before an id that has both digits and other
  characters, since mar-12 would be read as a date. A name or a region such as "May 1" isn't marked.
- The admin chooses an editor's first password. An editor who forgets theirs is removed and added
  again, and what they entered stays. If the admin forgets theirs, starting the service with another
  ADMIN_NAME adds a second admin.
