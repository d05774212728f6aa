# Notes

## Open questions
- **Who is an editor, and who is a researcher?** The spec names both, and says nothing of accounts.
  Here anyone may read, convert and export. Only editors sign in, and an admin makes their accounts.
- **Which calendar?** Dates are Gregorian, also before a region adopted that calendar, and run from
  the year 0000 to 9999. A Julian date in a source has to be converted first.
- **Can a unit be abolished?** The spec ends a definition only by its successor, so a unit's last
  definition stays in force for ever.

## Rules that must always hold
1. A conversion uses only the definitions in force on the day that I ask about. A definition covers
   the days from its start up to, but not including, its successor's start.
2. On no day does a chain of definitions loop back to the unit that it started from.
3. If I convert a quantity to another unit and back on the same day, I get exactly what I began with.
4. Once a unit is redefined, I'm never again served a derived factor that depended on it.
5. Only editors change units and definitions.
6. An edit that was acknowledged is never lost, and one that was refused changes nothing.
