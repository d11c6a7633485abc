# Notes

## Open questions
SPEC.md is a brief, so these were decided here. Each leans toward refusing access.

- **What does the main site's journal look like?** Assumed: one sequence of numbered entries, each of which grants or withdraws one permission of one person in one department. Someone who leaves takes one entry for each grant. An entry may give the number of its department's previous entry, and a fragment may have a checkpoint of each department's latest entry. Without those, a missing stretch limits every department.
- **Is a grant in the snapshot older than a withdrawal numbered before the snapshot?** Assumed not: the snapshot's grants date from the snapshot's number, so it must have been granted again. A snapshot number that's too high would therefore hide withdrawals.
- **May a supervisor grant, in an emergency, what a fragment withdrew?** Assumed so, if they say that they're overriding it.
- **Who wins a conflict on the return?** The withdrawal does, even where the main site may have granted it again in a missing stretch. The conflict is listed, and people settle it at the main site.
- **Does a supervisor belong to a department?** Assumed not: any supervisor acts for any department.

## Rules that must always hold
1. A withdrawal found in any fragment is never undone by an older grant.
2. Loading the same fragments in any order gives the same directory.
3. If a missing stretch could have changed a department, only its essential grants work until a supervisor confirms it, or grants more in an emergency.
4. Emergency grants end on the return to the main site, unless someone explicitly keeps them.
5. The return never quietly gives back access that either site withdrew. It's listed as a conflict.
6. Only a supervisor confirms a department, or makes or keeps an emergency change.
7. What the service has acknowledged survives a crash.
