# Access After a Restore

An HTTP service that brings an old backup of staff access up to date from incomplete journals, so that failing over doesn't revive withdrawn credentials. SPEC.md is the brief, and NOTES.md has the rules.
