# Access After a Restore

An HTTP service that brings an old backup of staff access up to date from incomplete journals, so that failing over doesn't revive withdrawn credentials.

An operator opens a *recovery* from a snapshot, and loads whatever fragments of the journal survived. A department that a missing stretch could have changed keeps only its essential permissions until a supervisor confirms it. When the main site returns, emergency changes are merged with its directory, and the conflicts are listed. NOTES.md has the rules and the open questions.

## Running it

    stet build
    printf '%s\n' 'door 0 example-door-token' 'olga 1 example-olga-token' 'sam 2 example-sam-token' > tokens
    TOKENS=tokens tmp/main

Each line of the tokens file is a name, a role and a token, or `sha256:` and its hash. Use long random tokens in real life. Role 1 is an operator and role 2 a supervisor. Neither can do the other's work, and every role can read. Changes to the file apply within seconds.

It listens on `HOST` and `PORT` (127.0.0.1:8080), and keeps its data in `DATA` (data/).

## A failover

    as() { who=$1; path=$2; shift 2; curl -s -H "Authorization: Bearer [REDACTED]" "127.0.0.1:8080/recoveries$path" "$@"; echo; }

    as olga '' --json '{"id": "jan", "snapshot_at": 100, "essential": ["chart"], "grants": [
      {"department": "icu", "person": "ann", "permission": "prescribe"},
      {"department": "icu", "person": "bo", "permission": "chart"},
      {"department": "lab", "person": "cy", "permission": "order"}]}'

    # Entries 101 and 102 are lost. The checkpoint shows that neither was the lab's.
    as olga /jan/fragments --json '{"journal_end": 103,
      "entries": [{"number": 103, "action": "withdraw", "department": "icu", "person": "bo", "permission": "chart"}],
      "checkpoint": {"at": 103, "latest": {"lab": 40}}}'

    as door /jan/departments    # icu is limited, and lab is complete
    as door '/jan/access?department=icu&person=ann&permission=prescribe'    # {"allowed":false,"status":"limited"}

    as sam /jan/departments/icu    # its doubts, its grants and "revision":1
    as sam /jan/departments/icu/confirm --json '{"revision": 1}'
    as sam /jan/emergency/grant --json '{"department": "icu", "person": "dee", "permission": "chart", "reason": "locum"}'

    # The main directory comes back, still with Bo's grant.
    as olga /jan/return --json '{"directory_at": 103, "grants": [
      {"department": "icu", "person": "ann", "permission": "prescribe"},
      {"department": "icu", "person": "bo", "permission": "chart"}]}'

    as door /jan/merge    # Bo's grant is a conflict, and Dee's has ended
    as olga /jan/close -X POST

## Routes
A *grant* is a `department`, a `person` and a `permission`. Each name is 1 to 64 of `a-z`, `0-9` and `._@:-`. Every path but the first is under `/recoveries/:id`.

| Route | Who | What |
|-|-|-|
| `POST /recoveries` | operator | Opens one, from `id`, `snapshot_at`, `essential` permissions and `grants` |
| `GET` | any | Its `missing` and `disputed` stretches. A `last` of null means that the end isn't known |
| `POST /fragments` | operator | Loads `entries`, with an optional `checkpoint` and `journal_end` |
| `GET /access` | any | Whether the grant in the query is `allowed`, and its `status` |
| `GET /departments` | any | Each one's `trust`: `complete`, `limited` or `confirmed` |
| `GET /departments/:name` | any | Its `doubts`, its `grants` and the `revision` |
| `POST /departments/:name/confirm` | supervisor | Lifts the limit, given the `revision` that was reviewed |
| `POST /emergency/grant` | supervisor | A grant and a `reason`. One that was withdrawn needs `"overrides_withdrawal": true` |
| `POST /emergency/withdraw` | supervisor | A grant and a `reason`. The reply says what its status `was` |
| `POST /emergency/keep` | supervisor | Makes an emergency grant outlast the return |
| `GET /emergency` | any | Each grant's latest emergency changes, with who made them and why |
| `POST /return` | operator | Merges the main site's `grants`, as of entry `directory_at` |
| `GET /merge` | any | The `conflicts`, and the emergency grants that were `kept` or `ended` |
| `POST /close` | operator | Refuses all access from then on |

The two lists come in pages: pass a reply's `next` as `from`. A refusal is `{"error": code, "message": text}`. `GET /healthz` needs no token.

**What clears a department.** A missing number could have been any department's, unless a fragment rules that out. An entry's optional `previous` is the number of its department's previous entry, or 0. A checkpoint's `latest` is each listed department's latest entry as of `at`. Until `journal_end` is given, all that might follow the last fragment is missing too, so every department is limited.

**Statuses.** `held`, `emergency` and `kept` are allowed. `limited`, `withdrawn`, `no_grant`, `ended`, `conflict` and `closed` aren't.

**Conflicts.** The main directory has a grant that was `withdrawn_in_journal` or `withdrawn_in_emergency`, or a supervisor kept one that was `withdrawn_at_main`. To bring the main site into line, remove the conflicts from it and add what was kept.

**Sizes.** A snapshot or a main directory may have 200,000 grants in 2,000 departments, a fragment 2,000 entries, and the essential set 1,000 permissions. A recovery's fragments may touch 200,000 grants and name 400,000 changes, and may bring it to 4,000 departments. A recovery at those limits takes about 600 MB of memory.

## What's proved, and what's tested
**Proved,** of the functions that replay and decide:
- Replaying a fragment misses none of its withdrawals. Each grant ends up with the same latest grant and withdrawal whichever of two fragments comes first.
- A grant that a fragment withdrew works only if something newer grants it, or a supervisor overrode that withdrawal or a later one.
- Given what was recorded about a department, it's limited exactly when some missing number is neither ruled out nor covered by its confirmation. A number at which it was recorded as changing is never ruled out.
- Before the return, a limited department has only its essential and emergency grants, and an emergency withdrawal gives way only to an emergency grant. Nobody otherwise loses a grant that wasn't withdrawn.
- After the return, an emergency grant that nobody kept gives nothing, and a restored grant that the main directory lacks doesn't work. What the main directory has is refused only as a conflict.

**Checked on every change,** by the store: a withdrawal is never forgotten, a snapshot never changes, only a supervisor confirms or makes an emergency change, and a merged directory stays as it is.

**Only tested:** recording links, checkpoints and disputes, and that their order doesn't matter; when a confirmation lapses; fetching the facts that the proved functions are given; the merge report; sign-in and the routes; and surviving crashes and races. The tests include a slow model of a whole recovery, and an honest journal that loses entries at random.
