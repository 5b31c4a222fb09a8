# Delegation Security Audit

This service tells the operators of a name server fleet which delegated zones would fail DNSSEC
validation, before resolvers notice. It's an HTTP service that keeps its data in Postgres.

A parent zone vouches for a child by publishing *DS records*, each of which is a digest of one of the
child's keys. Your **probes** look at each delegation, and post an **observation** of what they saw.
The service gives each zone one of three labels, from its latest observation, and explains it.

- **Secure** means that the chain of trust reaches the zone. Its parent is secure, each DS record
  matches one of its keys, and one of those is a usable key whose signature verified.
- **Insecure** means that no chain of trust is claimed, so resolvers accept the zone's answers without
  checking them. Its parent is insecure, or is secure and has no DS records for it.
- **Bogus** means that a chain of trust is claimed but doesn't hold up, so the zone needs attention.
  One *orphaned* DS record, which matches none of the zone's keys, is enough.

An **operator** saves a **filter** that picks out some zones. They can then read those zones' labels,
download them as CSV, and list each time that a label changed. An **admin** makes the accounts.

## A first audit
You need Stet, curl 7.82 or later, GNU `date`, and an empty Postgres database (14 or later, in UTF-8).
Put that database's address in the first line. The rest runs as shown, in one shell.

    export DATABASE_URL=postgres://audit@localhost/audit

**1. Build the server and start it.** The build proves and tests the program first, which takes some
minutes. The server makes its own tables, and the last line waits until it's up.

    stet release
    export ADMIN_TOKEN=$(openssl rand -hex 16)
    out/main &
    curl -s --retry 10 --retry-connrefused 127.0.0.1:8080/healthz    # ok

**2. Make an account for a probe and one for an operator,** and give each a token.

    api() { t=$1 p=$2; shift 2; curl -s -H "Authorization: Bearer $t" "127.0.0.1:8080$p" "$@"; echo; }
    api $ADMIN_TOKEN /accounts --json '{"name": "east", "role": "probe"}'      # {"id":2}
    api $ADMIN_TOKEN /accounts --json '{"name": "ann", "role": "operator"}'    # {"id":3}
    PROBE=$(api $ADMIN_TOKEN /accounts/2/token -X POST | cut -d'"' -f4)
    ANN=$(api $ADMIN_TOKEN /accounts/3/token -X POST | cut -d'"' -f4)

**3. Post two observations as the probe.** Two days ago, shop.example.net had the key that its
parent's DS record matches. Now it has a new key, and the parent still has the old record.

    observe() {
      api $PROBE /observations --json '{
        "zone": "shop.example.net", "registrar": "north", "parent_status": "secure",
        "observed_at": "'$(date -u -d "$1" +%FT%TZ)'",
        "ds": [{"key_tag": 3613, "algorithm": 15, "digest_type": 2,
                "digest": "f848df152af718b7bedbae21e4d95fb64a46482057a2f06f7756ab8c19e47095"}],
        "keys": [{"flags": 257, "algorithm": 15, "signature": "verified", "public_key": "'$2'"}]}'
    }
    observe "2 days ago" l02Woi0iS8Aa25FQkUd9RMzZHJpBoRQwAQEX1SxZJA4=    # …"label":"secure"…
    observe now zPnZ/QwEe7S8C5SPz2OfS5RR40ATk2/rYnE9xHIEijs=             # …"label":"bogus"…

**4. Save a filter as the operator, and read its labelled zones.**

    api $ANN /filters --json "{\"name\": \"north\",
      \"filter\": \"suffix = 'example.net' and registrar = 'north'\"}"    # {"id":1,…}
    api $ANN /filters/1/summary        # {"secure":0,"insecure":0,"bogus":1}
    api $ANN /filters/1/results        # {"items":[{"zone":"shop.example.net","label":"bogus",…}]}
    api $ANN /filters/1/results.csv    # a header, and then shop.example.net,bogus,orphaned_ds,…

**5. Ask what broke since yesterday,** including any zones that have recovered. This lists
shop.example.net, with the `label` bogus and the `previous_label` secure.

    api $ANN "/filters/1/changes?label=bogus&from=$(date -u -d yesterday +%FT%TZ)"

## Settings
| Setting | What it is |
|-|-|
| `DATABASE_URL` | The database's address, which is required |
| `ADMIN_TOKEN` | The first admin's token, which is required and needs at least 16 bytes |
| `HOST`, `PORT` | Where the server listens, by default 127.0.0.1 and 8080 |
| `HOSTS` | The domain names that it's called by, if there are any |
| `SQL_POOL` | How many database connections it uses, by default 16 |

## Routes
| Role | Route | What it does |
|-|-|-|
| admin | `POST /accounts`, `GET /accounts` | Adds a `probe`, `operator` or `admin`, or lists them |
| admin | `POST` or `DELETE /accounts/:id/token` | Issues a token in place of the last, or revokes it |
| probe | `POST /observations` | Stores an observation, and replies with it and its label |
| operator | `GET /observations?zone=NAME`, `GET /observations/:id` | A zone's history, newest first, or one observation |
| operator | `POST /filters`, `GET /filters` | Saves a `name` and a `filter`, or lists one's own |
| operator | `GET`, `PUT` or `DELETE /filters/:id` | Shows, replaces or deletes one |
| operator | `GET /filters/:id/results` | The matching zones, each with its label and explanation |
| operator | `GET /filters/:id/results.csv` | The same, as a sheet |
| operator | `GET /filters/:id/summary` | How many have each label |
| operator | `GET /filters/:id/changes` | Each matching change of a zone's label, oldest first |
| operator | `GET /filters/:id/changes.csv` | The same, as a sheet |
| anyone | `GET /healthz` | Whether the server is up |

Both forms of the results and of the changes take `?label=bogus`, or another label. A list comes in
pages of `items`. Pass its `next` as `?after=` for the next page, and `?limit=` for shorter ones.

A write that's retried with the same `Idempotency-Key` header within a day is done once. The token
routes ignore that key, so each request for a token gets a new one, and every revocation is carried out.

Downloads are built in memory, so several large ones at once may be refused, with 507 or 503. In a
download, a null is an empty cell.

## Labels
The first row that fits the zone's latest observation decides.

| If | `label` | `reason` |
|-|-|-|
| The parent is insecure | insecure | `parent_insecure` |
| The parent is bogus | bogus | `parent_bogus` |
| The parent has no DS records | insecure | `no_ds` |
| Some DS record matches no key | bogus | `orphaned_ds` |
| Every key that a DS record matches is unusable | bogus | `key_unusable` |
| Some DS record matches a usable key whose signature verified | secure | `validated` |
| Some DS record matches a usable key whose signature failed | bogus | `signature_failed` |
| Otherwise | bogus | `signature_unchecked` |

A key is **unusable** if it lacks the zone key flag (256), has the revoke flag (128), has a protocol
other than 3, or has an empty public key. Resolvers won't use such a key. It can still be posted, and
a DS record that matches it isn't orphaned.

## Observations
An observation needs every field in the example. `parent_status` is a label. A `digest` is hex,
a `public_key` is base64, and a key may also give its `protocol`, which is otherwise 3. Its
`signature` is `verified`, `failed` or `unchecked`. The service computes which DS records match which
keys, but takes the probe's word for signatures.

**Probes need true clocks.** `observed_at` decides which observation is the latest, and may be up to
five minutes ahead of the server's clock. So a probe whose clock is fast can hide a newer observation,
and a zone that breaks in those minutes keeps its old label until it's next probed. A time before
2010-01-01T00:00:00Z gets 400, since that clock was never set. A clock that's slow by less is believed,
so its observations count as late ones, and may leave a zone's label as it was.

**Times are cut to the microsecond,** in `observed_at`, in filters, and in `from` and `to`. So two
observations that differ by less can be a tie.

**A zone's history** is newest first, by `observed_at`. At one time it has bogus, then insecure and
then secure, and within a label the last to arrive first. So it begins with the observation that the
zone's result shows.

## Filters
A filter can use `suffix`, and any field of a result: `zone`, `label`, `reason`, `explanation`,
`registrar`, `parent_status`, `observed_at`, `observation_id`, `label_since` and `previous_label`.
It has `and`, `or`, `not`, parentheses, `=`, `!=`, `<`, `<=`, `>`, `>=`, `in`, `not in`, `contains`,
`starts_with` and `like`. `suffix` matches a zone and everything below it, and takes only `=`, `!=`,
`in` and `not in`.

    suffix in ('example.net', 'example.org') and suffix != 'lab.example.net'
    label = 'secure' and observed_at < 2026-12-01
    previous_label = 'secure' and label_since >= 2026-12-01
    true

`previous_label = null` finds the zones that have only had one label, and `previous_label != 'secure'`
includes them.

`contains` and `starts_with` look for a quoted text in a `zone` with a dot added at its end, as dig
prints it. So `zone contains 'example.net.'` finds shop.example.net and example.net.au, but not
example.network.

## Sorting by age
Results are in *tree order*, which lists a zone and then those below it. Each has a `label_since`, which
says since when it has had its label. Give either form of the results `?sort=label_since` for the earliest
first, or `?sort=-label_since` for the latest. Ties are in tree order both ways. Any other `sort` gets
400, and so does a second one. Other routes ignore it.

To ask for the ten zones that have been bogus longest:

    api $ANN "/filters/1/results?label=bogus&sort=label_since&limit=10"

For the next page, pass `next` as `?after=` with the same `sort`. A `next` from another order gets 400.

**Later pages keep the order that the zones had at the first.** If a zone's `label_since` changes while
you're reading pages, it stays in its old place and shows its present fields, so it may look out of
order. That way no zone is listed twice, and none that matches throughout is missed. A first page and a
download are always in the present order. Begin again if the database is restored from a backup.

Each sorted page sorts all of the filter's matches. That took about 0.15 s for 20,000 and 1.5 s for a
million, so to read all of a very large result, download it.

## What changed
A zone's first observation is a **change**, and so is each one whose label differs from the one before
it, by `observed_at`. A result's `label_since` is the time of its zone's last change, and its
`previous_label` is the label before that, or null.

Step 5 above lists changes, oldest first. Each has the fields of the result that it would give as its
zone's latest observation, and then `until`, which is the time of the zone's next change or null. The
filter tests those fields, apart from `until`, and not the zone's present state. `?from=` keeps the
changes at or after a time, and `?to=` keeps those before one. Write them as a probe writes
`observed_at`, with `%2B` for a `+`. A zone that broke before `from` isn't listed, even if it's still
bogus, so look at the results for those.

**A late observation can alter a period that you've already read.** It takes its place by its time, so
it can add changes there, move one or remove some. If you ask each morning only for what follows your
last reading, you'll miss those. Overlap the periods by as long as a probe may be delayed.

## Tokens and the log
Account 1 is the first admin, whose token is `ADMIN_TOKEN`. To replace that, restart with another
value. The token routes answer 409 for that account.

**Once you're told that a token is revoked or replaced, it changes nothing more,** on any server. A
write with it either took effect first, or gets 401. The exception is a write whose token ends while
it's arriving. That may get its 400, or the usual answer to a used `Idempotency-Key`, and it changes
nothing either way. Your request waits for any of that token's writes that are being saved. A read
that had already begun may finish, and a download may take minutes.

The log goes to standard error. Before an admin is told that a token was issued or revoked, it gets
one of these lines.

    token: account 1 issued a token for account 3
    token: account 4 revoked account 3's token

If the log can't take the line, as when its disk is full, the admin gets 500 and no token, though
the old token has stopped working. A crash or a lost connection to the database can also end an old
token with no line, and then too the admin gets no token and no confirmation. If the log is a pipe
whose reader has fallen behind, up to 1 MB of lines wait in memory, and are lost if the server ends
first. A file has no such gap.

## Upgrading
**Stop every older server before you start this one.** It then brings the database up to date by
itself. An older server that keeps running can do harm in three ways.
- It may let a write through after its token was revoked or replaced.
- If it's from before changes were listed, it gets 500 for any post that would alter a zone's changes.
- If it's from before unusable keys were noticed, it can't read the reason `key_unusable`.

Depending on the version that you had, expect the following.
- If it didn't list changes, the first start works them out from the stored observations. That took
  over a minute for a million zones. Those versions won't start on the database afterward.
- A stored observation keeps its label, since that records what the service said at the time. So a
  zone that an earlier version called secure by an unusable key stays secure until it's next observed.
- Observations from before 2010 that are already stored still count.
- Rows that were stored before the database's checks were added aren't checked again.
- A history's `next` from a version that ordered ties only by arrival gets 400, so begin that list again.

## What's proved, checked and tested
A proof covers every input. A check in the database is made on every write. A test covers only the
cases that it tries. `stet prove` runs the proofs, and `stet test --scripts` runs the tests.

### Proved
**Labels.** These hold for any observation, when it's posted. They take the probe's word for
signatures and for the parent's status.
- A child is secure exactly when its parent is secure, some DS record matches a usable key whose
  signature verified, and no DS record is orphaned.
- It's insecure exactly when its parent is insecure, or is secure with no DS records. It's bogus in
  every other case.
- Each of the eight reasons is given exactly when the table above says so.
- A DS record matches a key exactly when it has the key's tag, algorithm and digest, of type 1, 2 or
  4. Computing a key's tag and digests is only tested.

**Observations.**
- An observation is saved as it was posted, with its own label, reason and explanation, and the reply
  shows the same. Reading the JSON, and the database's part in saving and reading it back, are only
  tested.
- None from before 2010 is added. That later ones are accepted is only tested.
- Only `POST /observations` asks for the right to write observations.
- Of two observations of a zone, the later one wins, and at a tie the worse label. That a zone's result
  shows the winner isn't proved, but the database checks it, as below.

**Changes.** What's proved is the calculation, for a history in which ties are already settled:
- A new observation, on time or late, needs only the few changes around it to be revised. That gives
  the same changes as working through the whole history, with the same `label_since`,
  `previous_label` and `until`.
- An observation that's the latest, and repeats its zone's label, alters no change.
- At each observation's time, the change in force has that observation's label, and each change comes
  from an observation. So no spell of being bogus is missed or made up.

Keeping the stored changes in step with that calculation is only tested. That means recording a zone's
first change, deciding whether a post needs a revision, fetching the nearby rows, settling ties, saving
the answer, and copying `label_since` and `previous_label` to the result.

**Suffixes.** A zone is filed under a *tree key*, which is its name from the top down, as in
`net.example.shop.`
- Two zones never share a tree key, and a zone's result is filed under its own. That its changes are
  too is only tested.
- A suffix stands for the keys of exactly the zones at or below it, and so does each suffix in a list.
  Reading the filter's text, combining its parts and turning them into SQL are only tested.

**Roles.** The check for a probe admits just those who signed in as probes, and likewise for an
operator. Signing in, the check for an admin, and which check each route makes are only tested.

### Checked by the database
It refuses a write or a commit that would break one of these, whichever program sends it:
- An observation is never changed or deleted.
- Every observed zone has exactly one current row, which is never deleted.
- That row is a copy of the zone's latest observation, with ties settled as in its history.
- When an observation is added, unless it loses a tie, the change in force at its time has its label.
  The database doesn't check the rest of a zone's changes, or a result's `label_since` and
  `previous_label`.

The database doesn't check that an observation's label fits its records, or that a new row's tree key
fits its zone, so another program could write those wrongly. With a wrong key, filters on the zone's
suffix miss it, and posts for it get 409. The first three checks cost about a fifth of the peak rate
of posts.

### Only tested
A *plain model* here is a slow, simple version of the rules, whose answers the tests compare with the
server's.

**Labels and observations.**
- Key tags and digests agree with the RFCs' examples and with Python's hashes.
- The explanations have the expected wording, and name the right DS record and the right flaws of a key.
- A valid observation is accepted, even with races, crashes and lost replies. Each of the database's
  checks refuses a bad write.
- A zone's history is in order and begins with its result's observation, after tied and racing posts.

**Filters and results.**
- A zone's name has one spelling, in filters too. Any part of a name, with or without its final dot,
  finds the same zones in every view as in a plain model.
- A whole filter selects the same zones as a plain model, and its pages, counts and downloads agree.
  Without `sort`, they're in tree order.
- Sorted pages and downloads are in the same order as a plain model's, with ties in tree order.
- Sorted pages list each zone once. That's tried with late and racing posts between them, a post that
  spans the first page, a restart and an upgrade.

**Changes.**
- The stored changes are those of a plain model, and results agree with them. That's tried after late,
  tied and racing posts, crashes, and an upgrade.
- A filter, a period and a label select the right changes, in the right order. Pages neither repeat nor
  skip one while probes post, and downloads agree with them.

**Speed and load.**
- A post, or a zone's list of changes, reads only a few rows beside 20,000 observations.
- A narrow suffix reads only about as many rows as it matches, out of 100,000.
- A page of a history or of changes reads about a page of rows. So does an unsorted page of a broad
  filter on suffixes.
- One operator's slow filters leave room for another's, and probes can post however many are running.
  Several busy operators can still make the others wait.

**Access.**
- A token that's replaced or revoked stops working, and no write outlasts it, on any route or on a
  second server. A token can't put off its revocation by writing all the time. A revocation ends every
  earlier token, whatever its `Idempotency-Key`.
- The log names the admin and the account, even with races, crashes, retries and a full disk. It has no
  such line for a refusal, and it doesn't hold the token or its whole hash.
- Every route keeps each role to its own job, and keeps operators' filters apart.
- No reply to anyone else depends on a filter's name or text. The timing of replies isn't tested.

**Bad input.**
- Names, registrars and observations are taken up to their size limits, and refused beyond them.
- The server won't start without its two required settings.
- Generated sequences of requests never get a 500.

NOTES.md has the rules that must always hold, and the finer ones that this page leaves out.
