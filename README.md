# Delegation Security Audit

An HTTP service on Postgres. Probes post observations of DNS delegations. Operators save zone
filters, and the service labels each matching child as secure, insecure or bogus, explains the
label, and offers the result as CSV. It also lists each time that a label changed. NOTES.md says how
the gaps in SPEC.md were filled.

## Running it
Build it with `stet release`, and give it a Postgres database (14 or later, in UTF-8). It makes its
own tables, and listens on `HOST` and `PORT`, which are 127.0.0.1 and 8080 by default. If it's called
by a domain name, list that in `HOSTS`. It uses 16 database connections, unless you set `SQL_POOL`.

    export DATABASE_URL=postgres://audit@localhost/audit
    export ADMIN_TOKEN=$(openssl rand -hex 16)
    out/main &

Make an account for a probe and one for an operator, post an observation, and apply a filter:

    api() { t=$1 p=$2; shift 2; curl -s -H "Authorization: Bearer $t" "127.0.0.1:8080$p" "$@"; }
    api $ADMIN_TOKEN /accounts --json '{"name": "east", "role": "probe"}'      # {"id":2}
    api $ADMIN_TOKEN /accounts --json '{"name": "ann", "role": "operator"}'    # {"id":3}
    PROBE=$(api $ADMIN_TOKEN /accounts/2/token -X POST | cut -d'"' -f4)
    ANN=$(api $ADMIN_TOKEN /accounts/3/token -X POST | cut -d'"' -f4)

    api $PROBE /observations --json '{
      "zone": "shop.example.net", "registrar": "north",
      "observed_at": "2026-12-01T09:30:00Z", "parent_status": "secure",
      "ds": [{"key_tag": 60485, "algorithm": 13, "digest_type": 1,
              "digest": "2BB183AF5F22588179A53B0A98631FAD1A292118"}],
      "keys": [{"flags": 257, "algorithm": 15, "signature": "verified",
                "public_key": "l02Woi0iS8Aa25FQkUd9RMzZHJpBoRQwAQEX1SxZJA4="}]}'

    api $ANN /filters --json "{\"name\": \"north\",
      \"filter\": \"suffix = 'example.net' and registrar = 'north'\"}"
    api $ANN /filters/1/summary        # {"secure":0,"insecure":0,"bogus":1}
    api $ANN /filters/1/results.csv    # shop.example.net,bogus,orphaned_ds,…

## Routes
| Role | Route | What it does |
|-|-|-|
| admin | `POST /accounts`, `GET /accounts` | Adds a `probe`, `operator` or `admin`, or lists them |
| admin | `POST` or `DELETE /accounts/:id/token` | Issues a token in place of the last, or revokes it |
| probe | `POST /observations` | Stores an observation, and replies with it and its label |
| operator | `GET /observations?zone=NAME`, `GET /observations/:id` | A zone's history, newest first, or one observation |
| operator | `POST /filters`, `GET /filters` | Saves a `name` and a `filter`, or lists one's own |
| operator | `GET`, `PUT` or `DELETE /filters/:id` | Shows, replaces or deletes one |
| operator | `GET /filters/:id/results` | The matching zones, each with its label and explanation |
| operator | `GET /filters/:id/results.csv` | The same, as a sheet |
| operator | `GET /filters/:id/summary` | How many have each label |
| operator | `GET /filters/:id/changes` | Each matching change of a zone's label, oldest first |
| operator | `GET /filters/:id/changes.csv` | The same, as a sheet |
| anyone | `GET /healthz` | Whether the server is up |

Account 1 is the first admin, whose token is `ADMIN_TOKEN`. To replace that, restart with another
value. The token routes answer 409 for that account.

**Once you're told that a token is revoked or replaced, it changes nothing more,** on any server. A
write with it either took effect first, or gets 401. The exception is a write whose token ends while
it's arriving. That may get its 400, or the usual answer to a used `Idempotency-Key`, and it changes
nothing either way. Your request waits for any of that token's writes that are being saved. A read
that had already begun may finish, and a download may take minutes.
Earlier versions don't keep this rule, so stop them when you upgrade.

Both forms of the results and of the changes take `?label=bogus`, or another label. A list comes in
pages of `items`: pass its `next` as `?after=`, and `?limit=` for shorter ones. A write that's
retried with the same `Idempotency-Key` header within a day is done once, except that the token
routes ignore the key. Each request for a token gets a new one, and every revocation is carried out.

**An observation** needs every field in the example. `parent_status` is a label. A `digest` is hex,
a `public_key` is base64, and a key may also give its `protocol`, which is otherwise 3. Its
`signature` is `verified`, `failed` or `unchecked`. The service computes which DS records match which
keys, but takes the probe's word for signatures.

**Probes need true clocks.** `observed_at` decides which observation is the latest, and may be up to
five minutes ahead of the server's clock. So a probe whose clock is fast can hide a newer observation,
and a zone that breaks in those minutes keeps its old label until it's next probed. A time before
2010-01-01T00:00:00Z gets 400, since that clock was never set. A clock that's slow by less is believed,
so its observations count as late ones, and may leave a zone's label as it was.

**Times are cut to the microsecond,** in `observed_at`, in filters, and in `from` and `to`. So two
observations that differ by less can be a tie.

**A zone's history** is newest first, by `observed_at`. At one time it has bogus, then insecure and
then secure, and within a label the last to arrive first. So it begins with the observation that the
zone's result shows.

**Downloads** are built in memory, so several large ones at once may be refused, with 507 or 503. A
null is an empty cell.

**A filter** can use `suffix`, and any field of a result: `zone`, `label`, `reason`, `explanation`,
`registrar`, `parent_status`, `observed_at`, `observation_id`, `label_since` and `previous_label`.
It has `and`, `or`, `not`, parentheses, `=`, `!=`, `<`, `<=`, `>`, `>=`, `in`, `not in`, `contains`,
`starts_with` and `like`. `suffix` matches a zone and everything below it, and takes only `=`, `!=`,
`in` and `not in`.

    suffix in ('example.net', 'example.org') and suffix != 'lab.example.net'
    label = 'secure' and observed_at < 2026-12-01
    previous_label = 'secure' and label_since >= 2026-12-01
    true

`previous_label = null` finds the zones that have only had one label, and `previous_label != 'secure'`
includes them.

`contains` and `starts_with` look for a quoted text in a `zone` with a dot added at its end, as dig
prints it. So `zone contains 'example.net.'` finds shop.example.net and example.net.au, but not
example.network.

## Sorting by age
Results are in tree order, unless you give either form of them `?sort=label_since` for the earliest
`label_since` first, or `?sort=-label_since` for the latest. Ties are in tree order both ways. Any other
`sort` gets 400, and so does a second one. Other routes ignore it.

To ask for the ten zones that have been bogus longest:

    api $ANN "/filters/1/results?label=bogus&sort=label_since&limit=10"

For the next page, pass `next` as `?after=` with the same `sort`. A `next` from another order gets 400.

**Later pages keep the order that the zones had at the first.** If a zone's `label_since` changes while
you're reading pages, it stays in its old place and shows its present fields, so it may look out of
order. That way no zone is listed twice, and none that matches throughout is missed. A first page and a
download are always in the present order. Begin again if the database is restored from a backup.

Each sorted page sorts all of the filter's matches. That took about 0.15 s for 20,000 and 1.5 s for a
million, so to read all of a very large result, download it.

## What changed
A zone's first observation is a **change**, and so is each one whose label differs from the one before
it, by `observed_at`. A result's `label_since` is the time of its zone's last change, and its
`previous_label` is the label before that, or null.

To ask what broke since yesterday, including the zones that have recovered:

    api $ANN "/filters/1/changes?label=bogus&from=$(date -u -d yesterday +%FT%TZ)"

A change has the fields of the result that it would give as its zone's latest observation, and then
`until`, which is the time of the zone's next change or null. The filter tests those fields, apart
from `until`, and not the zone's present state. `?from=` keeps the changes at or after a time, and
`?to=` keeps those before one. Write them as a probe writes `observed_at`, with `%2B` for a `+`. A zone
that broke before `from` isn't listed, even if it's still bogus, so look at the results for those.

**A late observation can alter a period that you've already read.** It takes its place by its time, so
it can add changes there, move one or remove some. If you ask each morning only for what follows your
last reading, you'll miss those. Overlap the periods by as long as a probe may be delayed.

**To upgrade from a version without changes,** stop it first. The first start works out the changes
of the stored observations, which took over a minute for a million zones. Earlier versions then won't
start, and one that's still running gets 500 for any post that would alter a zone's changes.

## The log
The log goes to standard error. Before an admin is told that a token was issued or revoked, it gets
one of these lines.

    token: account 1 issued a token for account 3
    token: account 4 revoked account 3's token

If the log can't take the line, as when its disk is full, the admin gets 500 and no token, though
the old token has stopped working. A crash or a lost connection to the database can also end an old
token with no line, and then too the admin gets no token and no confirmation. If the log is a pipe
whose reader has fallen behind, up to 1 MB of lines wait in memory, and are lost if the server ends
first. A file has no such gap.

## Labels
The first row that fits the zone's latest observation decides.

| If | `label` | `reason` |
|-|-|-|
| The parent is insecure | insecure | `parent_insecure` |
| The parent is bogus | bogus | `parent_bogus` |
| The parent has no DS records | insecure | `no_ds` |
| Some DS record matches no key | bogus | `orphaned_ds` |
| Every key that a DS record matches is unusable | bogus | `key_unusable` |
| Some DS record matches a usable key whose signature verified | secure | `validated` |
| Some DS record matches a usable key whose signature failed | bogus | `signature_failed` |
| Otherwise | bogus | `signature_unchecked` |

A key is **unusable** if it lacks the zone key flag (256), has the revoke flag (128), has a protocol
other than 3, or has an empty public key. Resolvers won't use such a key. It can still be posted, and
a DS record that matches it isn't orphaned.

A stored observation keeps its label, since that records what the service said at the time. So a zone
that an earlier version called secure by an unusable key stays secure until it's next observed.
Those versions can't read the reason `key_unusable`, so stop them before this one takes posts.

## What's proved, and what's tested
### Proved
**Labels.** These hold for any observation, when it's posted. They take the probe's word for
signatures and for the parent's status.
- A child is secure exactly when its parent is secure, some DS record matches a usable key whose
  signature verified, and no DS record is orphaned.
- It's insecure exactly when its parent is insecure, or is secure with no DS records. It's bogus in
  every other case.
- Each of the eight reasons is given exactly when the table above says so.
- A DS record matches a key exactly when it has the key's tag, algorithm and digest, of type 1, 2 or
  4. Computing a key's tag and digests is only tested.

**Observations:**
- An observation is saved as it was posted, with its own label, reason and explanation, and the reply
  shows the same. Reading the JSON, and the database's part in saving and reading it back, are only
  tested.
- None from before 2010 is added. That later ones are accepted is only tested.
- Only `POST /observations` asks for the right to write observations.
- Of two observations of a zone, the later one wins, and at a tie the worse label. That a zone's result
  shows the winner isn't proved, but the database checks it, as below.

**Changes.** What's proved is the calculation, for a history in which ties are already settled:
- A new observation, on time or late, needs only the few changes around it to be revised. That gives
  the same changes as working through the whole history, with the same `label_since`,
  `previous_label` and `until`.
- An observation that's the latest, and repeats its zone's label, alters no change.
- At each observation's time, the change in force has that observation's label, and each change comes
  from an observation. So no spell of being bogus is missed or made up.

Keeping the stored changes in step with that calculation is only tested. That means recording a zone's
first change, deciding whether a post needs a revision, fetching the nearby rows, settling ties, saving
the answer, and copying `label_since` and `previous_label` to the result.

**Suffixes.** A zone is filed under a *tree key*, which is its name from the top down, as in
`net.example.shop.`
- Two zones never share a tree key, and a zone's result is filed under its own. That its changes are
  too is only tested.
- A suffix stands for the keys of exactly the zones at or below it, and so does each suffix in a list.
  Reading the filter's text, combining its parts and turning them into SQL are only tested.

**Roles.** The check for a probe admits just those who signed in as probes, and likewise for an
operator. Signing in, the check for an admin, and which check each route makes are only tested.

### Checked by the database
It refuses a write or a commit that would break one of these, whichever program sends it:
- An observation is never changed or deleted.
- Every observed zone has exactly one current row, which is never deleted.
- That row is a copy of the zone's latest observation, with ties settled as NOTES.md says.
- When an observation is added, unless it loses a tie, the change in force at its time has its label.
  The database doesn't check the rest of a zone's changes, or a result's `label_since` and
  `previous_label`.

Rows that were stored before these checks were added aren't checked again. The database doesn't check
that an observation's label fits its records, or that a new row's tree key fits its zone, so another
program could write those wrongly. With a wrong key, filters on the zone's suffix miss it, and posts
for it get 409. The first three checks cost about a fifth of the peak rate of posts.

### Only tested
- Key tags and digests, against the RFCs' examples and Python's hashes.
- The wording of the explanations, including which DS record and which of a key's flaws they name.
- That a zone's name has one spelling, in filters too. That any part of a name, with or without its
  final dot, finds the same zones in every view as in a plain model.
- That a valid observation is accepted, with races, crashes and lost replies, and that each of the
  database's checks refuses a bad write.
- That a zone's history is in order and begins with its result's observation, after tied and racing
  posts, and that a page of it reads about a page.
- Which zones a whole filter selects, and that pages, counts and downloads agree, against a plain
  model. That without `sort` they're in tree order.
- That sorted pages and downloads are in the order that was asked for, with ties in tree order, against
  a plain model. That sorted pages list each zone once, with late and racing posts between them, a post
  that spans the first page, a restart and an upgrade.
- That the stored changes are those of a plain model, and that results agree with them, after late,
  tied and racing posts, crashes, and an upgrade.
- Which changes a filter, a period and a label select, and their order. That pages neither repeat nor
  skip one while probes post, and that downloads agree.
- That a post, or a zone's list of changes, reads only a few rows beside 20,000 observations, and that
  a page of changes reads about a page.
- That a narrow suffix reads only about as many rows as it matches, out of 100,000, and that an
  unsorted page of a broad filter on suffixes reads about a page.
- That one operator's slow filters leave room for another's, and that probes can post however many
  are running. Several busy operators can still make the others wait.
- That a token which is replaced or revoked stops working, and that no write outlasts it, on any route
  or a second server. That a token can't put off its revocation by writing all the time. That a
  revocation ends every earlier token, whatever its `Idempotency-Key`.
- That the log names the admin and the account, with races, crashes, retries and a full disk, and has
  no such line for a refusal. That it doesn't hold the token or its whole hash.
- That every route keeps each role to its own job, and operators' filters apart.
- That no reply to anyone else depends on a filter's name or text. Timing isn't tested.
- That generated sequences of requests never get a 500.
