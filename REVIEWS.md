# Reviews

## 2027-01-07, at d977eaa: no bug found

### What I tried
All of it was on the built server and Postgres 15.
- **Odd input:** times from before the year 0, leap seconds and nanoseconds; registrars and zones that
  look like formulas or numbers; repeated, null and unknown fields; keys of 1 to 299 bytes under all
  three digests; and about 70 odd filters, with others nested to the limit.
- **A model of my own:** 1,419 late and tied posts, raced through two servers, and then 800 random
  filters. Pages, sorted pages, summaries, changes and both downloads all agreed with it.
- **Strangers and repeats:** other roles and operators on a filter's routes, other spellings of the
  token routes, one `Idempotency-Key` from 64 callers at once, and 300 callers posting one zone.
- **Restarts:** three `kill -9`s during 5,000 retried posts stored each once. A download that lost its
  database connection got 503. An upgrade from 2c3947d kept its results. After a real dump and
  restore, new sorted lists were right while probes posted.
- **A million zones:** no page or summary took over 5 s, and no download over 10 s, with filters of up
  to 223 suffixes. Eight downloads at once, with probes posting, were all whole. One of over 256 MiB
  got 422.

### For the owner to decide
README.md or NOTES.md allows each of these. I saw each happen, and each could hurt a user.
1. **A probe's wrong clock can hide a broken zone.** After a secure observation dated 290 s ahead, a
   bogus one with the true time gets 201, and the zone stays secure. There's no limit on a slow clock:
   a bogus observation dated 1970 also gets 201, and leaves a secure zone secure. If the zone had only
   ever been bogus, its `label_since` becomes 1970, so it's first among "bogus longest". No
   observation can be withdrawn. Should very old times be refused?
2. **A zone that an old version called secure by a revoked key is still secure after the upgrade,**
   with the reason `validated`. Nothing expires, so that lasts until it's probed again, and no filter
   can pick out such zones. Should an upgrade judge each zone's latest observation again?
3. **A sorted `next` from before a restore gives a wrong list, with 200.** I took a first page of 30
   from 60 zones, restored a dump into a new cluster, posted more observations, and asked for the
   rest. Six zones were listed twice, and three never. README.md says to begin again, but an operator
   may not know of the restore. Should that `next` get 400?
4. **A late observation can hide a break from someone who reads changes daily.** A zone was secure on
   the 1st and the 3rd, and then a bogus observation for the 2nd arrived.
   `changes?label=bogus&from=` the 3rd is empty. There's no way to ask by when a change was recorded.
5. **A zone that breaks between two sorted pages can be listed last among the newest.** With
   `label=bogus&sort=-label_since`, the order was 03:00, 02:00, 01:00 and then 09:00, as that zone kept
   its place from when it was secure. This is NOTES.md's open question.
6. **Four operators can shut out the rest.** While each ran two slow downloads of a million zones,
   another's summary of one zone got 504 after 30 s. Probes could still post.
7. **A mistyped registrar looks like a clean audit.** `registrar = 'North'`, for `north`, is saved and
   counts no bogus zones, though a mistyped label or reason is refused.
8. **A DS record of digest type 3, beside a good one, makes a zone bogus,** though resolvers would
   ignore it. If another orphan comes before it, the explanation counts it as orphaned, and doesn't
   say that it couldn't be checked.

## 2027-01-07, at 0bc2ba6: one bug found
This review looked where the last one didn't. All of it was on the built server and Postgres 15.

### Bug: an admin's revoked token can still issue tokens, and so undo its own revocation
**Input.** Account 2 is an admin, and its token T has leaked.
1. T's holder sends the headers of `POST /accounts/2/token`, with `Content-Type: application/json` and
   `Content-Length: 2`, and then only the `{` of the body `{}`.
2. Account 1 sends `DELETE /accounts/2/token`, and gets 204. `GET /accounts` with T now gets 401.
3. Two seconds later, the holder sends the `}`.

**The right answer** is a refusal, with account 2 left without a token. Rule 7 of NOTES.md says that
once the admin is told that a token is revoked, it no longer signs in. Even if the request counts from
step 1, the revocation came after it, and should have ended the token that it issued.

**What it did.** Step 3 got 201 and a new token, which works as an admin's. The log has "account 1
revoked account 2's token", and then "account 2 issued a token for account 2".
- **Revoking again doesn't help.** A request can be held for between two and three seconds. A script
  that opened one each second still had a working admin token after each of 20 revocations.
- **It needs no held request.** When the `DELETE` and an ordinary `POST` were sent at the same moment,
  they got 204 and 201 and the new token worked, in 183 of 200 tries. Neither order of the two gives that.
- **Replacing the token fails in the same way.** The rightful admin's new token worked, and got 401 once
  the held request ended. A second held request took an operator's token, and read that operator's filters.
- **Other writes get through too,** two seconds after the token was revoked or replaced. An admin's added
  another admin, a probe's stored an observation, and an operator's overwrote a saved filter.

### What else I tried
- **The largest inputs:** histories of 256 KiB observations, with 16 readers at once; full pages of the
  longest filters, names and registrars; and a download of 255 MiB. One of 68 MB, read over 320 s, was whole.
- **Filters:** about 100 odd ones, on every view, with fields against fields, nulls, wildcards, huge
  numbers and times finer than a microsecond.
- **Repeats:** one `Idempotency-Key` across accounts, routes and bodies, and after a refusal. 5,000
  retried posts were each stored once, while 163 database connections were cut.
- **Setups:** four servers starting at once on an empty database, and then racing 24,000 late and tied
  posts, whose changes agreed with my own SQL; `SQL_POOL` from 1 to 4; ten unusual Postgres settings,
  such as its time zone and date style; and a log whose pipe is closed.
- **A long history:** 300,000 zones with three million changes. Ordinary pages and summaries took
  under 4 s, but see 12 below. Hanging up ended a slow query, and freed its turn.

### For the owner to decide
README.md or NOTES.md allows each of these, or doesn't rule it out. I saw each happen.

9. **A revoked operator still gets the downloads that were waiting.** Of 20 that were asked for just
   before the revocation, 16 arrived whole, the last about 25 s after it.
10. **A revocation under a reused key gets 204 and leaves a live token.** I revoked an account's token,
    issued another, and revoked again with the first `Idempotency-Key`. The new token still worked. Only
    the header `x-already-done` and the log tell it apart. Should that get 409?
11. **A log that's a stalled pipe loses the record of tokens, even at an orderly stop.** Admins were told
    of 1,501 tokens, and after SIGTERM the log had lines for 351. Should the admin wait for the line?
12. **A long list of suffixes can make changes unreadable in pages.** With three million changes,
    `suffix not in (…)` with 341 names and two matches got 504, even with `limit=10`. The download took
    33 s. A list of 170 with `or reason = 'key_unusable'` took 13 s for the first page.
13. **Two slow downloads shut out their own operator.** While they ran, for 142 s, that operator's
    summary of `true` got 504.
14. **A zone that's transferred while it's broken isn't in its new registrar's changes.** One broke under
    `north`, and was then seen under `south`. `registrar = 'south'` has it as bogus in the results, and
    has no change for it, so someone who reads only changes never hears of it.
15. **A full name with its final dot finds nothing in `contains` or `starts_with`.**
    `zone contains 'example.net.'` is saved and looks like a clean audit, though `=` and `like` ignore
    that dot. `label like 'bogos'` is saved too.
16. **A row that another program files under a wrong tree key can't be mended by probing.** Its suffix's
    summary missed it, and a bogus observation for it got 409, "it already exists". The database also
    took that row as secure, with no DS records.
