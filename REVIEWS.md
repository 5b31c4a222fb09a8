# Reviews

## 2027-01-07, at d977eaa: no bug found

### What I tried
All of it was on the built server and Postgres 15.
- **Odd input:** times from before the year 0, leap seconds and nanoseconds; registrars and zones that
  look like formulas or numbers; repeated, null and unknown fields; keys of 1 to 299 bytes under all
  three digests; and about 70 odd filters, with others nested to the limit.
- **A model of my own:** 1,419 late and tied posts, raced through two servers, and then 800 random
  filters. Pages, sorted pages, summaries, changes and both downloads all agreed with it.
- **Strangers and repeats:** other roles and operators on a filter's routes, other spellings of the
  token routes, one `Idempotency-Key` from 64 callers at once, and 300 callers posting one zone.
- **Restarts:** three `kill -9`s during 5,000 retried posts stored each once. A download that lost its
  database connection got 503. An upgrade from 2c3947d kept its results. After a real dump and
  restore, new sorted lists were right while probes posted.
- **A million zones:** no page or summary took over 5 s, and no download over 10 s, with filters of up
  to 223 suffixes. Eight downloads at once, with probes posting, were all whole. One of over 256 MiB
  got 422.

### For the owner to decide
README.md or NOTES.md allows each of these. I saw each happen, and each could hurt a user.
1. **A probe's wrong clock can hide a broken zone.** After a secure observation dated 290 s ahead, a
   bogus one with the true time gets 201, and the zone stays secure. There's no limit on a slow clock:
   a bogus observation dated 1970 also gets 201, and leaves a secure zone secure. If the zone had only
   ever been bogus, its `label_since` becomes 1970, so it's first among "bogus longest". No
   observation can be withdrawn. Should very old times be refused?
2. **A zone that an old version called secure by a revoked key is still secure after the upgrade,**
   with the reason `validated`. Nothing expires, so that lasts until it's probed again, and no filter
   can pick out such zones. Should an upgrade judge each zone's latest observation again?
3. **A sorted `next` from before a restore gives a wrong list, with 200.** I took a first page of 30
   from 60 zones, restored a dump into a new cluster, posted more observations, and asked for the
   rest. Six zones were listed twice, and three never. README.md says to begin again, but an operator
   may not know of the restore. Should that `next` get 400?
4. **A late observation can hide a break from someone who reads changes daily.** A zone was secure on
   the 1st and the 3rd, and then a bogus observation for the 2nd arrived.
   `changes?label=bogus&from=` the 3rd is empty. There's no way to ask by when a change was recorded.
5. **A zone that breaks between two sorted pages can be listed last among the newest.** With
   `label=bogus&sort=-label_since`, the order was 03:00, 02:00, 01:00 and then 09:00, as that zone kept
   its place from when it was secure. This is NOTES.md's open question.
6. **Four operators can shut out the rest.** While each ran two slow downloads of a million zones,
   another's summary of one zone got 504 after 30 s. Probes could still post.
7. **A mistyped registrar looks like a clean audit.** `registrar = 'North'`, for `north`, is saved and
   counts no bogus zones, though a mistyped label or reason is refused.
8. **A DS record of digest type 3, beside a good one, makes a zone bogus,** though resolvers would
   ignore it. If another orphan comes before it, the explanation counts it as orphaned, and doesn't
   say that it couldn't be checked.
