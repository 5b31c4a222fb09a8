# Notes

## Rules that must always hold
1. A zone is never called secure unless its parent is secure, and one of the parent's DS records
   matches a usable key of the zone's whose signature verified. README.md says which keys are usable.
2. One orphaned DS record at a secure parent makes the zone bogus, whatever else matches.
3. A zone is called insecure exactly when its parent is insecure, or is secure and has no DS records
   for it. So a broken zone is never passed off as merely unsigned, and an unusable key never makes a
   zone insecure.
4. An observation is never changed or deleted. It's labelled by rules 1 to 3 as it arrives, and it
   counts with that label from then on, even if those rules change.
5. A zone's label comes from its latest observation, however late, often or simultaneously the probes
   post, and its history begins with that one. "Latest" goes by `observed_at`. At a tie the worse label
   wins (bogus, then insecure), and then the one that arrived last.
6. A zone's changes are exactly those that its observations give, however they were posted, where only
   the winner of a tie counts. No spell of being bogus is missed or made up. A result agrees with its
   zone's last change on `label`, `label_since` and `previous_label`.
7. My filter's results and changes have every match, once, and nothing else, in the order that I asked
   for, with ties in tree order. A download shows one moment. Pages may show different moments, but
   they never repeat a zone or a change, or skip one that matched throughout.
8. Only a probe can post an observation. No other account's token, even an admin's, shows or changes
   my filters, or shows their results or changes.
9. Once the admin is told that a token is replaced or revoked, it no longer signs in, and it changes
   nothing more, even by a request that began earlier. When a revocation gets 204, no token that was
   issued for that account before the admin asked still works.
10. Whenever an admin is told that a token was issued or revoked, the log says who did it, and to which
    account. A refused request gets no such line, and no line holds a token or its whole hash.

## Other rules
### Labels and observations
- A DS record matches a key if its key tag, algorithm and digest are those computed from the child's
  name and that key (RFC 4034, 5.1). Digest types 1, 2 and 4 can be computed. A DS record of another
  type matches no key, so its child is bogus, and the explanation says why. A resolver would ignore it.
- Resolvers accept a good DS record beside an orphan (RFC 4035, 5.2), and the explanation says so. But
  by rule 2, a zone in a double-DS rollover is bogus until that ends.
- Nothing expires, so a zone that's no longer probed keeps its last label.
- A zone's name is ASCII (use the xn-- form), of letters, digits, `-`, `_` and `/`. Its case and a
  final dot are ignored, and it's shown without them. The root can't be observed.
- An observation may have 256 KiB. A registrar, or the name of an account or a filter, has from 1 to
  100 characters.

### Filters
- An operator may save 1,000 filters of 4,000 characters, each under a different name.
- A filter that can't be applied is refused when it's saved. So is one that tests for equality with a
  zone, suffix, label, previous label, parent status or reason that can't exist. Of those, only a
  previous label can be null.
- A suffix is matched by whole labels, so `suffix = 'example.net'` doesn't match badexample.net.
- When `contains` or `starts_with` looks for a quoted text in `zone`, it keeps the text's final dot, so
  `zone starts_with 'shop.'` doesn't match shopping.net. No dot is added to the name if it's compared
  with another field, or is what's looked for, as in `'a.net' contains zone`.
- A registrar is compared exactly, so `north` isn't `North`. `contains`, `starts_with` and `like`
  ignore the case of ASCII letters.
- Filters, `from` and `to` take times before 2010.

### Pages and downloads
- A change is known by its zone and time, so one that a late observation moves is another change.
- Sorted pages apply the filter to each zone as it now is. One that's first observed after the first
  page takes its place by its first `label_since`. Their `next` doesn't expire, short of a restore.
- A second `sort` gets 400 even if both are the same, or empty. An empty `?label=`, `?from=` or `?to=`
  is the same as leaving it out.
- A download of over 256 MiB (about a million rows) gets 422, and is never cut short. Pages have no
  such limit.
- In a download, a cell that a spreadsheet would run as a formula or change as a number begins with `'`.

### Speed
- A post, on time or late, doesn't slow down as its zone's history grows. Results and changes don't
  slow down as observations that change nothing pile up.
- Pages, summaries and downloads, of results or of changes, take turns. They use at most half of a
  server's database connections, and one operator's use at most an eighth (but at least one). The
  rest wait. A page or a summary gives up (503 or 504) after 30 seconds in all, and a download after
  five minutes.

### Who can see what
- A role does only its own job, so an admin can't read observations, results or changes. Every operator
  sees every observation.
- An operator can tell roughly how many filters others have saved, since they're numbered from one
  counter. They can also tell roughly how many writes there have been, since a sorted page's `next`
  holds Postgres's transaction numbers. Neither shows by whom, or what they were.
- The log's `audit:` lines name a caller by the first 16 of the 64 hex digits of its token's hash.
