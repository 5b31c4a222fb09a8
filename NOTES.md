# Notes

## Open questions about the spec
None.

## Rules that must always hold
1. A zone is never called secure unless its parent is secure, and one of the parent's DS records
   matches a usable key of the zone's whose signature verified. README.md says which keys are usable.
2. One orphaned DS record at a secure parent makes the zone bogus, whatever else matches.
3. A zone is called insecure exactly when its parent is insecure, or is secure and has no DS records
   for it. So a broken zone is never passed off as merely unsigned, and an unusable key never makes a
   zone insecure.
4. My filter's result has every zone that matches it, once, and no other. The download says the same.
5. A zone's label comes from its latest observation, however late, often or simultaneously the
   probes post.
6. Only a probe can post an observation. No other account's token, even an admin's, shows or changes
   my filters. If an admin issues a token for my account, my old one stops working and the log says
   who did it.
7. Once the admin is told that a token is replaced or revoked, it no longer signs in, and it changes
   nothing more, even by a request that began earlier. When a revocation gets 204, no token that was
   issued for that account before the admin asked still works.
8. Whenever an admin is told that a token was issued or revoked, the log says who did it, and to which
   account. A refused request gets no such line, and no line holds a token or its whole hash.
9. A zone's changes are exactly those that its observations give, however late, often or
   simultaneously they were posted. No spell of being bogus is missed or made up.
10. A result agrees with its zone's last change on `label`, `label_since` and `previous_label`.
11. My list of changes has every change that matches, once, and no other. No other account's token
    shows it.
12. A sorted download is in the order that I asked for, with ties in tree order.
13. A zone's history begins with the observation that its result shows.

## Other rules
- A DS record matches a key if its key tag, algorithm and digest are those computed from the child's
  name and that key (RFC 4034, 5.1). Digest types 1, 2 and 4 can be computed. A DS record of another
  type matches no key, so its child is bogus, and the explanation says why. A resolver would ignore it.
- An orphan beside a good DS record makes the child bogus, though resolvers need only the good one
  (RFC 4035, 5.2), and the explanation says so. So a zone in a double-DS rollover is bogus until that
  ends.
- The child of a bogus parent is bogus. So is one whose DS records all match, but none a usable key
  whose signature verified, whether the signatures failed or weren't checked.
- "Latest" goes by the probe's `observed_at`, and not by arrival. Of two at the same time, the worse
  label wins (bogus, then insecure), and then the one that arrived last.
- A zone's changes come from its observations in order of `observed_at`, where only the winner of such
  a tie counts. The first is a change, and so is each whose label differs from the one before it. So a
  late observation can add, move or remove changes. Stored observations count with the labels that
  they were given.
- A post, on time or late, doesn't slow down as its zone's history grows. Results and changes don't
  slow down as observations that change nothing pile up.
- Nothing expires, so a zone that's no longer probed keeps its last label. Results show `observed_at`,
  and a filter can test it.
- Every observation has to give a registrar, and filters see the latest one's.
- `suffix = 'example.net'` matches example.net itself and every zone below it, at any depth, but not
  badexample.net.
- All operators see all observations. Filters are numbered from one counter, so an operator can tell
  from the gaps roughly how many others have been saved, though not by whom or what they say.
- Observations are never changed or deleted, and the database refuses anyone who tries. Each is
  labelled as it arrives, and keeps that label if the rule changes. So rules 1 to 3 are about the
  labels that are given now, and a zone is judged by a new rule when it's next observed.
- An observation may have 256 KiB. One dated over five minutes ahead of the server's clock is refused.
  One that's less far ahead counts by the time that it gives. The limit of 2010 is only for new ones:
  those already stored count whatever their times, and filters, `from` and `to` take earlier times.
- A zone's name is ASCII (use the xn-- form), of letters, digits, `-`, `_` and `/`. Its case and a
  final dot are ignored, and it's shown without them. The root can't be observed.
- When `contains` or `starts_with` looks for a quoted text in `zone`, it keeps the text's final dot, so
  `zone starts_with 'shop.'` doesn't match shopping.net. No dot is added to the name if it's compared
  with another field, or is what's looked for, as in `'a.net' contains zone`.
- A registrar is compared exactly, so `north` isn't `North`. `contains`, `starts_with` and `like`
  ignore the case of ASCII letters.
- A filter that can't be applied is refused when it's saved. So is one that tests for equality with a
  zone, suffix, label, previous label, parent status or reason that can't exist. Of those, only a
  previous label can be null.
- An operator may save 1,000 filters of 4,000 characters, each under a different name. A name or a
  registrar may have 100 characters.
- Without `sort`, results are in tree order: a zone, and then those below it. A download shows one
  moment. Pages may show different moments, but never repeat a zone, or skip one that matched
  throughout, whether or not they're sorted.
- Sorted pages keep the order that the zones had at the first page, even if a zone's `label_since`
  changes between them. A zone that's first observed after that page goes by its first `label_since`.
  The filter and the fields are always a zone's present ones.
- A `sort` that's given twice gets 400 even if both are the same, or empty.
- A sorted page's `next` doesn't expire, unless the database is restored from a backup. It holds
  Postgres's transaction numbers, so an operator can tell roughly how many writes there have been,
  though not by whom or what they were.
- A history's `next` from a version that ordered ties only by arrival gets 400, so begin again.
- Changes are listed oldest first, and in tree order at the same time. A download shows one moment.
  Pages may show different moments, but never repeat a change, or skip one that matched throughout.
  A change is known by its zone and time, so one that a late observation moves is another change.
- An empty `?from=` or `?to=` is the same as leaving it out, as with `?label=`.
- A download of over 256 MiB (about a million rows) gets 422, and is never cut short. Pages have no
  such limit.
- Pages, summaries and downloads, of results or of changes, take turns. They use at most half of a
  server's database connections, and one operator's use at most an eighth (but at least one). The
  rest wait. A page or a summary gives up (503 or 504) after 30 seconds in all, and a download after
  five minutes.
- In a download, a cell that a spreadsheet would run as a formula or change as a number begins with `'`.
- A role does only its own job. The admin can't post observations or read results or changes.
- The log's `audit:` lines name a caller by the first 16 of the 64 hex digits of its token's hash.
