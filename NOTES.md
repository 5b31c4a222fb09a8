# Notes

## Open questions about the spec
1. **Part of a token's hash is in the log.** Rule 8 says that no line holds a token or its hash, and
   none holds either whole. But the server library's `audit:` lines name a caller by the first 16 of
   the hash's 64 hex digits, as in `caller sum:792e15a5ea3ea82f`. That can't be used to sign in or to
   find the token, and it's all that ties a write to the token that made it, so it stays. The library
   has no setting for that field alone. Should those lines be turned off?

## Rules that must always hold
1. A zone is never called secure unless its parent is secure, and one of the parent's DS records
   matches a usable key of the zone's whose signature verified. README.md says which keys are usable.
2. One orphaned DS record at a secure parent makes the zone bogus, whatever else matches.
3. A zone is called insecure exactly when its parent is insecure, or is secure and has no DS records
   for it. So a broken zone is never passed off as merely unsigned, and an unusable key never makes a
   zone insecure.
4. My filter's result has every zone that matches it, once, and no other. The download says the same.
5. A zone's label comes from its latest observation, however late, often or simultaneously the
   probes post.
6. Only a probe can post an observation. No other account's token, even an admin's, shows or changes
   my filters. If an admin issues a token for my account, my old one stops working and the log says
   who did it.
7. Once the admin is told that a token is replaced or revoked, it no longer signs in.
8. Whenever an admin is told that a token was issued or revoked, the log says who did it, and to which
   account. A refused request gets no such line, and no line holds a token or its hash.

## Other rules
- A DS record matches a key if its key tag, algorithm and digest are those computed from the child's
  name and that key (RFC 4034, 5.1). Digest types 1, 2 and 4 can be computed. A DS record of another
  type matches no key, so its child is bogus, and the explanation says why. A resolver would ignore it.
- An orphan beside a good DS record makes the child bogus, though resolvers need only the good one
  (RFC 4035, 5.2), and the explanation says so. So a zone in a double-DS rollover is bogus until that
  ends.
- The child of a bogus parent is bogus. So is one whose DS records all match, but none a usable key
  whose signature verified, whether the signatures failed or weren't checked.
- "Latest" goes by the probe's `observed_at`, and not by arrival. Of two at the same time, the worse
  label wins (bogus, then insecure), and then the one that arrived last.
- Nothing expires, so a zone that's no longer probed keeps its last label. Results show `observed_at`,
  and a filter can test it.
- Every observation has to give a registrar, and filters see the latest one's.
- `suffix = 'example.net'` matches example.net itself and every zone below it, at any depth, but not
  badexample.net.
- All operators see all observations. Filters are numbered from one counter, so an operator can tell
  from the gaps roughly how many others have been saved, though not by whom or what they say.
- Observations are never changed or deleted, and the database refuses anyone who tries. Each is
  labelled as it arrives, and keeps that label if the rule changes. So rules 1 to 3 are about the
  labels that are given now, and a zone is judged by a new rule when it's next observed.
- An observation may have 256 KiB. One dated over five minutes ahead of the server's clock is refused.
  One that's less far ahead counts by the time that it gives.
- A zone's name is ASCII (use the xn-- form), of letters, digits, `-`, `_` and `/`. Its case and a
  final dot are ignored, and it's shown without them. The root can't be observed.
  But `contains` and `starts_with` look in the name as it's shown, and keep a final dot, so
  `zone starts_with 'shop.'` doesn't match shopping.net.
- A registrar is compared exactly, so `north` isn't `North`. `contains`, `starts_with` and `like`
  ignore the case of ASCII letters.
- A filter that can't be applied is refused when it's saved. So is one that tests for equality with a
  zone, suffix, label, parent status or reason that can't exist.
- An operator may save 1,000 filters of 4,000 characters, each under a different name. A name or a
  registrar may have 100 characters.
- Results are in tree order: a zone, and then those below it. A download shows one moment. Pages may
  show different moments, but never repeat a zone.
- A download of over 256 MiB (more than a million zones) gets 422, and is never cut short. Pages
  have no such limit.
- Pages, summaries and downloads take turns. They use at most half of a server's database
  connections, and one operator's use at most an eighth (but at least one). The rest wait. A page or
  a summary gives up (503 or 504) after 30 seconds in all, and a download after five minutes.
- In a download, a cell that a spreadsheet would run as a formula or change as a number begins with `'`.
- A role does only its own job. The admin can't post observations or read results.
