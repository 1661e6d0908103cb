# Notes

## Rules that must always hold

1. Overwriting or deleting a file never loses or changes an older version. Only cleanup removes one, and only under an enabled rule that matches it.
2. Cleanup deletes my file only once every rule that matches it says that it's old enough, and changes what a name shows in no other way: any other current file stays, and my deleted file doesn't come back.
3. When rules disagree about a version, the one that keeps it longer wins.
4. With no further writes, cleanup deletes and removes exactly what the forecast named, however late it runs, and nothing before its time. If I enable rules with their forecast's stamp, and nobody has written since that forecast, that holds whatever the old rules were. Only for rules enabled without a stamp does a delete or a removal under other rules count as a write.
5. Outside a forecast's prefix, rules enabled with its stamp change neither what goes nor when.
6. A prefix's stamp changes whenever cleanup deletes a file or removes a version or a marker, and at nothing else. It never goes back to an earlier value.
7. While nobody writes and the stamp stays the same, paging returns every entry once, in order. With `order=soonest`, that holds however many entries fall due while I page.
8. A forecast's entry has the same fate in either order.
9. With `order=soonest`, no entry under my prefix has an earlier time than the first that I'm shown.
10. Only an administrator changes the rules, and never over a change that they haven't seen.
11. A rule's prefix is accepted exactly if some valid name starts with it.
12. A query parameter, or a condition on an upload or a delete, is obeyed or refused, and a refused request changes nothing. The one exception is a cursor that isn't from the same listing, which gives the first page. A condition is an `If-None-Match`, `If-Match` or `If-Unmodified-Since` header, even an empty one.
13. A version's `created_at` is the time of its write, and its `replaced_at` is that of the next. The one exception is a rule's delete, where the marker's `created_at` and the hidden version's `replaced_at` are the moment that it was due.
14. A full server that's within README.md's limits removes what's due, with no restart. If one does get stuck, README.md's remedy clears it, and nothing that the rules keep is lost.

## Other rules

### Files

- A name has up to 1,024 bytes of UTF-8, with no ASCII control characters, and no segment that's empty, `.` or `..`.
- Names, prefixes and tags are compared and sorted byte for byte. The prefix `logs` matches `logs2/a`, so write `logs/` for a folder.
- A file may have 5 GiB. Only the disk and the memory limit the total, and every version's details are held in memory.
- A name that has 100,000 versions, counting markers, refuses uploads with 409 until cleanup removes some. It can still be deleted, by a caller or by a rule.
- An upload is the file itself. A multipart form, or a body with a `content-encoding`, gets 415.
- A version or a rule has up to 10 tags of up to 128 bytes, and a rule's may have commas. A version's are set by its upload, and aren't inherited by the next.
- A marker has the tags of the version that it replaced. Once it's replaced itself, rules treat it like any other version.
- Downloading or deleting a deleted file answers 404 `deleted`, and adds no second marker.

### Requests

- A query parameter's name is compared, and named in a refusal, once its escapes are decoded. An unknown one is refused ahead of a bad value or a body that isn't valid, but a body that's too large gets 413 first.
- A write that repeats an `idempotency-key` header within a day gets the first response, and makes no second version. A different write under the same key gets 409, and a caller may use 100,000 keys a day.
- A page may be shorter than its `limit` if its entries are large.

### Rules and stamps

- There may be 100 rules, each with its own name. An age may be up to a thousand years. So may `delete_after_seconds`, which is at least 1. Null there is the same as leaving it out, and `/rules` shows it only where it's set.
- A rule that's stored with a prefix that no name starts with matches nothing. The next edit has to mend it or drop it.
- A deletion marker doesn't count as a newer version. Only stored content does, so a rule that asks for three newer versions keeps a deleted file's last three for good.
- A newer version doesn't count once cleanup has removed it, nor if it's due at the same instant. So one removal can save an older version.
- A marker's `deleted_by_rule` names the matching rule with the longest `delete_after_seconds`, or the first listed of equals. It never changes, even if that rule does.
- `POST /forecast` ignores a stamp's value, but answers 400 if it isn't a text, as `PUT /rules` does.
- For a stamp's prefix, a rule has changed if any of its fields has, even its name or the order of its tags.
- A stamp only means something to the store that gave it. Restoring a backup takes the stamp back too, so forecast again afterwards.

### Forecasts

- If a removal is already due, its `removed_at` is the time of the forecast, and so are a `deletion`'s `at` and `marker_removed_at`.
- The `why.rules` of a file that will be deleted are those that decide its removal. The rule that deletes it is in `deletion` and `why.text`.
- With `order=soonest`, entries that are overdue at the first page show the same time, so they come by name, and not by how overdue they are. One that falls due while I page stays on the page that it would have been on. Each page shows a time that's past as its own, and lists the entries that show it by name.
- A cursor belongs to its order and its prefix, but not to the rules. So under other rules, it goes on from the same place.
- On a store of 30,000 versions, a page with `order=soonest` comes within a second. Each page plans every file under its prefix, so a larger store takes longer.

### Cleanup

- Ages go by the server's clock. Removals happen in the order that the versions became old enough, even if the rules were enabled later or the server was down.
- Cleanup runs about a second after a delete or a removal is due, or later if it has a backlog. Until then the version can be read, new rules can save it, and an upload can save the file from its delete.
- Other writes wait while cleanup plans a file, which it does again for every 250 removals. For the longest history, that can take about a second each time.

### A full server

- A member's deletes get 507 whenever uploads do. An administrator can still delete files, and a forecast may need a smaller `limit`.
- Where there's no room to schedule a file, a removal there is late: cleanup first looks 10 seconds after the rules change, and again a minute after each round of the files. If the store was already stuck under an older build, that begins at the next change of rules.
- A rule's delete comes out of the store's reserve. The store gives cleanup a little less of that than an administrator, so as it runs out, a delete may wait where one by hand would work, above all if the file has long tags. A file that's past both waits goes in one step, which needs no room for its marker.
- If 70% of the memory is in use when the rules change or the server starts, cleanup first goes round the files that have a removal due, and other deletes wait until it has.
- Once 79% of the memory is in use, cleanup only removes or deletes in files that have a removal due. It goes round all the files for those, with a minute between rounds. Other deletes go on when a round has ended and memory is back under 79%, and their markers are still dated when they were due.
