# Notes

## Open questions

SPEC.md leaves these open. Where an answer could lose data, it's the one that keeps more.

- **Does a deletion marker count as a newer version?** No. Only stored content counts, so a rule that asks for three newer versions keeps a deleted file's last three for good.
- **Does a newer version count once cleanup has removed it?** No, nor does one that's due at the same instant. So one removal can save an older version.
- **Does a rule disagree about a version that it doesn't match?** No, it has no say. A version that no rule matches is kept.
- **Which deletions trigger others?** Removing the last version behind a deleted file's marker removes the marker too, if a rule matches the marker.

## Rules that must always hold

1. Overwriting or deleting a file never loses or changes an older version. Only cleanup removes one, and only under an enabled rule that matches it.
2. Cleanup never changes what a name shows: my current file stays, and my deleted file doesn't come back.
3. When rules disagree about a version, the one that keeps it longer wins.
4. With no further writes, cleanup removes exactly what the forecast named, and nothing before its time.
5. Paging through an unchanged listing returns every entry once, in order.
6. Only an administrator changes the rules, and never over a change that they haven't seen.

## Other rules

- A name has up to 1,024 bytes of UTF-8, with no ASCII control characters, and no segment that's empty, `.` or `..`.
- Names, prefixes and tags are compared and sorted byte for byte. The prefix `logs` matches `logs2/a`, so write `logs/` for a folder.
- A file may have 5 GiB. Only the disk and the memory limit the total, and every version's details are held in memory.
- A name that has 100,000 versions, counting markers, refuses uploads with 409 until cleanup removes some. It can still be deleted.
- A version or a rule has up to 10 tags of up to 128 bytes. A version's are set by its upload, and aren't inherited by the next.
- A marker has the tags of the version that it replaced. Once it's replaced itself, rules treat it like any other version.
- Downloading or deleting a deleted file answers 404 `deleted`, and adds no second marker.
- An upload, a download or a delete with an unknown query parameter answers 400.
- A write that repeats an `idempotency-key` header gets the first response, and makes no second version.
- There may be 100 rules, each with its own name. An age may be up to a thousand years, which is how to hold versions for good.
- Removals happen in the order that the versions became old enough, even if the rules were enabled later or the server was down. If one is already due, its `removed_at` is the time of the forecast.
- Cleanup runs about a second after a removal is due, or later if it has a backlog. Until then the version can be read, and new rules can save it.
- Versions are ordered by when they were written, and ages go by the server's clock.
- A page may be shorter than its `limit` if its entries are large. A cursor that isn't from the same listing gives the first page.
