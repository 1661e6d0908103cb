# Notes

## Open questions

SPEC.md leaves these open. Where an answer could lose data, it's the one that keeps more.

- **Does a deletion marker count as a newer version?** No. Only stored content counts, so a rule that asks for three newer versions keeps a deleted file's last three for good.
- **Does a newer version count once cleanup has removed it?** No, nor does one that's due at the same instant. So one removal can save an older version.
- **Does a rule disagree about a version that it doesn't match?** No, it has no say. A version that no rule matches is kept.
- **Which deletions trigger others?** Removing the last version behind a deleted file's marker removes the marker too, if a rule matches the marker.

## Rules that must always hold

1. Overwriting or deleting a file never loses or changes an older version. Only cleanup removes one, and only under an enabled rule that matches it.
2. Cleanup never changes what a name shows: my current file stays, and my deleted file doesn't come back.
3. When rules disagree about a version, the one that keeps it longer wins.
4. With no further writes, cleanup removes exactly what the forecast named, and nothing before its time.
5. Paging through an unchanged listing returns every entry once, in order.
6. Only an administrator changes the rules, and never over a change that they haven't seen.
