# Reviews

## 2027-01-08, at cdd7545

**No bug found.** Everything below was run against the built server.

### What I tried

- **Forecast against cleanup:** 60 random stores of about 200 versions, with overlapping rules, tags, deletes and odd names. Forecasts in both orders matched a model of my own, in pages of several sizes. With the server killed during cleanup, nothing went early, and just what was forecast was left.
- **Input:** odd names, tags, headers and JSON, empty and repeated parameters, foreign, cut and forged cursors, and README.md's first examples.
- **Callers:** a stranger, a member changing the rules, and a key reused with another body. Also 16 callers at once on one key, one delete and one revision, and a download of a version while it's removed.
- **Damage:** an upload that's cut off or killed makes no version. A stored file that's cut short, altered or missing is never served as whole. A journal that's cut short after a clean stop is refused at startup.
- **Size:** on 30,000 of the largest versions under 100 rules, a page of `order=soonest` took at most 0.82 s. I also cleaned up names with 100,000 versions, and filled the memory.
- **Not tried:** a full disk, a clock that's set back, a 5 GiB file, and restoring a backup.

### For the owner to decide

README.md or NOTES.md allows each of these, but they could hurt a user. The worst is first.

1. **A stamp doesn't show that I saw what will go.** Upload `logs/a` twice and `exports/a` twice. Forecast a rule with an empty prefix and age 0 under `?prefix=logs/`, and enable it with that stamp. The answer is 200, and the old `exports/a` goes for good, though no page showed it. A write slips past too: upload `s` twice, and forecast age 0 with 2 newer versions, which keeps both. Upload `s` again and enable with the stamp, and version 1 goes. Should a stamp cover the prefix, or writes?
2. **An ordinary rule can leave a full server stuck.** With `STET_MEMORY=128M`, upload dated logs with 40-byte names until 507 (about 188,000). Enable README.md's rule for logs, and then change it to delete after 1 second with age 0. Both answer 200, but in 100 s no rule deleted anything, and uploads still got 507. Only the log says that cleanup is stuck. A restart cleared it, even with the same memory. Should `/rules` or `/healthz` say so?
3. **With `order=soonest`, a cursor from other rules can hide everything.** Upload `a`, `b` and `c` twice each, and take `next` from `limit=1` under age 5,000. Send it with age 10. The page is empty, though those rules take three versions, and sooner. Should that cursor give the first page?
4. **With `order=soonest`, an entry can come twice while cleanup runs.** Upload `logs/a` and `logs/b`, and enable delete 2 with age 1,000. Take a page of `limit=1`, and the next one 4 s later. Both have `logs/a`'s version, first for its delete and then for its removal. The stamps differ, so the listing did change, but rule 5 in NOTES.md ("however many entries fall due") reads as if it covers this.
5. **A deleted file can be kept for good.** Upload `k` four times and delete it. A rule that needs 3 newer versions never removes the last three, or the marker. That matters if deleting is meant to erase.
6. **One long history can hold up everyone's writes.** With 100,000 of the largest versions, under 100 rules that keep older ones longer, another upload waited 1.9 s for cleanup. NOTES.md says about a second for each batch.

Neither file mentions these two:

- `If-Match` on an upload or a delete, and `If-None-Match: *` on an upload, are ignored, so the write goes ahead. The older version is kept.
- A download says `accept-ranges: bytes`, but a plain `Range: bytes=1-2` gets 200 and the whole file. HTTP allows that, but it leaves no simple way to read the end of a large log.
