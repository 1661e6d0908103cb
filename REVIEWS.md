# Reviews

## 2027-01-08, at cdd7545

**No bug found.** Everything below was run against the built server.

### What I tried

- **Forecast against cleanup:** 60 random stores of about 200 versions, with overlapping rules, tags, deletes and odd names. Forecasts in both orders matched a model of my own, in pages of several sizes. With the server killed during cleanup, nothing went early, and just what was forecast was left.
- **Input:** odd names, tags, headers and JSON, empty and repeated parameters, foreign, cut and forged cursors, and README.md's first examples.
- **Callers:** a stranger, a member changing the rules, and a key reused with another body. Also 16 callers at once on one key, one delete and one revision, and a download of a version while it's removed.
- **Damage:** an upload that's cut off or killed makes no version. A stored file that's cut short, altered or missing is never served as whole. A journal that's cut short after a clean stop is refused at startup.
- **Size:** on 30,000 of the largest versions under 100 rules, a page of `order=soonest` took at most 0.82 s. I also cleaned up names with 100,000 versions, and filled the memory.
- **Not tried:** a full disk, a clock that's set back, a 5 GiB file, and restoring a backup.

### For the owner to decide

README.md or NOTES.md allows each of these, but they could hurt a user. The worst is first.

1. **A stamp doesn't show that I saw what will go.** Upload `logs/a` twice and `exports/a` twice. Forecast a rule with an empty prefix and age 0 under `?prefix=logs/`, and enable it with that stamp. The answer is 200, and the old `exports/a` goes for good, though no page showed it. A write slips past too: upload `s` twice, and forecast age 0 with 2 newer versions, which keeps both. Upload `s` again and enable with the stamp, and version 1 goes. Should a stamp cover the prefix, or writes?
2. **An ordinary rule can leave a full server stuck.** With `STET_MEMORY=128M`, upload dated logs with 40-byte names until 507 (about 188,000). Enable README.md's rule for logs, and then change it to delete after 1 second with age 0. Both answer 200, but in 100 s no rule deleted anything, and uploads still got 507. Only the log says that cleanup is stuck. A restart cleared it, even with the same memory. Should `/rules` or `/healthz` say so?
3. **With `order=soonest`, a cursor from other rules can hide everything.** Upload `a`, `b` and `c` twice each, and take `next` from `limit=1` under age 5,000. Send it with age 10. The page is empty, though those rules take three versions, and sooner. Should that cursor give the first page?
4. **With `order=soonest`, an entry can come twice while cleanup runs.** Upload `logs/a` and `logs/b`, and enable delete 2 with age 1,000. Take a page of `limit=1`, and the next one 4 s later. Both have `logs/a`'s version, first for its delete and then for its removal. The stamps differ, so the listing did change, but rule 5 in NOTES.md ("however many entries fall due") reads as if it covers this.
5. **A deleted file can be kept for good.** Upload `k` four times and delete it. A rule that needs 3 newer versions never removes the last three, or the marker. That matters if deleting is meant to erase.
6. **One long history can hold up everyone's writes.** With 100,000 of the largest versions, under 100 rules that keep older ones longer, another upload waited 1.9 s for cleanup. NOTES.md says about a second for each batch.

Neither file mentions these two:

- `If-Match` on an upload or a delete, and `If-None-Match: *` on an upload, are ignored, so the write goes ahead. The older version is kept.
- A download says `accept-ranges: bytes`, but a plain `Range: bytes=1-2` gets 200 and the whole file. HTTP allows that, but it leaves no simple way to read the end of a large log.

## 2027-01-08, second review, at c952ca1

**No bug found.** I looked where the first review didn't, and ran everything against the built server.

### What I tried

- **Upgrade:** a store written before rules could delete (cd8c000), and killed with removals ahead, kept its bytes, forecast, stamp and idempotency keys, and cleanup finished as forecast. Once a rule had deleted a file, the older build refused the data and left it whole.
- **Copies:** a stopped store's copy starts with the same versions, also through a link. A second server on the same folder is refused. In a copy whose journal is newer than its files, the missing ones get 503, and never another file's bytes.
- **Failing writes:** under a limit on file size, uploads got 507 and made no version. Cleanup ended as forecast.
- **A 5 GiB file,** with 128 MB of memory: it downloads whole, resumes past 4 GiB, and gives its disk space back when it's removed. One more byte gets 413. A crash after a large cleanup left no stray files.
- **Slow callers:** 900 stalled uploads held nobody up. An upload and a download that each took 100 s came through whole, while the memory filled and cleanup cleared it.
- **Changing the rules under pressure:** a pause in the middle of a cleanup stopped it at once. A pause and a hold were accepted even on a server too full for an administrator's delete.
- **Input:** cursors for the longest names in escaped and four-byte characters, the text `null`, huge counts, other spellings of `/rules`, partial uploads, and control characters in a rule's name.
- **Still not tried:** a disk that's really full, a clock that's set back, and Stet's backup tool, which this toolchain doesn't have.

### For the owner to decide

None of these breaks a stated rule, but the first four lose data for good. The worst is first.

1. **Adding a hold can remove a version that was to be kept.** Upload `a` with the tag `x`, then with `y`, and then with none. Enable `x` (tag `x`, age 6, 2 newer versions) and `y` (tag `y`, age 4). The forecast keeps version 1, and so does cleanup if it's left alone. But add a thousand-year hold on `y` straight away, and version 1 goes, since version 2 now counts as newer. That follows from NOTES.md, yet README.md suggests adding "a hold in a hurry" with no forecast. Should it say to pause first?
2. **A hold that can never match is accepted.** Upload `logs/legal/a`. Enable a rule for `logs/` (delete 1, age 0), and a hold with the prefix `/logs/legal/`. The answer is 200, and the file goes. No name can start with a slash, so should such a prefix be refused?
3. **Lifting a hold leaves no time to get a file back.** Upload `a`, and enable a rule with delete 1 and age 3 beside a hold. Drop the hold 5 s later. Within 1.5 s, `a` is gone altogether, since its age ran while it was held. README.md warns of this for a new rule, but not for lifting a hold.
4. **`?tag=audit,hold` makes one tag,** so a hold on `hold` didn't protect that file. A stored version's tags can't be corrected either.
5. **Idempotency keys can fill the memory of a nearly empty store.** With `STET_MEMORY=128M` and a rule of age 0, two callers overwrote 50 files, with a new key each time. After about 151,000 uploads, keyed ones kept getting 507 on and off, with only 51 versions stored. Each caller was under the 100,000 keys a day that NOTES.md allows. No rule frees a key, and NOTES.md doesn't say that they take memory.
6. **A slow upload wins over later writes.** Begin uploading `o`, upload it again and delete it, and then finish the first upload. `o` is back, with the content that was sent first.

Two small things that neither README.md nor NOTES.md mentions:

- A wrong `Content-MD5` or `Content-Digest` on an upload is ignored. The answer's `sha256` is the only check.
- The names `a\..\b` and `a/..;x/b` fit NOTES.md's rule for a name, but get 400 `odd_path`, even when escaped.
