# Reviews

## 2027-01-07, of e5b26c6

**No bug was found.** This is what was tried, on the built server:

- **Input:** README.md's walk-through; empty, repeated, misnamed and nameless parts; UTF-16, stray quotes,
  odd line ends and a file pasted twice; 8 MB of blank lines, spaces, bars or quotes (each under 0.2 s);
  withdrawing every lot and bringing it back; labels and owners that look like numbers or formulas.
- **A stranger:** reading another's lodgement and files, another caller's `?from=`, a registrar who dismisses
  themselves, and a surveyor who's made an examiner and approves their own.
- **Repeats, races and restarts:** 12 callers sent about 20,000 keyed resubmissions, requisitions and
  approvals to 60 lodgements of 20 parcels, through 21 kills. Every lot, source, status and original
  matched a separate model. Nothing was lost or saved twice, and no parcel was approved twice.
- **Size:** 18,000 lodgements of one parcel had the right counts and pages, and slowed no read. A page of
  50 lodgements of 5,000 lots took 0.1 to 0.4 s, and up to 8 s with 16 callers asking at once. An account
  at its 100 MiB quota held about 95 MiB once idle, and about 170 MiB just after the largest uploads.
- **Damage:** an original that's cut or altered on disk gets 503. A second server on the same data won't
  start. Nor will one whose journal was cut after a clean stop. If it's cut after a kill, the server logs
  that and starts with what's left.

### For the owner to decide

README.md or NOTES.md names each of these gaps, and each could hurt a user. The worst is first.

1. **One title can be approved twice under two spellings.** Both of `CT 12/345` and `CT 12-345` were
   approved. So were `CT 7/1` and `СТ 7/1` (Cyrillic), which look the same, `CT12` and `ＣＴ１２`, and
   `İZMİR 12` and `İzmir 12`, which differ only in Turkish case.
2. **Two titles can count as one, and the second is then barred for good.** Once `DP 1 23` was approved,
   `DP 12 3` got `parcel_taken`. So did a parcel that differed only in a private-use character (U+E000
   and U+E001), though README.md says that only case, spaces and invisible characters are ignored.
3. **The merged schedule changes some owners' names.** `True` is downloaded as `'True`, `@Home Ltd` as
   `'@Home Ltd`, and `Tan,-Jones` as `Tan,'-Jones`. NOTES.md doesn't mention the first, or a `'` inside a
   cell. Resubmitting that download stored all three with the `'`, and was `accepted` with no warning.
   A label such as `1-1` or `01` comes back as an extra lot, which is at least reported.
4. **Anyone who joins can fill the disk.** 200 one-line corrections of the largest lodgement took 36 s
   and 2.7 GB, and cost about 1% of the account's quota.
5. **A surveyor at their quota can never answer a requisition.** A one-line correction gets 403
   `over_quota`, and nothing frees the quota. The only way out is to raise it for every account.
6. **Two lots can have labels that look the same.** A bundle with `Lot 1` and `Lоt 1` (Cyrillic `о`), each
   with its own owner, was `accepted`. So were the owners `ditto` and `ʺ` (U+02BA).
7. **A surveyor isn't told that another has lodged their parcel, though the ticket asks for that.** Bob
   lodged a parcel that was already approved for Ann, and got `accepted` with a count of 0. This is the
   open question in NOTES.md.
