# Reviews

Each review describes the commit that it names. The owner has since decided every finding:

- **Fixed:** sending back the merged schedule (the first review's gap 3), an examiner with an email
  address (the second's bug 1), and a registrar's password and replacement (its gap 1).
- **Settled as the service behaves,** and stated in README.md: `DP 1 23` and `DP 12 3` are one parcel, a
  surveyor isn't told of another's lodgement, a page may be short, and an upload may get 503.
- **Every other gap stays as a known limit.**

## 2027-01-07, of e5b26c6

**No bug was found.** This is what was tried, on the built server:

- **Input:** README.md's walk-through; empty, repeated, misnamed and nameless parts; UTF-16, stray quotes,
  odd line ends and a file pasted twice; 8 MB of blank lines, spaces, bars or quotes (each under 0.2 s);
  withdrawing every lot and bringing it back; labels and owners that look like numbers or formulas.
- **A stranger:** reading another's lodgement and files, another caller's `?from=`, a registrar who dismisses
  themselves, and a surveyor who's made an examiner and approves their own.
- **Repeats, races and restarts:** 12 callers sent about 20,000 keyed resubmissions, requisitions and
  approvals to 60 lodgements of 20 parcels, through 21 kills. Every lot, source, status and original
  matched a separate model. Nothing was lost or saved twice, and no parcel was approved twice.
- **Size:** 18,000 lodgements of one parcel had the right counts and pages, and slowed no read. A page of
  50 lodgements of 5,000 lots took 0.1 to 0.4 s, and up to 8 s with 16 callers asking at once. An account
  at its 100 MiB quota held about 95 MiB once idle, and about 170 MiB just after the largest uploads.
- **Damage:** an original that's cut or altered on disk gets 503. A second server on the same data won't
  start. Nor will one whose journal was cut after a clean stop. If it's cut after a kill, the server logs
  that and starts with what's left.

### Gaps

README.md or NOTES.md names each of these gaps, and each could hurt a user. The worst is first.

1. **One title can be approved twice under two spellings.** Both of `CT 12/345` and `CT 12-345` were
   approved. So were `CT 7/1` and `СТ 7/1` (Cyrillic), which look the same, `CT12` and `ＣＴ１２`, and
   `İZMİR 12` and `İzmir 12`, which differ only in Turkish case.
2. **Two titles can count as one, and the second is then barred for good.** Once `DP 1 23` was approved,
   `DP 12 3` got `parcel_taken`. So did a parcel that differed only in a private-use character (U+E000
   and U+E001), though README.md says that only case, spaces and invisible characters are ignored.
3. **The merged schedule changes some owners' names.** `True` is downloaded as `'True`, `@Home Ltd` as
   `'@Home Ltd`, and `Tan,-Jones` as `Tan,'-Jones`. NOTES.md doesn't mention the first, or a `'` inside a
   cell. Resubmitting that download stored all three with the `'`, and was `accepted` with no warning.
   A label such as `1-1` or `01` comes back as an extra lot, which is at least reported.
4. **Anyone who joins can fill the disk.** 200 one-line corrections of the largest lodgement took 36 s
   and 2.7 GB, and cost about 1% of the account's quota.
5. **A surveyor at their quota can never answer a requisition.** A one-line correction gets 403
   `over_quota`, and nothing frees the quota. The only way out is to raise it for every account.
6. **Two lots can have labels that look the same.** A bundle with `Lot 1` and `Lоt 1` (Cyrillic `о`), each
   with its own owner, was `accepted`. So were the owners `ditto` and `ʺ` (U+02BA).
7. **A surveyor isn't told that another has lodged their parcel, though the ticket asks for that.** Bob
   lodged a parcel that was already approved for Ann, and got `accepted` with a count of 0.

## 2027-01-07, of 528afe9

This looked where the review above didn't. **It found two bugs,** of which the second is minor.

### Bugs

1. **Someone who joins with an email address can never be made an examiner.**
   - **Input:** `POST /join` with `{"name":"eve@example.org","password":"a long password"}`, which gets 200.
     Then the registrar sends `PUT /examiners/eve@example.org`.
   - **Right answer:** 204, and Eve is an examiner. README.md says that anyone who joins is a surveyor and
     that the registrar appoints examiners by name, and it rules out no name. A work address is an ordinary
     one to choose. If it isn't allowed, the join should be refused.
   - **What it did:** 404 `not_found`, as if there were no such account, though she can log in and lodge.
     She then gets 404 for a surveyor's lodgement, and 403 `not_an_examiner` for its approval. Sending
     `%40` or her id, or restarting, doesn't help, and `DELETE` gets 404 too. No route renames an account,
     so she has to join again. `eve@home` and `Eve.Ng@Registry.gov` also got 404, while `eve.ng`, `@eve`,
     `Eve Ng` and `李明` were appointed.
2. **A page of a lot's history can be short though it isn't the last.**
   - **Input:** lodge `Lot 1`. Resubmit four times a schedule whose 5,000 rows are all `Lot 1,100,Iris Tan`,
     as if the label had been filled down, and then once with just `Lot 1,100,Jon Reyes`. Ask for
     `GET /lodgements/:id/history?lot=Lot+1`.
   - **Right answer:** all six uploads, since a page holds 50 and README.md says that "only the last is
     short".
   - **What it did:** it gave uploads 1 to 4, and a `next`. Following that gives 5 and 6, so only a client
     that stops at a short page misses the correction. With 400 such rows of 1,000-byte owners in each
     upload, a page had three entries.

### What else was tried

All of this gave the right answers, on the built server unless it says otherwise.

- **Older data:** from builds of 7c00ace, 9097ce4 and a8940de, opened after a kill. The first's lots and
  originals were unchanged, the counts were right, and an earlier approval of a 200-byte parcel still
  barred another. 9097ce4 refused data that had an approval, and left it whole.
- **No room:** with a limit on file size standing in for a full disk, uploads got 507, and once it was
  lifted their retries were saved once. Near `STET_MEMORY`, the largest uploads got 503, where README.md
  says 507. Reads, examination and a restart still worked. Retries and refusals used up no file quota.
- **The clock,** in a simulated scene: set back four days around a power loss, and then forward 400.
  "Newest first", a key and the originals all held.
- **Size:** one upload answered 5,000 requisitions on the largest lodgement in 0.4 s, and another answered
  30,000 in 1.2 s. The largest bundles of Hangul, combining marks or tabs took under 0.4 s. 24 callers
  sent the largest at once, and none was refused.
- **Input:** 8,000 generated schedules against their known lots and problem lines; 3,675 characters in
  another case or decomposed, of which only the Turkish `ı` and `I` didn't match; a form cut short at each
  byte; one file as both plan and schedule; odd file names, encodings, keys, queries and JSON; a resumed
  download; and a copy of the data, reached through a link.

### Gaps

These are besides the seven above, and the worst is first.

1. **A registrar's password can't be changed, and a registrar can't be removed.** After a restart with a new
   `REGISTRAR_PASSWORD`, the old one still logged in and the new one got 401. A new `REGISTRAR_NAME` added a
   second registrar, who got 403 `outranked` for dismissing the first. The first's token still approved a
   lodgement and appointed an examiner. So a leaked password, or a registrar who leaves, keeps the power to
   approve for good. Nor can anyone else change a password. README.md and NOTES.md say none of this.
2. **What an older release let in can be approved, with no warning.** 7c00ace accepted `Lot 1` beside the
   same label with a soft hyphen, whose owner was `-`. Today that form gets 422, but the stored lodgement was
   still `accepted`, and was approved. NOTES.md says that stored lodgements aren't checked again.
3. **A retry across an upgrade can be told that it's another request.** A keyed resubmission that 7c00ace
   saved, with its schedule before its plan, got 409 `key_reused` when the same bytes were sent again. A
   client that then takes a new key saves it twice. 4d7173e's message owns to this, but NOTES.md says that
   keys don't expire and that the order of parts doesn't count.
