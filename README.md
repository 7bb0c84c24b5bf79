# Survey plan lodgement uploads

This is an HTTP service for a land registry's intake. When land is subdivided, a surveyor uploads the
plan with its lot schedule, is told of every disagreement by lot, and resubmits just the lots that need
correcting. Examiners download the merged schedule, fetch any original upload, raise requisitions (which
ask for a correction or an explanation) and approve the lodgement. SPEC.md has the brief, and NOTES.md
has the rules that must always hold and the finer points.

## A first lodgement

Run these in one shell, from the project's folder. They build the server, start it in an empty folder,
and define two helpers for signing in.

```sh
stet build
SERVER=$PWD/tmp/main URL=http://127.0.0.1:8080
cd "$(mktemp -d)"
REGISTRAR_NAME=registrar REGISTRAR_PASSWORD='choose a password' "$SERVER" > server.log 2>&1 &
curl -s --retry 5 --retry-connrefused $URL/healthz > /dev/null

field() { sed -E "s/.*\"$1\":\"([^\"]*)\".*/\1/"; }
enter() { curl -s $URL/$1 --json "{\"name\":\"$2\",\"password\":\"$3\"}" | field token; }
```

Ann joins, which makes her a surveyor. She lodges a plan, and a schedule with a slip in Lot 2's area.

```sh
ANN="Authorization: Bearer $(enter join ann 'a long password')"
printf 'LOT | Lot 1 | 45000 | M1 M2 M5 M6\nLOT | Lot 2 | 55000 | M2 M3 M4 M5\n' > plan.txt
printf 'label,area_dm2,owner\nlot 1,45000,Iris Tan\nLOT  2,50500,Jon Reyes\n' > lots.csv
curl -s $URL/lodgements -H "$ANN" -F parcel='CT 12/345' -F parent_area_dm2=100000 \
  -F plan=@plan.txt -F schedule=@lots.csv | tee receipt.json
ID=$(field id < receipt.json)
```

Her receipt lists what disagrees. It comes on one line, and your `id` will differ.

```json
{
  "id": "0668a13e0a0f71385254dd20852fb323", "upload": 1, "status": "needs_correction",
  "stage": "with_surveyor", "same_parcel_count": 0,
  "disagreements": [
    {
      "lot": "Lot 2", "kind": "areas_differ",
      "message": "The schedule's area for this lot isn't the plan's.",
      "plan_areas_dm2": [55000], "schedule_areas_dm2": [50500]
    },
    {
      "lot": null, "kind": "schedule_total",
      "message": "The schedule's lots add up to 95500 dm², and the parent parcel is 100000 dm².",
      "plan_areas_dm2": [100000], "schedule_areas_dm2": [95500]
    }
  ]
}
```

She resubmits that one lot, and the next receipt says `accepted`.

```sh
printf 'label,area_dm2,owner\nLot 2,55000,Jon Reyes\n' > fix.csv
curl -s $URL/lodgements/$ID/uploads -H "$ANN" -F schedule=@fix.csv
```

Eve joins, and the registrar appoints her as an examiner. She downloads the merged schedule.

```sh
EVE="Authorization: Bearer $(enter join eve 'another password')"
REGISTRAR="Authorization: Bearer $(enter login registrar 'choose a password')"
curl -s -X PUT $URL/examiners/eve -H "$REGISTRAR"
curl -s $URL/lodgements/$ID/schedule.csv -H "$EVE"
```

Its last two columns say which upload supplied each lot.

```csv
label,area_dm2,owner,plan_upload,schedule_upload
Lot 1,45000,Iris Tan,1,1
Lot 2,55000,Jon Reyes,1,2
```

Eve finds the lodgement in her queue, fetches the schedule that Ann first sent, and raises a
requisition. Ann answers it with a third upload, and Eve clears it and approves. The last line stops
the server.

```sh
curl -s "$URL/lodgements?stage=with_examiner" -H "$EVE"
curl -s $URL/lodgements/$ID/uploads/1/schedule -H "$EVE"
curl -s $URL/lodgements/$ID/requisitions -H "$EVE" --json '{"lot":"Lot 2","text":"Full name?"}'
printf 'label,area_dm2,owner\nLot 2,55000,Jonathan Reyes\n' > fix.csv
curl -s $URL/lodgements/$ID/uploads -H "$ANN" -F schedule=@fix.csv
curl -s -X POST $URL/lodgements/$ID/requisitions/1/clear -H "$EVE"
curl -s $URL/lodgements/$ID/approval -H "$EVE" --json '{"upload":3}'
kill $!
```

## The files

Both are UTF-8, and areas are whole square decimetres, in digits alone.

- **The plan** has a line `LOT | label | area | boundary marks` for each lot. Blank lines, and lines
  that begin with `#`, are skipped. Lines end with LF or CR LF.
- **The schedule** is comma-separated, with the headings `label`, `area_dm2` and `owner` in any
  order. Other columns are ignored. Blank rows, such as `,,`, are skipped, also above the headings, and
  a problem's `line` counts from the top of the file. A row is one line, so a cell with a line break
  (LF, CR, VT, FF, NEL, U+2028 or U+2029) is refused, quoted or not, even in a heading, an ignored
  column or a blank row.
- **A downloaded schedule can be sent back.** The download puts a `'` in a label or an owner that a
  spreadsheet would run or convert, as in `'007`, `'True` and `Tan,'-Jones`. A schedule with both of its
  extra headings, `plan_upload` and `schedule_upload`, counts as a download, even if it's been edited.
  Those marks come off its labels and owners before any other rule or limit applies. Every other
  schedule is read as written, so **the marks stay if either column is removed.**
- **An owner** needs a visible letter or digit, of any script. So a ditto mark or a dash is refused,
  and a word such as "ditto" is taken as written.
- **An owner or a parcel,** once trimmed, can't have a line break, any other control character but a
  tab, or a direction override (U+202D, U+202E). A bad parcel gets 400.
- **An invisible character,** such as a zero-width space or one for private use, is refused in a label.
  An owner, a parcel or a lot's marks may have any that isn't barred above, since some names need
  them, but each needs something visible too.

A form may have 8 MiB and 1,000 parts, and each `withdraw` is a part. A part's headers may have 8,192
bytes, and so may any text before the first part. Any request but an upload may have 65,536 bytes. Past
those, it gets 413 `too_large`. A file's name may have 255 bytes, a schedule's row 200 cells, a lodgement
5,000 lots, a label 100 bytes and an owner 1,000. A refusal's message gives the limit that was passed.

## Routes

| Route | What it does |
|-|-|
| `POST /join`, `/login`, `/logout` | Accounts. The first two take a `name` and a `password`, and give a bearer `token` |
| `PUT`, `DELETE /examiners/:name` | The registrar appoints or dismisses an examiner, by the name that they joined under, percent-encoded |
| `POST /lodgements` | Lodges the fields `parcel` and `parent_area_dm2`, and the files `plan` and `schedule` |
| `POST /lodgements/:id/uploads` | Resubmits any of `plan`, `schedule`, and a field `withdraw` for each label to remove |
| `GET /lodgements` | A surveyor's own lodgements, or all of them for an examiner, newest first. `?stage=` keeps one stage, and a blank or unknown one gets 400 |
| `GET /lodgements/:id` | Its status, stage, approval, disagreements and lots, with the upload that supplied each, and the parcel's other lodgements |
| `GET /lodgements/:id/schedule.csv` | The merged schedule, or 409 while the lodgement needs correction |
| `GET /lodgements/:id/uploads` | Its uploads, oldest first |
| `GET /lodgements/:id/uploads/:number/plan`, `…/schedule` | An original file |
| `GET /lodgements/:id/history?lot=LABEL` | Each upload that named this lot, and what it said |
| `POST /lodgements/:id/requisitions` | An examiner raises one, from JSON with `text` and an optional `lot` |
| `GET /lodgements/:id/requisitions` | Its requisitions, oldest first |
| `POST /lodgements/:id/requisitions/:number/clear` | An examiner clears one, for good |
| `POST /lodgements/:id/approval` | An examiner approves, from JSON with `upload`, the last one that they saw |
| `GET /healthz` | Whether the server is up |

A list comes in pages of up to 50 (`?limit=`), so pass its `next` as `?from=`. A page of large
entries may be short, so only a null `next` marks the end. An upload that can't be read or merged gets
422 with its `problems`, and nothing is saved. Send an `Idempotency-Key` header with an upload or a
requisition to make it safe to retry.

A disagreement's `kind` is `not_on_plan`, `not_scheduled`, `repeated_on_plan`,
`repeated_on_schedule` or `areas_differ`. It's `plan_total` or `schedule_total`, with no lot, if that
document doesn't add up to the parent parcel.

## Examination

Any examiner, including the registrar, may raise, clear and approve, except on what they lodged
themselves (403 `own_lodgement`). A surveyor gets 403 `not_an_examiner`. Dismissing an examiner undoes
nothing.

- **A requisition's** `text` follows an owner's rules, and its `lot` has to be on the plan or the
  schedule. Its `state` is `open` until the next upload that lists or withdraws that lot makes it
  `answered`, or any upload if it has no lot. An examiner makes it `cleared`, from either state.
- **An approval** gets 409 with the first `error` that applies: `approved` if it's approved already,
  `stale` if that isn't the last upload, `needs_correction`, `uncleared` if a requisition isn't
  cleared, and `parcel_taken` if another lodgement of the parcel is approved, whose id is in the message.
- **Approval is final.** A resubmission or a new requisition then gets 409 `approved`. A retry of one
  that was saved earlier still gets 200.
- **A mistaken approval isn't put right in this service.** An approval of the wrong plan, or of a
  mistyped parcel, bars that parcel for good: no other lodgement of it can ever be approved.
- **A lodgement's `stage`** is `approved` once it is. Before that, it's `with_surveyor` if it needs
  correction or has an open requisition, and otherwise `with_examiner`.

## Other lodgements of a parcel

A receipt, a lodgement and a list's entry have `same_parcel_count`, the number of other lodgements of
that parcel, at any stage. `GET /lodgements/:id` also has `same_parcel`, which lists the first 20 of
them, each with its `id`, `surveyor`, `parcel`, `lodged_at` and `stage`. An approved one comes first,
and the rest follow newest first. Both tell how things stand now, also on an approved lodgement and in
a retry's receipt, and neither changes a status, a stage or a refusal.

**An examiner is shown everyone's, and a surveyor only their own.** A surveyor isn't told that someone
else has lodged their parcel, or had it approved, so their count of 0 doesn't mean that nobody has.

**Other spellings of one title aren't caught.** Parcels are compared ignoring only case, spaces and
the invisible characters that a label can't have, which include those for private use. So `CT 12/345`,
`CT 12-345` and `CT 012/345` are three parcels. Each can be approved, and none lists the others. The
same goes for titles that only look alike, as with Cyrillic or full-width letters, and for those that
differ in Turkish case, such as `İZMİR 12` and `İzmir 12`.

**A title's numbers need punctuation between them.** Since spaces are ignored, `DP 1 23` and `DP 12 3`
are one parcel, and approving either bars the other. Write `DP 1/23` and `DP 12/3`.

## Running it for a registry

Start tmp/main as the example does, with a password of your own.
It listens on `HOST` and `PORT` (127.0.0.1:8080), and keeps its data in the folder `DATA` (data).
`SURVEYOR_QUOTA_MIB` (100) limits each surveyor's files, and separately the memory that their lots
take. The default has room for about 2,000 bundles of 50 lots, or 4 of the largest. Anyone who joins
is a surveyor, and the registrar appoints the examiners.

**At each start, `REGISTRAR_NAME` and `REGISTRAR_PASSWORD` decide who the one registrar is.**

- A new password replaces the old one. The old password and that account's earlier tokens get 401.
- A new name becomes the registrar, and every earlier registrar becomes a surveyor. Their approvals,
  requisitions and appointments stand, so after a leak, dismiss any examiner whom it let in.
- If the name is a surveyor's or an examiner's, or the name or the password isn't valid, the server says
  why and doesn't start. No account changes. So an earlier registrar's name can't be used again.
- With the same settings, or with no name set, nothing changes. The registrar has to log in again after
  any start that has a name.
- Such a start saves the registrar afresh, so it fails if the disk has no room at all, or memory has none
  for hashing the password. Start with no name to serve reads meanwhile.

**Nobody checks who owns an email address.** Anyone may join under any name that's free, even someone
else's address. So before appointing an examiner, the registrar should first ask the person which name
they joined under.

**Many accounts can fill the service.** Anyone who can reach it may join, and each account gets its
own quota. Once its memory or its disk is full, everyone's uploads get 507. When memory is low, an upload
may get 503 as well. Leave some memory spare: an account at its 100 MiB quota held about 170 MiB just
after the largest uploads. A page of 50 of the largest lodgements took up to 8 s with 16 callers at once.

**Keep 50 GB of disk free,** besides up to six times the quota for each account, and watch it. Each
resubmission writes its whole lodgement again, and the store only frees that space later. One account
that corrected the largest lodgement without a pause used up to 10 GB. Four at once used 30 GB in
about three minutes, and that was still growing. Resubmissions aren't limited in rate, so the 50 GB
covers a burst, and not someone who keeps it up. An examiner's request also writes the whole lodgement
if it approves it, opens its only open requisition or clears its last.

**Damaged data isn't repaired.** An original that's cut or altered on disk gets 503. If the store's journal
is cut after a clean stop, the server won't start, and if it's cut after a kill, the server logs that and
starts with what's left. A second server won't start on the same data.

**Back up the data before upgrading** from a release without requisitions. This one opens that data as
it is, but the older one refuses it once a requisition or an approval has been saved.

## What's proved, and what's only tested

A number in brackets is a rule in NOTES.md. The proofs trust the library's store and sign-in, and say
nothing of a request that panics, which saves nothing. They cover a reply's values, but not the wording
of its `message`. **These things are only tested, and many of the proofs rely on them:**

- Labels and parcels are compared rightly. A long parcel is compared by its SHA-256 hash.
- A form is split into its parts rightly, and JSON and CSV are written rightly.
- A route acts on the lodgement, upload, stage or lot that was named, and sends the answer that was
  worked out for it, even when requests arrive at once.
- A list's pages together have every entry, once and in order.
- A newer lodgement has a greater id, which is what "newest first" goes by.

**Checking and merging.** A † marks what's proved of every route, and also checked before each save.

| Rule | Proved | Only tested |
|-|-|-|
| Acceptance (1, 2) | A `status` is `accepted` exactly when each label is once on each document, with the same area, and the areas add up to the parent parcel's. | |
| Disagreements (3) | Every missing label, repeated label, differing area and wrong total is listed once, with its areas, and nothing else is. There are none exactly when it's accepted. | |
| Merging (4) | † Lots change only by the merge of one new upload, and every saved upload is merged. A lot that it names gets just what was sent, credited to it, or is removed if withdrawn. The others keep their values and source. | |
| A lot's source (4) | From an empty store, each lot always has the values of the upload that it's credited to, no correction or withdrawal is undone, and a lot is gone only if withdrawn. Nothing checks this of an older release's rows. | |
| Originals (5) | † No upload's record is altered or removed, and no lodgement is removed. | An original is the file that was sent, byte for byte, even after a crash, a power loss or a full disk. |
| Retries (7) | † No key is altered or removed, or used up by anyone else. | A retry is saved once, and gets the right receipt and count. |
| Quotas (8) | † No upload is saved if the memory that's charged to its surveyor would then be over the quota. | That charge is added up rightly and covers what the lots take, and the quota on files holds. |
| Refusals | Lots that were read are refused only for withdrawing a label that's also listed or isn't there, or for leaving over 5,000 lots on a document. | The other limits hold, and so do the refusals for a bad form, a role, a quota, a reused key or an approval. |

**Reading an upload**

| Rule | Proved | Only tested |
|-|-|-|
| A plan | Unless it's refused, each line that isn't blank or a comment gives one lot, in order, from its label and area. | Each label and number is read rightly, a good file isn't refused, and problems have the right lines and messages. |
| A schedule (9) | Unless it's refused, no cell has a line break, and only blank rows are above the headings. Each later row that isn't blank gives one lot, in order, from its label, area and owner. | The same holds as for a plan, and each row is one line of the file. |
| A download (15) | A schedule counts as a download exactly when it has both extra headings. | Its marks come off, so it's read as the lots that it was written from. |
| Owners and parcels | None that's read has a line break, a control character other than a tab, or a direction override. | An owner has a letter or a digit. |
| A form | An upload is saved with all the lots that were read from its form and no others, and withdraws just the labels that the form does. | Each file is found and read, and a new lodgement has the form's parcel and parent area. |

**Examining.** An upload *addresses* the requisitions on the lots that it lists or withdraws, and those
with no lot.

| Rule | Proved | Only tested |
|-|-|-|
| Approval (10) | † A lodgement is approved only at its last upload, while it's accepted, with every requisition cleared. After that, neither it nor its requisitions change. | The right name and time are recorded. |
| After approval (10) | After any number of requests, every approved lodgement still meets those three conditions. | |
| One approval (11) | † No parcel gets a second approved lodgement. | |
| Who examines (12) | † Only an examiner raises, clears or approves, and never on a lodgement of their own. | |
| Requisitions | † One begins open and is never removed. It changes only as a new upload that addresses it answers it while it's open, or as an examiner clears it for good. | Its `text` and `lot` are checked, its number, names and time are right, and the right one is cleared. |
| Answering | An upload answers every open requisition of its lodgement that it addresses, and no other. | |
| The open mark | † A lodgement is marked as having an open requisition exactly when it has one. Its stage uses that mark. | |
| Refusals | An examiner's well-formed approval of another's lodgement is refused only for the first that applies of the five reasons under "Examination". | Each refusal has the right status and `error`. |

**What a user is sent**

| Rule | Proved | Only tested |
|-|-|-|
| A receipt | A new upload's is about the lodgement as it was saved. | A retry's is right too. |
| A lodgement | Each stored lot is shown once, with the upload that supplied it. An approval and a requisition are shown as they're stored. | |
| Stages | Each `stage` follows the rule under "Examination". A stage's list has just those at that stage that the caller may see, newest first. | |
| The merged schedule | There's one exactly when the lodgement is accepted. It has each lot once, with its stored area, owner and uploads, and adds up to the parent parcel. | Those values reach the file's rows and columns, where **a label or an owner may gain a `'`**. |
| A lot's history | An entry says just what that upload said of the lot. | |
| The same parcel (14) | `same_parcel_count` counts the parcel's other lodgements that the caller may see. `same_parcel` has the first 20, each once and as it's stored: an approved one, then the newest. | |
| A taken parcel (13) | For an examiner, the first in `same_parcel` is the one that a `parcel_taken` would name. | |

**Privacy and roles**

| Rule | Proved | Only tested |
|-|-|-|
| Who changes (6) | † Only its surveyor changes anything in a lodgement but its requisitions and its approval. | Only a surveyor lodges. |
| Who sees (6) | A stored lodgement, upload or requisition is opened for its surveyor and the examiners, and for nobody else. | |
| Others' lodgements (6) | What's looked up for a surveyor is the same whatever others have lodged: each record, each "not found", their lists and the order of those, and `same_parcel` and its count. | So is their whole reply on every route, including a page's `next`. Others' uploads don't count toward their quota. |
| Guessing ids (6) | A surveyor who tries to raise, clear or approve gets the same refusal whatever the id. | |
| The registrar (16) | | The settings decide the one registrar, and nobody else appoints examiners. |

Nothing hides how long a reply takes, that the store is full, or that an account's name is taken. A new
lodgement's id begins with the time, but counts up if the clock stands still or is set back, and a gap
can then show that somebody else joined or lodged.
