# Notes

## Rules that must always hold
1. Every lot on an accepted schedule matches exactly one label on the plan, whatever its case and
   spacing, and no label on the plan is left unscheduled.
2. On an accepted schedule, each lot has the plan's area to the square decimetre, and the lots add
   up to the parent parcel.
3. I'm told of every disagreement, by lot, and of none that isn't there.
4. My resubmission changes only the lots that it names, and a refused one changes nothing. Every
   other lot keeps its values, and still says which upload supplied them. A lot's values are always
   those of that upload.
5. An upload that was acknowledged is never lost or altered, and can be fetched byte for byte.
6. Only I can change my lots and files, and only I and the examiners can see my lodgement. No list,
   count or refusal tells another surveyor that it exists.
7. A retry under my idempotency key is never saved twice, and nobody else can use up my keys.
8. No one surveyor can take more of the server's memory than their quota allows.
9. If my schedule is saved, each of its lines, other than the headings and blank rows, gives exactly
   one lot, with that line's label, area and owner.
10. An approved lodgement is exactly what the examiner approved: accepted, at the upload that they
    named, with every requisition cleared. It never changes again, even if an upload or a requisition
    arrives at the same moment.
11. No parcel has two approved lodgements.
12. Only an examiner can raise, clear or approve, and never on a lodgement that they lodged.
13. If my approval would get `parcel_taken`, the lodgement that's in the way is the first that I'm shown
    in `same_parcel`.
14. A lodgement never lists or counts itself, or one of another parcel.
15. Sending back my merged schedule unchanged adds no lot, and changes no area or owner.
16. Once the server has started with a registrar's name and password, no other name or password gives a
    registrar's powers.

## Other rules that a user would notice

### Lodging and resubmitting
- Examiners, including the registrar, can't lodge or resubmit. A surveyor can fetch all that an
  examiner can of their own lodgements, and gets 404 for anyone else's.
- The surveyor declares the parent area on the first form, and an examiner compares it with the
  title. A resubmission can't change it or the parcel, so if either is wrong, they lodge afresh.
- A form with a part that its route doesn't know is refused with 400.
- A bundle that disagrees is kept and merged. "Accepted" means only that nothing disagrees now, so a
  resubmission can take it away, and two lodgements of one parcel may both be accepted.
- A resubmitted file replaces only that document's side of the lots that it lists, so a new owner needs
  no plan. A lot that it leaves out stays until it's withdrawn, even if the file is a whole new export.
- Withdrawing removes a label from both documents. It's refused if the lodgement has no such label,
  or if the same upload also lists it. Its history stays, and a later upload may bring it back.
- A lot is shown by the plan's spelling of its label, in the order that it was first scheduled.
- "Newest" goes by when a lodgement was first lodged, so a resubmission doesn't move it in a list or in
  `same_parcel`.

### Reading the files
- "Lot 1" and "Lot1" are different lots, since a run of spaces counts as one but isn't dropped. So
  are labels that only look alike, such as "Lot 1" with a Cyrillic "о", and those that differ only as
  the Turkish "ı" and "I".
- An owner's letters and digits are those that Unicode calls letters and decimal digits. That
  includes ʺ (U+02BA) and ˮ (U+02EE), though they look like ditto marks.
- Every lot on a plan needs boundary marks, but they aren't checked, and are only in the original.
- A plan with a lone CR, a form feed or any other line break inside a line is refused, even in a
  comment, where it could hide a lot. A form feed at either end of a line is ignored.
- A schedule's problem has the line where its row begins, and a row has at most one. Later rows'
  problems are listed too, unless the headings or a row above them are at fault, or the file isn't CSV,
  as it isn't with a quote that's misplaced or never closed, or with a lone CR outside quotes.
- Stored lodgements aren't checked again when a reader gets stricter. They keep their values and
  their status, and can be read, corrected, fetched and approved, with no warning. A form that's sent
  again is read by today's rules, so even a retry of one that was saved may be refused. So may
  the download of such a lodgement, if it's sent back.

### Downloads
- The merged schedule marks what a spreadsheet would run, or take for a number or for true or false.
  It doesn't mark `MAR12`, which may be read as a date. A `'` of the text's own that could pass for a
  mark gets a second, as in `''True`. Originals aren't altered, so they have no such protection.
- In a download that's sent back, a `'` stays if a download wouldn't have added it, as in `'t Hart` or
  `'90s Trust`. Its two extra headings are matched as the others are, and their cells are ignored. A
  first lodgement's schedule can be a download too. One that's over a form's 8 MiB, as thousands of
  long owners full of quotes can be, gets 413.

### Examining
- A requisition's lot is matched as labels are, so a blank one gets 400.
- An upload answers a requisition even with the same values or wrong ones. Only an examiner's clearing
  settles it, and a requisition that was answered keeps its `answered_by`.
- An examiner's write is refused for the caller's role first, then for a missing lodgement or their
  own, and then for a body of the wrong shape.
- Once a lodgement is approved, a resubmission or a requisition gets 409 `approved` even if its lots
  or its text are bad too. Clearing a requisition again still gets 200.

### Retries
- A retry under the same `Idempotency-Key` gets 200 with the first try's id and upload number, and the
  rest of the receipt as things are now. A requisition's retry gets it as it is now. Clearing and
  approving ignore the header.
- Keys don't expire, and a different upload or requisition under a used key gets 409 `key_reused`. The
  order of the form's parts, and the files' names, don't make it different. But if an early release
  saved an upload whose fields or files weren't in alphabetical order, such as its schedule before its
  plan, any retry gets `key_reused`, and sending it under a new key saves it twice.

### Accounts and quotas
- An empty `REGISTRAR_NAME` isn't set, and one that differs only in case is the same name. The password
  needs 8 to 4,096 characters, and can't be blank, a common one, or have a control character.
- An earlier registrar keeps their password and their tokens. Nobody but the registrar can have their
  password changed, and no account can be renamed.
- A quota is for all time, since no account, lodgement, upload or requisition can be deleted. Toward
  the one on memory, an upload costs 4 KiB, and each lot that it lists or withdraws costs 400 bytes and
  three times its text, on each document, even once it's superseded. Requisitions cost nothing, and
  aren't limited in number. Past either quota, an upload gets 403 `over_quota`, even one that would
  answer a requisition. The only way out is to raise the quota for every account.
