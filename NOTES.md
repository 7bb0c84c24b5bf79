# Notes

## Open questions about the spec
- **What does the office's text layer export look like?** The spec doesn't say, so README.md defines
  a format. Only src/plan_export.stet would change to read the real one.
- **Where does the parent parcel's area come from?** There's no register to ask, so the surveyor
  declares it on the first form, and an examiner has to compare it with the title. A resubmission
  can't change it, so a lodgement with the wrong parcel or area has to be lodged afresh.
- **Is a bundle that disagrees refused?** It's kept and merged, so that the surveyor can send just
  the corrected lots. The lodgement isn't accepted until nothing disagrees, and a resubmission that
  brings a new disagreement takes the acceptance away again.
- **Are "Lot 1" and "Lot1" the same label?** No. A run of spaces counts as one, but isn't dropped,
  since "Lot 1 1" would then overwrite "Lot 11".
- **Does the service carry requisitions?** No. They reach the surveyor some other way, and
  "accepted" means that the checks below pass, not that an examiner has approved the plan.

## Rules that must always hold
1. Every lot on an accepted schedule matches exactly one label on the plan, whatever its case and
   spacing, and no label on the plan is left unscheduled.
2. On an accepted schedule, each lot has the plan's area to the square decimetre, and the lots add
   up to the parent parcel.
3. I'm told of every disagreement, by lot, and of none that isn't there.
4. My resubmission changes only the lots that it names. Every other lot keeps its values, and still
   says which upload supplied them.
5. An upload that was acknowledged is never lost or altered, and can be fetched byte for byte.
6. Only I can change my lodgement, and only I and the examiners can see it.
