// The stored data, and the rules that every change to it has to pass.
import settings
import server/private_rows { Private }
import server/saved_state { Tx }
import server/store
import ./access
import ./approvals
import ./lodgements { Lodgement, Upload }
import ./merge_check
import ./parcels
import ./provenance
import ./quota { Quota }
import ./requisitions { Requisition }

pub data LodgementIndexes {
  surveyor: store.Index<Text>,
  stage: store.Index<Text>,
  surveyor_and_stage: store.Index<(Text, Text)>,
  parcel: store.Index<Text>,
  surveyor_and_parcel: store.Index<(Text, Text)>,
  approved_parcel: store.Index<Text>,
}

pub LodgementIndexes is store.Indexes<Text, Private<Lodgement>> {
  fn add_keys(edit self, _id: Text, stored: Private<Lodgement>) {
    lodgement = stored.read_for_index(@stage)
    stage = lodgement.stage(lodgement.report())
    parcel = parcels.key_of(lodgement.parcel)
    @surveyor.add(stored.owner)
    @stage.add(stage.name)
    @surveyor_and_stage.add((stored.owner, stage.name))
    @parcel.add(parcel)
    @surveyor_and_parcel.add((stored.owner, parcel))
    if lodgement.approval is not none { @approved_parcel.add(parcel) }
  }
}

pub data UploadIndexes { cost: store.Index<Text> }

pub UploadIndexes is store.Indexes<(Text, Int), Private<Upload>> {
  fn add_keys(edit self, _key: (Text, Int), stored: Private<Upload>) {
    @cost.add_amount(stored.owner, quota.cost(stored.read_for_index(@cost).bundle))
  }
}

// By lodgement.
pub data RequisitionIndexes { open: store.Index<Text>, uncleared: store.Index<Text> }

pub RequisitionIndexes is store.Indexes<(Text, Int), Private<Requisition>> {
  fn add_keys(edit self, key: (Text, Int), stored: Private<Requisition>) {
    progress = stored.read_for_index(@open).progress()
    if progress is :open { @open.add(key.0) }
    if progress is not :cleared { @uncleared.add(key.0) }
  }
}

// The upload or the requisition that was made under an idempotency key. The hash covers the
// request's path, so one is never taken for the other.
pub data UsedKey { request_hash: Text, lodgement: Text, number: Int }
pub UsedKey is store.Row { number as "upload" }

// A key's owner is its sender. Any other row's is the surveyor whose lodgement it belongs to.
pub type State {
  pub lodgements: store.Table<Text, Private<Lodgement>, store.InMemory, LodgementIndexes> =
    store.Table(),
  // by lodgement and number
  pub uploads: store.Table<(Text, Int), Private<Upload>, store.InMemory, UploadIndexes> =
    store.Table(),
  // by lodgement and number
  pub requisitions: store.Table<(
    Text,
    Int,
  ), Private<Requisition>, store.InMemory, RequisitionIndexes> = store.Table(),
  // by sender and the key's hash
  pub used_keys: store.Table<(Text, Text), Private<UsedKey>> = store.Table(),
}

pub State is store.Tables

pub const database = saved_state.Database<State>.new()

pub State is saved_state.Stored {
  keeps_members = true
  keeps_files = true

  fn rules(before: State, after: State, edit tx: Tx) {
    // A new table won't compile until it's listed here.
    State { lodgements, uploads, requisitions, used_keys } = after

    only_own = lodgements.all_changes(before.lodgements, (_, was, now) => {
      (now?.owner == tx.user_id and (was is none or was?.owner == tx.user_id))
        or is_examination(tx, was, now)
    })

    kept_only_own =
      tx.keeps_rule("only its surveyor changes what was lodged, and nobody removes it", only_own)
    proved require kept_only_own

    // A file is kept for as long as a row holds it, so this keeps the originals too.
    only_added = uploads.all_old_rows(before.uploads, _ => false)
    kept_only_added = tx.keeps_rule("an upload is never altered or removed", only_added)
    proved require kept_only_added

    is_tied = uploads.all_changes(before.uploads, ((id, _), _, now) => {
      now?.owner == tx.user_id and lodgements.get(id)?.owner == tx.user_id
    })

    kept_is_tied =
      tx.keeps_rule("an upload belongs to a lodgement of the surveyor who sent it", is_tied)
    proved require kept_is_tied

    reader = private_rows.read_as(tx.user_id)
    is_merged = lodgements.all_changes(before.lodgements, (id, was, now) => {
      if is_examination(tx, was, now) { return true }
      later = now?.read(reader) else return false
      stored = uploads.get((id, later.last_upload)) else return false
      sent = stored.read(reader) else return false
      if before.uploads.has((id, later.last_upload)) { return false }
      kept = was else return merge_check.is_first_version(later, sent.bundle)
      kept.read(reader) is some(earlier)
        and merge_check.is_next_version(later, earlier, sent.bundle)
    })

    kept_is_merged =
      tx.keeps_rule("what was lodged changes only by the merge of one new upload", is_merged)
    proved require kept_is_merged

    // With the rule above, this means that the upload is the one that was merged.
    is_used = uploads.all_changes(before.uploads, ((id, number), _, _) => {
      lodgements.read(id, stored => stored.read(reader)?.last_upload == number) == true
        and before.lodgements.read(id, stored => stored.read(reader)?.last_upload == number) != true
    })

    kept_is_used = tx.keeps_rule("an upload is merged in the change that saves it", is_used)
    proved require kept_is_used

    // Otherwise a retry could lodge twice, or one surveyor's key could refuse another's upload.
    own_keys = used_keys.all_changes(before.used_keys, ((sender, _), was, now) => {
      used = now?.read(reader) else return false
      saved = (used.lodgement, used.number)
      is_new_upload = uploads.has(saved) and not before.uploads.has(saved)
      is_new_requisition = requisitions.has(saved) and not before.requisitions.has(saved)
      was is none and sender == tx.user_id and (is_new_upload or is_new_requisition)
    })

    kept_own_keys =
      tx.keeps_rule("a key is its sender's for good, and names what it came with", own_keys)
    proved require kept_own_keys

    // Otherwise one surveyor could fill the server's memory, and nobody could lodge.
    fits_quota = uploads.all_changes(before.uploads, (_, _, _) => {
      access.own_cost(after, tx) <= settings.Given<Quota>.get().bytes
    })

    kept_fits_quota = tx.keeps_rule("no upload takes its surveyor past the quota", fits_quota)
    proved require kept_fits_quota

    // A new upload would change its lodgement, so this rules that out too.
    is_final = lodgements.all_old_rows(before.lodgements, stored => opened(stored).approval is none)
      and requisitions.all_changes(before.requisitions, ((id, _), _, _) => {
        before.lodgements.read(id, stored => opened(stored).approval is not none) != true
      })

    kept_is_final =
      tx.keeps_rule("an approved lodgement and its requisitions never change", is_final)
    proved require kept_is_final

    is_attached = requisitions.all_changes(before.requisitions, ((id, _), was, now) => {
      now is some(row)
        and lodgements.read(id, stored => stored.owner == row.owner) == true
        and (was is none or was?.owner == row.owner)
    })

    kept_is_attached =
      tx.keeps_rule("a requisition stays with its lodgement's surveyor for good", is_attached)
    proved require kept_is_attached

    is_raised = requisitions.all_changes(before.requisitions, (_, was, now) => {
      was is not none
        or (now is some(row)
          and access.may_examine(tx, row.owner)
          and opened(row).progress() is :open)
    })

    kept_is_raised =
      tx.keeps_rule("only an examiner raises a requisition, and it begins open", is_raised)
    proved require kept_is_raised

    is_answered_or_cleared = requisitions.all_changes(before.requisitions, ((id, _), was, now) => {
      earlier = opened(was else return true)
      row = now else return false
      later = opened(row)
      if later.cleared_by is not none {
        return access.may_examine(tx, row.owner)
          and earlier.cleared_by is none
          and later == Requisition { ..earlier, cleared_by: later.cleared_by }
      }

      number = later.answered_by else return false
      earlier.progress() is :open
        and later == Requisition { ..earlier, answered_by: number }
        and not before.uploads.has((id, number))
        and uploads.read((id, number), sent => earlier.is_addressed_by(opened(sent).bundle)) == true
    })

    kept_is_answered_or_cleared = tx.keeps_rule(
      "a requisition changes only as a new upload answers it, or an examiner clears it for good",
      is_answered_or_cleared,
    )
    proved require kept_is_answered_or_cleared

    is_in_step = lodgements.all_changes(before.lodgements, (id, was, now) => {
      says_open = now.map(stored => opened(stored).has_open_requisition)
      says_open == was.map(stored => opened(stored).has_open_requisition)
        or knows_if_open(after, id)
    })
      and requisitions.all_changes(before.requisitions, ((id, _), _, _) => knows_if_open(after, id))

    kept_is_in_step =
      tx.keeps_rule("a lodgement says whether it has an open requisition", is_in_step)
    proved require kept_is_in_step

    is_approved_as_seen = lodgements.all_changes(before.lodgements, (id, was, now) => {
      later = opened(now else return true)
      approval = later.approval else return true
      is_examination(tx, was, now)
        and approval.upload == later.last_upload
        and later.report().is_accepted()
        and requisitions.count_by(it => it.uncleared, id) == 0
    })

    kept_is_approved_as_seen = tx.keeps_rule(
      "only an examiner approves, and only an accepted last upload with every requisition cleared",
      is_approved_as_seen,
    )
    proved require kept_is_approved_as_seen

    is_approved_once = lodgements.all_changes(before.lodgements, (_, _, now) => {
      later = opened(now else return true)
      later.approval is none
        or lodgements.count_by(it => it.approved_parcel, parcels.key_of(later.parcel)) <= 1
    })

    kept_is_approved_once = tx.keeps_rule("no parcel has two approved lodgements", is_approved_once)
    proved require kept_is_approved_once

    // This part never runs. It follows each lot back through all of its lodgement's uploads.
    if not tx.skips_proof {
      proof provenance.is_kept_by_merges(before, after)
      prove provenance.only_merges(before, after)
      proved require if provenance.holds(before) { provenance.holds(after) }

      // And it shows that the rules above add up to what titles rely on.
      proved require if approvals.are_sound(before) { approvals.are_sound(after) }
    }
  }
}

// Whether it's another's lodgement, whose lots an examiner has left as they were.
fn is_examination(tx: Tx, was: Private<Lodgement>?, now: Private<Lodgement>?) -> Bool {
  was is some(earlier)
    and now is some(later)
    and later.owner == earlier.owner
    and access.may_examine(tx, earlier.owner)
    and merge_check.is_same_version(opened(later), opened(earlier))
}

fn knows_if_open(state: State, id: Text) -> Bool {
  has_open = state.requisitions.count_by(it => it.open, id) > 0
  state.lodgements.read(id, stored => opened(stored).has_open_requisition) == has_open
}

// Only the rules may call this, which the claim in main.stet sees to.
fn opened<T>(stored: Private<T>) -> read T {
  from stored

  stored.read(private_rows.read_as(stored.owner)) else panic("its owner can read it")
}
