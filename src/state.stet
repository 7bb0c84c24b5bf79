// The stored data, and the rules that every change to it has to pass.
part approval_rules, key_rules, requisition_rules, upload_rules

import settings
import server/private_rows { Private }
import server/saved_state { Tx }
import server/store
import ./access
import ./approvals
import ./lodgements { Lodgement, Upload }
import ./merge_check
import ./parcels
import ./provenance
import ./quota { Quota }
import ./requisitions { Requisition }

pub data LodgementIndexes {
  surveyor: store.Index<Text>,
  stage: store.Index<Text>,
  surveyor_and_stage: store.Index<(Text, Text)>,
  parcel: store.Index<Text>,
  surveyor_and_parcel: store.Index<(Text, Text)>,
  approved_parcel: store.Index<Text>,
}

pub LodgementIndexes is store.Indexes<Text, Private<Lodgement>> {
  fn add_keys(edit self, _id: Text, stored: Private<Lodgement>) {
    lodgement = stored.read_for_index(@stage)
    stage = lodgement.stage(lodgement.report())
    parcel = parcels.key_of(lodgement.parcel)
    @surveyor.add(stored.owner)
    @stage.add(stage.name)
    @surveyor_and_stage.add((stored.owner, stage.name))
    @parcel.add(parcel)
    @surveyor_and_parcel.add((stored.owner, parcel))
    if lodgement.approval is not none { @approved_parcel.add(parcel) }
  }
}

pub data UploadIndexes { cost: store.Index<Text> }

pub UploadIndexes is store.Indexes<(Text, Int), Private<Upload>> {
  fn add_keys(edit self, _key: (Text, Int), stored: Private<Upload>) {
    @cost.add_amount(stored.owner, quota.cost(stored.read_for_index(@cost).bundle))
  }
}

// By lodgement.
pub data RequisitionIndexes { open: store.Index<Text>, uncleared: store.Index<Text> }

pub RequisitionIndexes is store.Indexes<(Text, Int), Private<Requisition>> {
  fn add_keys(edit self, key: (Text, Int), stored: Private<Requisition>) {
    progress = stored.read_for_index(@open).progress()
    if progress is :open { @open.add(key.0) }
    if progress is not :cleared { @uncleared.add(key.0) }
  }
}

// The upload or the requisition that was made under an idempotency key. The hash covers the
// request's path, so one is never taken for the other.
pub data UsedKey { request_hash: Text, lodgement: Text, number: Int }

// Keys were first saved when only uploads had them, and those rows still have to be read.
pub UsedKey is store.Row { number as "upload" }

// A key's owner is its sender. Any other row's is the surveyor whose lodgement it belongs to.
pub type State {
  pub lodgements: store.Table<Text, Private<Lodgement>, store.InMemory, LodgementIndexes> =
    store.Table(),
  // by lodgement and number
  pub uploads: store.Table<(Text, Int), Private<Upload>, store.InMemory, UploadIndexes> =
    store.Table(),
  // by lodgement and number
  pub requisitions: store.Table<(
    Text,
    Int,
  ), Private<Requisition>, store.InMemory, RequisitionIndexes> = store.Table(),
  // by sender and the key's hash
  pub used_keys: store.Table<(Text, Text), Private<UsedKey>> = store.Table(),
}

pub State is store.Tables

pub fn State.new_lodgement_id(self, edit tx: Tx) -> Text {
  claim @lodgements.row(result) is none

  id = tx.new_id()
  if @lodgements.has(id) { panic("a new id is in use") }
  id
}

pub const database = saved_state.Database<State>.new()

pub State is saved_state.Stored {
  keeps_members = true
  keeps_files = true

  // Each rule is a `keeps_rule`, which checks it before every save, and then a `proved require`,
  // which proves that no route can break it.
  fn rules(before: State, after: State, edit tx: Tx) {
    // A new table won't compile until it's listed here, as a reminder to give it rules.
    State { lodgements: _, uploads: _, requisitions: _, used_keys: _ } = after

    keep_upload_rules(before, after, edit tx)
    keep_merge_rules(before, after, edit tx)
    keep_key_rule(before, after, edit tx)
    keep_quota_rule(before, after, edit tx)
    keep_approval_rules(before, after, edit tx)
    keep_requisition_rules(before, after, edit tx)

    // This part never runs. It follows each lot back through all of its lodgement's uploads.
    if not tx.skips_proof {
      proof provenance.is_kept_by_merges(before, after)
      prove provenance.only_merges(before, after)
      proved require if provenance.holds(before) { provenance.holds(after) }

      // And it shows that the rules above add up to what titles rely on.
      proved require if approvals.are_sound(before) { approvals.are_sound(after) }
    }
  }
}

// Whether it's another's lodgement, whose lots an examiner has left as they were.
fn is_examination(tx: Tx, was: Private<Lodgement>?, now: Private<Lodgement>?) -> Bool {
  was is some(earlier)
    and now is some(later)
    and later.owner == earlier.owner
    and access.may_examine(tx, earlier.owner)
    and merge_check.is_same_version(opened(later), opened(earlier))
}

// Only the rules may call this, which the claim in main.stet sees to.
fn opened<T>(stored: Private<T>) -> read T {
  from stored

  stored.read(private_rows.read_as(stored.owner)) else panic("its owner can read it")
}
