// The stored data, and the rules that every change to it has to pass.
import server/private_rows { Private }
import server/saved_state { Tx }
import server/store
import ./areas { Area }

// The parent parcel's title reference.
pub type Parcel = Text where 1 <= it.size <= 200

pub data Lodgement { parcel: Parcel, parent_area: Area, lodged_at: Moment }

// A row's owner is the surveyor who lodged it.
pub type State { pub lodgements: store.Table<Text, Private<Lodgement>> = store.Table() }
pub State is store.Tables

pub const database = saved_state.Database<State>.new()

pub State is saved_state.Stored {
  keeps_members = true

  fn rules(before: State, after: State, edit tx: Tx) {
    State { lodgements } = after  // A new table won't compile until it's listed here.

    only_own = lodgements.all_changes(before.lodgements, (_, was, now) => {
      now?.owner == tx.user_id and (was is none or was?.owner == tx.user_id)
    })

    tx.guard_rule("only its surveyor changes a lodgement, and nobody removes one", only_own)
  }
}
