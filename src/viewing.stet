// The routes that show lodgements.
import error
import json { Json }
import server/http { Request, Response, SignedIn }
import server/private_rows { Private }
import server/sheets
import server/verbs { Verbs }
import ./access
import ./lodgements { Lodgement, Stage }
import ./merged_schedule { Row }
import ./parcel_specs
import ./reconcile
import ./row_specs { lodgement_at, opened }
import ./same_parcel
import ./state { database, State }
import ./views { LodgementView, OtherView, RequisitionView, Summary }

pub fn add_routes(edit router: http.Router<Text>) {
  router.read("GET /lodgements", list)
  router.read("GET /lodgements/:id", show)
  router.read("GET /lodgements/:id/schedule.csv", download_schedule)
  router.read("GET /lodgements/:id/requisitions", list_requisitions)
}

pub type PageSize = Int where 1 <= it <= 50
pub data Wanted is http.Query { from: Text = "", limit: PageSize = 50 }

data WantedStage { stage: Stage? }
WantedStage is http.Query { null_is_none = false }

data LodgementPage { lodgements: List<Summary>, next: Text? }
LodgementPage is Json { writes_null = true }

fn list(
  caller: SignedIn<Text>,
  request: Request,
  only: WantedStage,
  wanted: Wanted,
) -> LodgementPage {
  database.read(request, state => {
    page = if only.stage is some(stage) {
      queue = access.lodgements_at(state, caller, stage)
      queue.page(wanted.from, wanted.limit, (id, stored) => summary(state, caller, id, stored))
    } else if access.every_lodgement(state, caller) is some(all) {
      all.page(wanted.from, wanted.limit, (id, stored) => summary(state, caller, id, stored))
    } else {
      own = access.own_lodgements(state, caller)
      own.page(wanted.from, wanted.limit, (id, stored) => summary(state, caller, id, stored))
    }

    LodgementPage { lodgements: page.items, next: page.next }
  })
}

fn summary(state: State, caller: SignedIn<Text>, id: Str, stored: Private<Lodgement>) -> Summary? {
  claim (result is not none) == access.may_see(caller, stored.owner)
  claim if result is some(listed) {
    opened(stored) is some(lodgement)
      and views.summarizes(listed, id, lodgement)
      and listed.same_parcel_count
        == parcel_specs.count_of_others(state, caller, id, lodgement.parcel)
  }

  lodgement = try access.read(caller, stored)
  views.summary(id, lodgement, same_parcel.count(state, caller, id, lodgement.parcel))
}

fn show(caller: SignedIn<Text>, request: Request, id: Str) -> LodgementView {
  database.read(request, state => view_for(state, caller, id))
}

fn view_for(state: State, caller: SignedIn<Text>, id: Str) -> LodgementView {
  claim succeeds == (state.lodgements.row(id) is some(row) and access.may_see(caller, row.owner))
  claim if succeeds {
    lodgement_at(state, id) is some(stored) and views.shows_lodgement(result, id, stored)
  }

  claim if succeeds {
    lodgement_at(state, id) is some(stored)
      and result.summary.value.same_parcel_count
        == parcel_specs.count_of_others(state, caller, id, stored.parcel)
      and parcel_specs.lists_others(
        result.same_parcel.map(sent => sent.id),
        state,
        caller,
        id,
        stored.parcel,
      )
  }

  claim if succeeds {
    every sent in result.same_parcel {
      lodgement_at(state, sent.id) is some(stored) and views.shows_other(sent, sent.id, stored)
    }
  }

  lodgement = access.lodgement(state, caller, id)
  count = same_parcel.count(state, caller, id, lodgement.parcel)
  others = same_parcel.listed_ids(state, caller, id, lodgement.parcel)
  views.lodgement(id, lodgement, count, others.map(other => other_view(state, caller, other)))
}

fn other_view(state: State, caller: SignedIn<Text>, id: Str) -> OtherView {
  claim lodgement_at(state, id) is some(stored) and views.shows_other(result, id, stored)

  access.read_lodgement(state, caller, id, stored => views.other(id, stored))
    else panic("only those that the caller may see are listed")
}

fn download_schedule(caller: SignedIn<Text>, request: Request, id: Str) -> Response {
  database.read(request, state => {
    (last_upload, rows) = schedule_for(state, caller, id)
    sheets.download("schedule-{id}-{last_upload}.csv", merged_schedule.sheet(rows))
  })
}

// Returns the number of the lodgement's last upload, and the rows of its merged schedule.
fn schedule_for(state: State, caller: SignedIn<Text>, id: Str) -> (Int, List<Row>) {
  claim succeeds
    == (state.lodgements.row(id) is some(row)
      and access.may_see(caller, row.owner)
      and opened(row) is some(stored)
      and reconcile.agrees(stored.lots, stored.parent_area))
  claim if succeeds {
    lodgement_at(state, id) is some(stored)
      and result.0 == stored.last_upload
      and merged_schedule.rows(stored.lots, stored.parent_area) == result.1
  }

  lodgement = access.lodgement(state, caller, id)
  rows = merged_schedule.rows(lodgement.lots, lodgement.parent_area)
    else fail error.conflict("the lodgement has disagreements", code: "needs_correction")
  (lodgement.last_upload, rows)
}

data RequisitionPage { requisitions: List<RequisitionView>, next: Text? }
RequisitionPage is Json { writes_null = true }

fn list_requisitions(
  caller: SignedIn<Text>,
  request: Request,
  id: Str,
  wanted: Wanted,
) -> RequisitionPage {
  database.read(request, state => {
    raised = access.requisitions(state, caller, id)
    page = raised.page(wanted.from, wanted.limit, ((_, number), stored) => {
      views.requisition(number, try access.read(caller, stored))
    })

    RequisitionPage { requisitions: page.items, next: page.next }
  })
}
