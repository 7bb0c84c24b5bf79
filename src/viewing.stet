// The routes that show lodgements.
import error
import json { Json }
import server/http { Request, Response, SignedIn }
import server/private_rows { Private }
import server/sheets
import server/verbs { Verbs }
import ./access
import ./lodgements { Lodgement }
import ./merged_schedule
import ./state { database }
import ./views { LodgementView, Summary }

pub fn add_routes(edit router: http.Router<Text>) {
  router.read("GET /lodgements", list)
  router.read("GET /lodgements/:id", show)
  router.read("GET /lodgements/:id/schedule.csv", download_schedule)
}

pub type PageSize = Int where 1 <= it <= 50
pub data Wanted is http.Query { from: Text = "", limit: PageSize = 50 }

data LodgementPage { lodgements: List<Summary>, next: Text? }
LodgementPage is Json { writes_null = true }

fn list(caller: SignedIn<Text>, request: Request, wanted: Wanted) -> LodgementPage {
  database.read(request, state => {
    page = if access.every_lodgement(state, caller) is some(all) {
      all.page(wanted.from, wanted.limit, (id, stored) => summary(caller, id, stored))
    } else {
      own = access.own_lodgements(state, caller)
      own.page(wanted.from, wanted.limit, (id, stored) => summary(caller, id, stored))
    }

    LodgementPage { lodgements: page.items, next: page.next }
  })
}

fn summary(caller: SignedIn<Text>, id: Str, stored: Private<Lodgement>) -> Summary? {
  views.summary(id, try access.read(caller, stored))
}

fn show(caller: SignedIn<Text>, request: Request, id: Str) -> LodgementView {
  database.read(request, state => views.lodgement(id, access.lodgement(state, caller, id)))
}

fn download_schedule(caller: SignedIn<Text>, request: Request, id: Str) -> Response {
  database.read(request, state => {
    lodgement = access.lodgement(state, caller, id)
    rows = merged_schedule.rows(lodgement.lots, lodgement.parent_area)
      else fail error.conflict("the lodgement has disagreements", code: "needs_correction")
    sheets.download("schedule-{id}-{lodgement.last_upload}.csv", merged_schedule.sheet(rows))
  })
}
