// The questions that are asked of the catalog. Each reads one snapshot of it, and saves nothing.
import server/db
import server/http { SignedIn }
import server/verbs { Verbs }
import ./catalog
import ./jobs { Job, Request }
import ./names { Name }
import ./recommendations { Recommendation }
import ./reports { Report }

pub fn add_routes(edit router: http.Router<Text>) {
  router.read("POST /families/:family/check", check_family)
  router.read("POST /recommendations", recommend)
}

fn check_family(
  caller: SignedIn<Text>,
  call: http.Request,
  family: Name,
  request: Request,
) -> Report {
  (fonts, languages) = db.snapshot(
    tx => (
      catalog.fonts_of(caller, edit tx, family, request.styles),
      catalog.languages_tagged(caller, edit tx, request.tags()),
    )
  )

  call.compute(() => {
    job = Job.of(request, catalog.decode_languages(languages))
    reports.check(catalog.decode_family(family, request.styles, fonts), job)
  })
}

type ListSize = Size where 1 <= it <= 12
data ListLimit is http.Query { max_families: ListSize = 4 }

fn recommend(
  caller: SignedIn<Text>,
  call: http.Request,
  limit: ListLimit,
  request: Request,
) -> Recommendation {
  (fonts, languages) = db.snapshot(
    tx => (
      catalog.fonts_in(caller, edit tx, request.styles),
      catalog.languages_tagged(caller, edit tx, request.tags()),
    )
  )

  call.compute(() => {
    job = Job.of(request, catalog.decode_languages(languages))
    recommendations.recommend(
      catalog.decode_families(request.styles, fonts),
      job,
      limit.max_families,
    )
  })
}
