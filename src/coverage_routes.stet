// The questions that are asked of the catalog. Each reads one snapshot of it, and saves nothing.
import error
import format
import url
import server/db
import server/http { Later, SignedIn }
import server/slots
import server/verbs { Verbs }
import ./access { Designer }
import ./catalog
import ./inquiries { Inquiry }
import ./jobs { Alphabet, Job, Request, Styles }
import ./names { Name }
import ./recommendations { Recommendation }
import ./reports { Report }
import ./suggestions { Advice }

pub fn add_routes(edit router: http.Router<Text>) {
  // These are enough for a catalog that fills its quotas. In all, a request may compute for 40
  // times its `cpu`, which is the whole of its time limit.
  router.with(http.Options { memory: 1 << 30, time_limit: 60s, cpu: 1.5s }, group => {
    group.read("POST /families/:family/check", check_family)
    group.read("POST /recommendations", recommend)
    group.read("GET /families/:family/suggestions", suggest)
  })
}

// A question may hold the whole catalog in memory, so each core works on only a few at a time.
fn in_turn<R>(answer: fn() -> R fails error.Error) -> R {
  slots.run_when_free("questions", () => 3, 30s, max_per_tenant: 2, answer)
    else fail error.new(503, code: "busy")
}

// The library skips a parameter that `T` lacks, which would answer another question than was meant.
// Call this before reading the body, since a misplaced option may be why that doesn't fit.
fn read_strictly<T: http.Query + http.Input>(call: http.Request, query: Later<T>) -> T {
  taken = format.names_of<T, http.InQuery>() catch _ { panic("a query is a plain record") }
  for given in url.parse_query(call.target().cut('?').1 else "") {
    if not taken.has(given.name) {
      refusal =
        error.bad_request("isn't a query parameter of this route", code: "unknown_parameter")
      fail error.with_field(refusal, given.name)
    }
  }

  query.read()
}

data NoOptions is http.Query {}

fn check_family(
  caller: SignedIn<Text>,
  call: http.Request,
  family: Name,
  query: Later<NoOptions>,
  body: Later<Request>,
) -> Report {
  _ = read_strictly(call, query)
  request = body.read()
  in_turn(() => {
    (fonts, languages) = db.snapshot(
      tx => (
        catalog.fonts_of(caller, edit tx, family, request.styles),
        catalog.languages_tagged(caller, edit tx, request.tags()),
      )
    )

    call.compute(() => {
      job = Job.of(request, catalog.decode_languages(languages))
      reports.check(catalog.decode_family(family, request.styles, fonts), job)
    })
  })
}

type ListSize = Size where 1 <= it <= 12
data ListLimit is http.Query { max_families: ListSize = 4 }

fn recommend(
  caller: SignedIn<Text>,
  call: http.Request,
  query: Later<ListLimit>,
  body: Later<Inquiry>,
) -> Recommendation {
  limit = read_strictly(call, query)
  inquiry = body.read()
  request = inquiry.request.value
  in_turn(() => {
    (fonts, recorded, languages) = db.snapshot(
      tx => (
        catalog.fonts_in(caller, edit tx, request.styles),
        catalog.families_among(caller, edit tx, inquiry.named_families()),
        catalog.languages_tagged(caller, edit tx, request.tags()),
      )
    )

    call.compute(
      () => inquiry.answer(
        catalog.decode_families(request.styles, fonts),
        recorded,
        catalog.decode_languages(languages),
        limit.max_families,
      )
    )
  })
}

type UpTo100 = Size where 1 <= it <= 100
data Brief is http.Query { style: Styles, max_characters: UpTo100 = 10, limit: UpTo100 = 20 }

fn suggest(designer: Designer, call: http.Request, family: Name, query: Later<Brief>) -> Advice {
  brief = read_strictly(call, query)
  in_turn(() => {
    (fonts, languages) = db.snapshot(
      tx => (
        catalog.fonts_of(designer.caller, edit tx, family, brief.style),
        catalog.all_languages(designer.caller, edit tx),
      )
    )

    call.compute(() => {
      alphabets = catalog.decode_languages(languages)
        .map((tag, language) => Alphabet { tag, letters: language.required() })
      suggestions.advise(
        catalog.decode_family(family, brief.style, fonts),
        alphabets,
        brief.max_characters,
        brief.limit,
      )
    })
  })
}
