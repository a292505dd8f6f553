// The questions that are asked of the catalog. Each reads one snapshot of it, and saves nothing.
import error
import server/db
import server/http { SignedIn }
import server/slots
import server/verbs { Verbs }
import ./access { Designer }
import ./catalog
import ./inquiries { Inquiry }
import ./jobs { Alphabet, Job, Request, Styles }
import ./names { Name }
import ./recommendations { Recommendation }
import ./reports { Report }
import ./suggestions { Advice }

pub fn add_routes(edit router: http.Router<Text>) {
  // These are enough for a catalog that fills its quotas. In all, a request may compute for 40
  // times its `cpu`, which is the whole of its time limit.
  router.with(http.Options { memory: 1 << 30, time_limit: 60s, cpu: 1.5s }, group => {
    group.read("POST /families/:family/check", check_family)
    group.read("POST /recommendations", recommend)
    group.read("GET /families/:family/suggestions", suggest)
  })
}

// A question may hold the whole catalog in memory, so each core works on only a few at a time.
fn in_turn<R>(answer: fn() -> R fails error.Error) -> R {
  slots.run_when_free("questions", () => 3, 30s, max_per_tenant: 2, answer)
    else fail error.new(503, code: "busy")
}

fn check_family(
  caller: SignedIn<Text>,
  call: http.Request,
  family: Name,
  request: Request,
) -> Report {
  in_turn(() => {
    (fonts, languages) = db.snapshot(
      tx => (
        catalog.fonts_of(caller, edit tx, family, request.styles),
        catalog.languages_tagged(caller, edit tx, request.tags()),
      )
    )

    call.compute(() => {
      job = Job.of(request, catalog.decode_languages(languages))
      reports.check(catalog.decode_family(family, request.styles, fonts), job)
    })
  })
}

type ListSize = Size where 1 <= it <= 12
data ListLimit is http.Query { max_families: ListSize = 4 }

fn recommend(
  caller: SignedIn<Text>,
  call: http.Request,
  limit: ListLimit,
  inquiry: Inquiry,
) -> Recommendation {
  request = inquiry.request.value
  in_turn(() => {
    (fonts, recorded, languages) = db.snapshot(
      tx => (
        catalog.fonts_in(caller, edit tx, request.styles),
        catalog.families_among(caller, edit tx, inquiry.named_families()),
        catalog.languages_tagged(caller, edit tx, request.tags()),
      )
    )

    call.compute(
      () => inquiry.answer(
        catalog.decode_families(request.styles, fonts),
        recorded,
        catalog.decode_languages(languages),
        limit.max_families,
      )
    )
  })
}

type UpTo100 = Size where 1 <= it <= 100
data Brief is http.Query { style: Styles, max_characters: UpTo100 = 10, limit: UpTo100 = 20 }

fn suggest(designer: Designer, call: http.Request, family: Name, brief: Brief) -> Advice {
  in_turn(() => {
    (fonts, languages) = db.snapshot(
      tx => (
        catalog.fonts_of(designer.caller, edit tx, family, brief.style),
        catalog.all_languages(designer.caller, edit tx),
      )
    )

    call.compute(() => {
      alphabets = catalog.decode_languages(languages)
        .map((tag, language) => Alphabet { tag, letters: language.required() })
      suggestions.advise(
        catalog.decode_family(family, brief.style, fonts),
        alphabets,
        brief.max_characters,
        brief.limit,
      )
    })
  })
}
