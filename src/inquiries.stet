// A request for a recommendation, which may also say which families the customer won't have.
import error
import format
import json { Json }
import ./families { Family }
import ./jobs { Job, Request }
import ./languages { Language }
import ./names { Name }
import ./recommendations { Recommendation }

type Excluded = List<Name>
  where it.size <= 100, "can list up to 100 families",
    Set.of(it).size == it.size, "can't repeat a family"

pub data Inquiry is Json { request: format.Flat<Request>, exclude: Excluded = [] }

pub fn Inquiry.named_families(self) -> List<Name> { @exclude }

// `catalog` has the families with a font in any requested style. `recorded` has whichever of the
// named families have a font at all.
pub fn Inquiry.answer(
  self,
  take catalog: List<Family>,
  recorded: [Name],
  known: Map<Name, Language>,
  most: Size,
) -> Recommendation {
  claim every name in @exclude {
    if succeeds { not result.mentions(name) }
  }

  job = Job.of(@request.value, known)
  offered = @offered(catalog, recorded)
  recommendations.recommend(offered, job, most)
}

fn Inquiry.offered(self, take catalog: List<Family>, recorded: [Name]) -> List<Family> {
  claim succeeds == every name in @exclude { recorded.has(name) }
  claim if succeeds {
    result == (old catalog).filter(family => not @exclude.has(family.name))
  }

  if @exclude.find_where(name => not recorded.has(name)) is some(at) {
    fail error.new(422, "exclude[{at}] isn't a known family.", code: "unknown_family")
  }

  catalog.retain(family => not @exclude.has(family.name))
  catalog
}
