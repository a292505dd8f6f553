// A request for a recommendation, which may also say which families the customer already uses,
// which they won't have, and whether each language has to be in one.
import error
import format
import json { Json }
import ./families { Family }
import ./jobs { Job, Request }
import ./languages { Language }
import ./letters { Letter }
import ./names { Name }
import ./recommendations { Recommendation }

type Leads = List<Name> where Set.of(it).size == it.size, "can't repeat a family"

type Excluded = List<Name>
  where it.size <= 100, "can list up to 100 families",
    Set.of(it).size == it.size, "can't repeat a family"

pub data Inquiry is Json {
  request: format.Flat<Request>,
  lead: Leads = [],
  exclude: Excluded = [],
  keep_whole: Bool = false,
}

pub fn Inquiry.named_families(self) -> List<Name> { @lead + @exclude }

spec fn has_all_of(family: Family, language: Language) -> Bool {
  any letters: List<Letter> { language.requires(letters) and family.supports(letters) }
}

// `catalog` has the families with a font in any requested style. `recorded` has whichever of the
// named families have a font at all.
pub fn Inquiry.answer(
  self,
  take catalog: List<Family>,
  recorded: [Name],
  known: Map<Name, Language>,
  most: Size,
) -> Recommendation {
  claim if succeeds { result.fallback.first_items(@lead.size) == @lead }
  claim every name in @exclude {
    if succeeds { not result.mentions(name) }
  }

  // Whoever asked for whole languages, and is told that they're covered, has a family for each.
  claim every tag in @request.value.languages {
    if succeeds and @keep_whole and result.is_covered {
      any family in catalog {
        result.fallback.has(family.name) and has_all_of(family, known[tag])
      }
    }
  }

  job = Job.of(@request.value, known, @keep_whole)
  offered = @offered(catalog, recorded)
  leads = @find_leads(offered, recorded, most)
  recommendations.recommend(offered, job, known, leads, most)
}

fn Inquiry.offered(self, take catalog: List<Family>, recorded: [Name]) -> List<Family> {
  claim succeeds == every name in @exclude { recorded.has(name) }
  claim if succeeds {
    result == (old catalog).filter(family => not @exclude.has(family.name))
  }

  if @exclude.find_where(name => not recorded.has(name)) is some(at) {
    fail error.new(422, "exclude[{at}] isn't a known family.", code: "unknown_family")
  }

  catalog.retain(family => not @exclude.has(family.name))
  catalog
}

// Returns the position of each lead among the families that are offered.
fn Inquiry.find_leads(self, offered: [Family], recorded: [Name], most: Size) -> List<Size> {
  claim succeeds
    == (@lead.size <= most and every name in @lead {
      recorded.has(name)
        and not @exclude.has(name)
        and offered.first_where(family => family.name == name) is some(found)
        and found.missing_styles().is_empty()
    })

  claim if succeeds {
    result.size == @lead.size
      and every at, lead in result { lead < offered.size and offered[lead].name == @lead[at] }
  }

  if @lead.size > most {
    fail error.new(422, "There are more leads than max_families.", code: "too_many_leads")
  }

  var leads = List<Size>()
  for at, name in @lead {
    if not recorded.has(name) {
      fail error.new(422, "lead[{at}] isn't a known family.", code: "unknown_family")
    }

    if @exclude.has(name) {
      fail error.new(422, "lead[{at}] is also excluded.", code: "lead_excluded")
    }

    if offered.find_where(family => family.name == name) is some(lead)
        and offered[lead].missing_styles().is_empty() {
      leads.push(lead)
    } else {
      fail error.new(422, "lead[{at}] lacks a requested style.", code: "lead_lacks_style")
    }
  }

  leads
}
