// Which query parameters each question takes.
import server/scenarios { Reply, anonymous }
import ../main { with_server }
import ./helpers { add_account, admin, put_characters, put_language, recommend, request, sample }

with scenarios

// Every question's parameters and fields, and some that are nearly those.
const option_names: List<Text> = [
  "max_families", "style", "max_characters", "limit", "styles", "languages", "samples", "lead",
  "exclude", "keep_whole", "family", "after", "Limit", "MAX_FAMILIES", "style[]", "max families",
  "é",
]

fn expect_refused(reply: Reply, parameter: Str) {
  expect reply.status() == 400 and reply.text_at("field") == parameter
  expect reply.text_at("error").contains(parameter)
}

test "a question is refused for a query parameter that it doesn't take, after its caller's checks" {
  with_server(() => {
    put_characters("alder", "a")
    body = request(samples: [sample("a")])
    for (path, stray) in [
      ("/recommendations?", "exclude=alder"),
      ("/recommendations?max_families=2&", "max=1"),
      ("/families/alder/check?", "style=bold"),
    ] {
      expect_refused(admin().post("{path}{stray}", body), stray.cut('=').0)
      expect admin().post(path[..path.size - 1], body).status() == 200
    }

    advice = "/families/alder/suggestions?style=regular"
    expect_refused(admin().get("{advice}&styles=bold"), "styles")
    expect admin().get(advice).status() == 200

    expect anonymous().post("/recommendations?exclude=alder", body).status() == 401
    expect add_account("ann", "customer").get("{advice}&styles=bold").status() == 403
  })
}

test "each question takes just its own parameters, and names a stray one whatever else is wrong" {
  set_time_limit(120s)
  with_server(() => {
    put_characters("alder", "a")
    given = request(samples: [sample("a")])
    for (method, path, body, own) in [
      ("POST", "/families/alder/check?", given[..], ""),
      ("POST", "/recommendations?", given[..], "max_families"),
      ("GET", "/families/alder/suggestions?style=regular&", "", "style max_characters limit"),
    ] {
      for name in option_names {
        query = "{name.percent_encode()}=2"
        if own.words().has(name) {
          expect admin().call(method, path + query, body).status() == 200
          escaped = "%{Int(name[0]).hex(2)}{name[1..]}=2&"
          expect admin().call(method, path + escaped, body).status() == 200
          continue
        }

        for stray in [
          query,
          "{query}&{query}",
          query.trim_suffix("2"),
          "{query}&max_families=0&limit=0",
        ] {
          expect_refused(admin().call(method, path + stray, body), name)
        }

        // Here the body or the required parameter is missing too.
        empty = if method == "POST" { "\{}" } else { "" }
        expect_refused(admin().call(method, "{path.cut('?').0}?{query}", empty), name)
      }
    }

    expect_refused(admin().post("/recommendations?keep_whole", given), "keep_whole")
    nameless = admin().post("/recommendations?=2", given)
    expect nameless.status() == 400 and nameless.text_at("code") == "unknown_parameter"

    for path in ["/families", "/languages", "/families/alder/fonts/regular"] {
      expect admin().get("{path}?exclude=alder").status() == 200
    }
  })
}

test "a parameter that's out of range or given twice is refused, and the error names it" {
  with_server(() => {
    put_characters("alder", "a")
    put_language("de", ["a", "ä", "ö"])
    put_language("en", ["a"])
    expect recommend(request(["en"]), max_families: 12).status() == 200
    for query in ["max_families=13", "max_families=1&max_families=3"] {
      expect_refused(admin().post("/recommendations?{query}", request(["en"])), "max_families")
    }

    for parameter in ["max_characters", "limit"] {
      path = "/families/alder/suggestions?style=regular&{parameter}"
      expect admin().get("{path}=100").status() == 200
      for value in [0, 101] { expect_refused(admin().get("{path}={value}"), parameter) }
    }
  })
}
