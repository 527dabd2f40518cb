// The lists that come in pages.
import server/scenarios
import ../lab/fixtures { aging }
import ./helpers { request, with_lab }

test "a list refuses a filter that it doesn't have" with scenarios {
  with_lab(lab => {
    id = request(lab.mia, [aging])
    for (path, name) in [
      ("/loads?status=running", "status"),
      ("/samples?metallurgist=x", "metallurgist"),
      ("/samples/:id/history?status=held", "status"),
    ] {
      refusal = lab.mia.get(path.replace(":id", id))
      expect refusal.status() == 400 and refusal.text_at("message").starts_with("{name}: ")
    }
  })
}

type ParameterName = Text where 1 <= it.size <= 40

test "every list that comes in pages names any parameter that it doesn't take" (name: ParameterName)
    with scenarios {
  if name is "from" | "limit" { return }
  with_lab(lab => {
    id = request(lab.mia, [aging])
    for (method, pattern) in scenarios.served_routes() {
      path = pattern.replace(":id", id)
      has_pages = method == "GET" and lab.mia.get("{path}?limit=0").status() == 400
      if not has_pages or (path == "/samples" and name == "status") { continue }

      for known in ["", "from=&limit=1", "&%6Cimit=1&"] {
        expect lab.mia.get("{path}?{known}").status() == 200
      }

      for query in ["NAME", "NAME=&limit=1", "limit=1&NAME=x"] {
        refusal = lab.mia.get("{path}?{query.replace("NAME", name.percent_encode())}")
        expect refusal.status() == 400 and refusal.text_at("field") == name
      }
    }
  })
}
