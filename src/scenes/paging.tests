// The lists that come in pages.
import server/scenarios
import ../lab/fixtures { aging }
import ./helpers { column, request, with_lab }

test "a history goes on from where its last page ended" with scenarios {
  with_lab(lab => {
    id = request(lab.mia, [aging])
    expect lab.cancel(lab.claim_work()).status() == 200
    expect lab.mia.post("/samples/{id}/withdraw", "").status() == 200

    first = lab.mia.get("/samples/{id}/history?limit=3")
    expect column(first, "history", "event.type") == ["requested", "loaded", "load_canceled"]
    rest = lab.mia.get("/samples/{id}/history?limit=3&from={first.text_at("next")}")
    expect column(rest, "history", "event.type") == ["withdrawn"]
      and not rest.body.contains(`"next"`)
  })
}

test "loads come newest first, and a new one doesn't shift the next page" with scenarios {
  with_lab(lab => {
    _ = request(lab.mia, [aging])
    ids = List.filled_by(3, _ => lab.cancel(lab.claim_work()).text_at("id"))
    first = lab.tom.get("/loads?limit=2")
    expect column(first, "loads", "id") == [ids[2], ids[1]]

    expect lab.claim_work().status() == 201
    rest = lab.tom.get("/loads?limit=2&from={first.text_at("next")}")
    expect column(rest, "loads", "id") == [ids[0]] and not rest.body.contains(`"next"`)

    expect lab.tom.get("/loads?limit=200").status() == 200
    expect lab.tom.get("/loads?limit=201").status() == 400
  })
}

test "a list refuses a filter that it doesn't have" with scenarios {
  with_lab(lab => {
    id = request(lab.mia, [aging])
    for (path, name) in [
      ("/loads?status=running", "status"),
      ("/samples?metallurgist=x", "metallurgist"),
      ("/samples/:id/history?status=held", "status"),
    ] {
      refusal = lab.mia.get(path.replace(":id", id))
      expect refusal.status() == 400 and refusal.text_at("message").starts_with("{name}: ")
    }
  })
}

type ParameterName = Text where 1 <= it.size <= 40

test "every list that comes in pages names any parameter that it doesn't take" (name: ParameterName)
    with scenarios {
  if name is "from" | "limit" { return }
  with_lab(lab => {
    id = request(lab.mia, [aging])
    for (method, pattern) in scenarios.served_routes() {
      path = pattern.replace(":id", id)
      has_pages = method == "GET" and lab.mia.get("{path}?limit=0").status() == 400
      if not has_pages or (path == "/samples" and name == "status") { continue }

      for known in ["", "from=&limit=1", "&%6Cimit=1&"] {
        expect lab.mia.get("{path}?{known}").status() == 200
      }

      for query in ["NAME", "NAME=&limit=1", "limit=1&NAME=x"] {
        refusal = lab.mia.get("{path}?{query.replace("NAME", name.percent_encode())}")
        expect refusal.status() == 400 and refusal.text_at("field") == name
      }
    }
  })
}
