// The parameters that the reports take. The tests of what each one answers are in reports/.
import keys
import server/scenarios
import ./scenes { enter_cow, owner, test_keys, with_server, with_token }
import ./reports/helpers { enter_three_sires_daughters }

with scenarios
with Keys, keys.KeyChecks = test_keys()

test "a report refuses a query parameter that it doesn't take, and names it" {
  with_server(() => {
    for (path, name) in [
      ("/breeding-list?Sire=Duke", "Sire"),
      ("/breeding-list?bull=Duke", "bull"),
      ("/rankings?asof=2026-03-01", "asof"),
      ("/rankings?sire=Duke", "sire"),
      ("/drops?by=fat", "by"),
    ] {
      reply = owner().get(path)
      expect reply.status() == 400
      expect reply.text_at("field") == name and reply.text_at("error").contains(name)
    }

    expect owner().get("/breeding-list?sire=Duke&by=fat&as_of=2026-12-01").status() == 200
  })
}

test "no report answers as though a parameter hadn't been sent" {
  taken = [
    ("/rankings", "as_of by"),
    ("/cows/1/herdmates", "as_of by"),
    ("/daughters/sires", "as_of by"),
    ("/daughters/dams", "as_of by"),
    ("/drops", "as_of"),
    ("/breeding-list", "as_of by sire"),
  ]
  parameters = [
    ("as_of", "2026-12-01"),
    ("by", "fat"),
    ("sire", "Duke"),
    ("cow_id", "1"),
    ("of", "dams"),
  ]
  with_server(() => {
    _ = enter_cow(owner(), "A")
    for (path, names) in taken {
      for (right, value) in parameters {
        for name in [right, right.upper_ascii(), "{right} ", "{right}[]", right[1..], "é{right}"] {
          sent = name.percent_encode()
          queries = ["{sent}={value}", "&{sent}={value}&"]
          if names.split(' ').has(name) {
            expect queries.all(query => owner().get("{path}?{query}").status() == 200)
            continue
          }

          for query in queries[..] + [sent, "{sent}=", "as_of=2026-12-01&{sent}={value}"] {
            reply = owner().get("{path}?{query}")
            expect reply.status() == 400 and reply.text_at("field") == name
          }
        }
      }
    }

    // A name that's escaped is still that name.
    expect owner().get("/rankings?%62y=fat").text_at("by") == "fat"
  })
}

test "an unknown parameter is refused after a wrong token, and before a future day or no such cow" {
  with_server(() => {
    expect owner().get("/cows/999/herdmates").status() == 404
    for query in ["x=1", "as_of=2999-01-01&x=1"] {
      reply = owner().get("/cows/999/herdmates?{query}")
      expect reply.status() == 400 and reply.text_at("field") == "x"
    }

    expect with_token("stranger", "wrong").get("/cows/999/herdmates?x=1").status() == 401
  })
}

test "the breeding list refuses a second bull" {
  with_server(() => {
    reply = owner().get("/breeding-list?sire=Duke&sire=Rex")
    expect reply.status() == 400 and reply.text_at("field") == "sire"
  })
}

// README.md gives this as a limit.
test "the list of cows, and a cow's own records, ignore a parameter that they don't take" {
  with_server(() => {
    enter_three_sires_daughters()
    expect owner().get("/cows?Tag=A").int_at("items.size") == 7
    expect owner().get("/cows/1/test-days?x=1").status() == 200
    totals = owner().get("/cows/1/lactations?asof=2026-03-01")
    expect totals.status() == 200 and totals.text_at("as_of") == "2027-03-01"
  })
}
