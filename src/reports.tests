// The parameters that the reports take. The tests of what each one answers are in reports/.
import keys
import server/scenarios
import ./scenes { enter_cow, owner, test_keys, with_server }

with scenarios
with Keys, keys.KeyChecks = test_keys()

test "a report refuses a query parameter that it doesn't take, and names it" {
  with_server(() => {
    for (path, name) in [
      ("/breeding-list?Sire=Duke", "Sire"),
      ("/breeding-list?bull=Duke", "bull"),
      ("/rankings?asof=2026-03-01", "asof"),
      ("/rankings?sire=Duke", "sire"),
      ("/drops?by=fat", "by"),
    ] {
      reply = owner().get(path)
      expect reply.status() == 400
      expect reply.text_at("field") == name and reply.text_at("error").contains(name)
    }

    expect owner().get("/breeding-list?sire=Duke&by=fat&as_of=2026-12-01").status() == 200
  })
}

test "no report answers as though a parameter hadn't been sent" {
  taken = [
    ("/rankings", "as_of by"),
    ("/cows/1/herdmates", "as_of by"),
    ("/daughters/sires", "as_of by"),
    ("/daughters/dams", "as_of by"),
    ("/drops", "as_of"),
    ("/breeding-list", "as_of by sire"),
  ]
  parameters = [
    ("as_of", "2026-12-01"),
    ("by", "fat"),
    ("sire", "Duke"),
    ("cow_id", "1"),
    ("of", "dams"),
  ]
  with_server(() => {
    _ = enter_cow(owner(), "A")
    for (path, names) in taken {
      for (right, value) in parameters {
        for name in [right, right.upper_ascii(), "{right} ", "{right}[]", right[1..], "é{right}"] {
          sent = name.percent_encode()
          queries = ["{sent}={value}", "&{sent}={value}&"]
          if names.split(' ').has(name) {
            expect queries.all(query => owner().get("{path}?{query}").status() == 200)
            continue
          }

          for query in queries[..] + [sent, "{sent}=", "as_of=2026-12-01&{sent}={value}"] {
            reply = owner().get("{path}?{query}")
            expect reply.status() == 400 and reply.text_at("field") == name
          }
        }
      }
    }

    // A name that's escaped is still that name.
    expect owner().get("/rankings?%62y=fat").text_at("by") == "fat"
  })
}
