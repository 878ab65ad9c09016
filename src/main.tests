// These tests run the real server on a simulated network, disk and clock.
import server/access_test { Customer }
import server/request_search
import server/scenarios { anonymous, day, wait }
import ./scenes { greensleeves, log_in, sign_up, with_server }

test "a member requests a song, once for each idempotency key" with scenarios {
  with_server(() => {
    ann = sign_up("ann").with_header("idempotency-key", "k")
    first = ann.post("/songs", greensleeves)
    expect first.status() == 201 and first.text_at("title") == "Greensleeves"
    expect ann.post("/songs", greensleeves).text_at("id") == first.text_at("id")
    expect anonymous().post("/songs", greensleeves).status() == 401
  })
}

test "a title is one line that isn't blank" with scenarios {
  with_server(() => {
    ann = sign_up("ann")
    expect ann.post("/songs", `{"title":" ","artist":"a"}`).status() == 400
    expect ann.post("/songs", `{"title":"a\nb","artist":"a"}`).status() == 400
  })
}

// The next two tests find each route by themselves, and copy the requests that are sent here.
fn set_up_customer(name: Str) -> Customer { Customer { people: [sign_up(name), log_in(name)] } }

// Members share all songs, so this is about roles and people who aren't signed in.
test "each route refuses those who may not use it" with scenarios {
  set_time_limit(5m)
  access_test.run(with_server, set_up_customer, [:shared("/*")])
}

test "no sequence of requests breaks a rule" (seed: request_search.Seed) with scenarios {
  request_search.run(with_server, seed, set_up_customer)
}

test "an old session needs the password to delete the account" with scenarios {
  with_server(() => {
    ann = sign_up("ann")
    wait(day)
    expect ann.delete("/me").status() == 403
    expect ann.call("DELETE", "/me", `{"password":"ann plays guitar"}`).status() == 204
  })
}
