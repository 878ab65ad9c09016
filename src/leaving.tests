// What the server does when members, editors and admins delete their accounts.
import tasks
import server/scenarios { TestClient, day, start, wait }
import ./bodies { outline, riff }
import ./scenes { greensleeves, log_in, page, sign_up, transcribe, with_server }

// Restarts the server with another ADMIN_NAME, and logs that admin in.
fn add_admin(name: Str) -> TestClient {
  start(["ADMIN_NAME={name}", "ADMIN_PASSWORD={name} plays guitar"])
  log_in(name)
}

test "an old session needs the password to delete the account" with scenarios {
  with_server(() => {
    ann = sign_up("ann")
    wait(day)
    expect ann.delete("/me").status() == 403
    expect ann.call("DELETE", "/me", `{"password":"ann plays guitar"}`).status() == 204
  })
}

test "an admin may leave only while another remains" with scenarios {
  with_server(() => {
    (admin, ann) = (log_in("admin"), sign_up("ann"))
    refused = admin.delete("/me")
    expect refused.status() == 409 and refused.text_at("error") == "last_admin"
    expect admin.put("/editors/ann", "").status() == 204
    expect admin.delete("/me").text_at("error") == "last_admin"
    expect ann.delete("/me").status() == 204

    second = add_admin("second")
    expect admin.delete("/me").status() == 204
    expect admin.get("/songs").status() == 401
    expect second.delete("/me").text_at("error") == "last_admin"
  })
}

test "however many admins leave at once, and whatever fails, one remains" with scenarios {
  set_time_limit(120s)
  count = each(2, 3)
  with_server(() => {
    _ = sign_up("ann")
    admins = [log_in("admin")] + List.filled_by(count - 1, i => add_admin("admin-{i}"))
    _ = simulate(() => tasks.map_index(count, i => admins[i].delete("/me")))

    // Those whose calls were cut off try again.
    for admin in admins { _ = admin.delete("/me") }
    statuses = admins.map(admin => admin.put("/editors/ann", "").status())
    expect statuses.sorted() == [204] + List.filled(count - 1, 401)
  })
}

test "a song's requester and editor are credited as former members once they leave" with scenarios {
  with_server(() => {
    (cy, di) = (sign_up("cy"), sign_up("di"))
    _ = log_in("admin").put("/editors/di", "")
    song = "/songs/{cy.post("/songs", greensleeves).text_at("id")}"
    _ = di.put("{song}/outline", outline([("riff", 1)], "riff"))
    for name in ["ann", "bo"] { _ = transcribe(sign_up(name), song, "riff", riff("1:0")) }
    expect page(song).contains("\nRequested by cy\nOutlined by di\n")

    for member in [cy, di] { expect member.delete("/me").status() == 204 }
    expect page(song).ends_with(
      "\nRequested by a former member\nOutlined by a former member\n[riff] transcribed by ann, bo\n"
    )
  })
}
