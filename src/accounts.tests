import server/scenarios
import ./scenes { sign_up, with_server }

test "logging out ends just the session that asks" with scenarios {
  with_server(() => {
    (first, second) = (sign_up("ann"), scenes.log_in("ann"))
    expect first.post("/logout", "").status() == 204
    expect first.get("/songs").status() == 401 and second.get("/songs").status() == 200
  })
}
