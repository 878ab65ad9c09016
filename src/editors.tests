import server/scenarios
import ./scenes { log_in, sign_up, with_server }

test "only the admin appoints and dismisses editors" with scenarios {
  with_server(() => {
    (admin, ann) = (log_in("admin"), sign_up("ann"))
    expect ann.put("/editors/ann", "").status() == 403
    expect admin.put("/editors/ann", "").status() == 204
    expect ann.delete("/editors/ann").status() == 403
    expect admin.delete("/editors/ann").status() == 204
    expect admin.put("/editors/nobody", "").status() == 404
    expect admin.delete("/editors/admin").status() == 403
  })
}
