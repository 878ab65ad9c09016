// The routes by which an admin appoints and dismisses editors.
import error
import server/http { Request, Response }
import server/members
import server/verbs { Verbs }
import ./state { admin_role, database, editor_role, player_role }

pub fn add_routes(edit router: http.Router<Text>) {
  router.write("PUT /editors/:name", appoint)
  router.write("DELETE /editors/:name", dismiss)
}

type Admin = verbs.HasRole<Text, admin_role>

fn appoint(admin: Admin, request: Request, name: Str) -> Response {
  set_role(admin, request, name, editor_role)
}

fn dismiss(admin: Admin, request: Request, name: Str) -> Response {
  set_role(admin, request, name, player_role)
}

fn set_role(admin: Admin, request: Request, name: Str, role: Int) -> Response {
  database.write(request, admin.caller, (_, tx) => {
    member = error.found(tx.members.by_name(name))
    if member.role >= admin_role { fail error.forbidden("an admin's role can't be changed") }
    members.set_role(edit tx, member.id, role, members.allowed_by_app(), database)
    http.empty(204)
  })
}
