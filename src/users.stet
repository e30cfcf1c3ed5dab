// Users and their tokens, which the administrator manages.
import codec
import error
import json { Json }
import keys
import server/auth
import server/http { Created, Reply, Request, Response, Staff }
import server/verbs { Verbs }
import ./state { administrator_role, database, User, UserName }

pub fn add_routes(edit router: http.Router<Text>) {
  router.write("POST /users", add)
  router.write("POST /users/:name/token", replace_token)
  router.write("DELETE /users/:name/token", revoke_token)
}

pub fn sign_in(request: http.SignInRequest, administrator_keys: [keys.Key]) -> auth.SignIn<Text> {
  for key in administrator_keys {
    verified = auth.verify_key("Administrator", request.bearer(), key) catch e {
      return auth.key_unavailable(e)
    }

    if verified is not none { return auth.by_proof(verified, administrator_role) }
  }

  auth.by_hash(request.bearer(), hash => {
    (name, _) =
      database.state().users.find(it => it.token_hash, codec.hex(hash)) else return :unknown
    :found(name, 0)
  })
}

data Named is Json { name: UserName }

fn add(caller: Staff<Text>, request: Request, new: Named) -> Response {
  token = auth.new_token()
  database.write(request, caller, (state, _) => {
    if state.users.has(new.name) {
      fail error.conflict("that name is taken", code: "name_taken")
    }

    state.users.insert(new.name, User { token_hash: codec.hex(token.hash) })
    Created(new).respond().with_token("token", token)
  })
}

fn replace_token(caller: Staff<Text>, request: Request, name: UserName) -> Response {
  token = auth.new_token()
  database.write(request, caller, (state, _) => {
    if not state.users.has(name) { fail error.not_found() }
    state.users.put(name, User { token_hash: codec.hex(token.hash) })
    Created(Named { name }).respond().with_token("token", token)
  })
}

fn revoke_token(caller: Staff<Text>, request: Request, name: UserName) -> Response {
  database.write(request, caller, (state, _) => {
    if not state.users.has(name) { fail error.not_found() }
    state.users.put(name, User { token_hash: none })
    http.empty(204)
  })
}
