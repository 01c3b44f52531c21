// The commands that set the terms which work is billed under.
import ./access
import ./protocol { Setting }
import ./state { State }

// Returns the reply.
pub fn set(edit state: State, user: Str, setting: Setting) -> Text {
  access.check_admin(user)
  match setting {
    :client(name, client) => state.clients.put(name, client)
    :rules(from, rules) => state.overtime_rules.put(from, rules)
  }

  "OK"
}
