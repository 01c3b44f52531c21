// The commands that set the terms which work is billed under.
import ./protocol { Setting }
import ./state { State }

// Returns the reply.
pub fn set(edit state: State, setting: Setting) -> Text {
  match setting {
    :client(name, client) => state.clients.put(name, client)
  }

  "OK"
}
