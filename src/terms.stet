// The commands that set the terms which work is billed under.
import ./access
import ./protocol { Setting }
import ./state { Holiday, State }

// Returns the reply.
pub fn set(edit state: State, user: Str, setting: Setting) -> Text {
  access.check_admin(user)
  match setting {
    :client(name, client) => state.clients.put(name, client)
    :rules(from, rules) => state.overtime_rules.put(from, rules)
    :firm_holiday(date, true) => state.firm_holidays.put(date, Holiday {})
    :firm_holiday(date, false) => state.firm_holidays.remove(date)
    :client_holiday(client, date, is_holiday) => {
      _ = state.client(client)
      if is_holiday {
        state.client_holidays.put((client, date), Holiday {})
      } else {
        state.client_holidays.remove((client, date))
      }
    }
    :project(name, project) => {
      _ = state.client(project.client)
      state.projects.put(name, project)
    }
    :contract(project, from, contract) => {
      _ = state.project(project)
      state.contracts.put((project, from), contract)
    }
  }

  "OK"
}
