// Who may do what. A user is the name that TOKENS gives to a token.
import ./names { Name }
import ./refusal { Refusal }
import ./state { State }

const admin = "admin"

pub spec fn may_use(state: State, user: Str, project: Name) -> Bool {
  state.projects.row(project) is some(row) and (user == row.lead or user == "admin")
}

pub fn check_admin(user: Str, action: Str) {
  claim succeeds == (user == "admin")

  if user != admin { fail Refusal(:forbidden, "only the admin {action}") }
}

pub fn check_lead(state: State, user: Str, project: Name) {
  claim succeeds == may_use(state, user, project)

  if user != state.project(project).lead and user != admin {
    fail Refusal(:forbidden, "you don't lead {project}")
  }
}
