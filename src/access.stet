// Who may do what. A user is the name that TOKENS gives to a token.
import ./names { Name }
import ./refusal { Refusal }
import ./state { State }

const admin = "admin"

pub fn check_admin(user: Str) {
  if user != admin { fail Refusal(:forbidden, "only the admin sets the terms") }
}

pub fn check_lead(state: State, user: Str, project: Name) {
  if user != state.project(project).lead and user != admin {
    fail Refusal(:forbidden, "you don't lead {project}")
  }
}
