// Who may do what. A user is the name that TOKENS gives to a token.
import ./refusal { Refusal }

const admin = "admin"

pub fn check_admin(user: Str) {
  if user != admin { fail Refusal(:forbidden, "only the admin sets the terms") }
}
