// Who a caller is, and what they may do.
import server/auth
import server/config
import server/http
import server/verbs

// A higher role includes the lower ones.
pub const manager_role = 2

pub type Manager = verbs.HasRole<Text, manager_role>

// Managers are named in a setting, so no request can make one.
pub fn sign_in(managers: config.Tokens, request: http.SignInRequest) -> auth.SignIn<Text> {
  auth.by_proof(auth.verify_token(request.bearer(), managers), manager_role)
}
