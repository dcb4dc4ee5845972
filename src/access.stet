// Who is calling, and in which role. An installer may do all that an operator may.
import settings
import server/auth
import server/config
import server/http
import server/verbs

pub const operator_role = 1
pub const installer_role = 2

pub type Operator = verbs.HasRole<Text, operator_role>
pub type Installer = verbs.HasRole<Text, installer_role>

pub type StaffTokens { installers: config.Tokens, operators: config.Tokens }

pub fn StaffTokens.from_env() -> StaffTokens {
  StaffTokens {
    installers: config.tokens_from_env("INSTALLER_TOKENS"),
    operators: if settings.has("OPERATOR_TOKENS") {
      config.tokens_from_env("OPERATOR_TOKENS")
    } else {
      config.empty_tokens()
    },
  }
}

pub fn sign_in(staff: StaffTokens, request: http.SignInRequest) -> auth.SignIn<Text> {
  if auth.verify_token(request.bearer(), staff.installers) is some(proof) {
    return auth.by_proof(proof, installer_role)
  }

  auth.by_proof(auth.verify_token(request.bearer(), staff.operators), operator_role)
}
