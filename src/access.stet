// Who is calling, and in which role.
import server/auth
import server/config
import server/http
import server/verbs

pub const installer_role = 2

pub type Installer = verbs.HasRole<Text, installer_role>

pub type StaffTokens { installers: config.Tokens }

pub fn StaffTokens.from_env() -> StaffTokens {
  StaffTokens { installers: config.tokens_from_env("INSTALLER_TOKENS") }
}

pub fn sign_in(staff: StaffTokens, request: http.SignInRequest) -> auth.SignIn<Text> {
  auth.by_proof(auth.verify_token(request.bearer(), staff.installers), installer_role)
}
