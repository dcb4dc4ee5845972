// Who is calling, and in which role. An installer may do all that an operator may.
import codec
import error
import settings
import server/auth
import server/config
import server/http
import server/verbs
import ./state { database }

pub const player_role = 0
pub const operator_role = 1
pub const installer_role = 2

pub type Operator = verbs.HasRole<Text, operator_role>
pub type Installer = verbs.HasRole<Text, installer_role>

// The player of one panel. Staff can't stand in for it, since only it knows whether it's ready.
pub check PlayerCaller { pub caller: http.SignedIn<Text>, pub wall_id: Text, pub panel_id: Text }

pub PlayerCaller is verbs.Caller<Text> {
  checks = ["player"]
  fn admit(take by: http.SignedIn<Text>, _given: (), edit _tx: verbs.NoDatabase) -> PlayerCaller {
    if by.role != player_role { fail error.forbidden() }
    parts = by.id.split(':').map(part => copy part)
    ["player", wall_id, panel_id] = parts else panic("a player's id comes from player_id")
    PlayerCaller { caller: by, wall_id, panel_id }
  }
}

pub fn player_id(wall_id: Str, panel_id: Str) -> Text { "player:{wall_id}:{panel_id}" }

pub type StaffTokens { installers: config.Tokens, operators: config.Tokens }

pub fn StaffTokens.from_env() -> StaffTokens {
  StaffTokens {
    installers: config.tokens_from_env("INSTALLER_TOKENS"),
    operators: if settings.has("OPERATOR_TOKENS") {
      config.tokens_from_env("OPERATOR_TOKENS")
    } else {
      config.empty_tokens()
    },
  }
}

pub fn sign_in(staff: StaffTokens, request: http.SignInRequest) -> auth.SignIn<Text> {
  if auth.verify_token(request.bearer(), staff.installers) is some(proof) {
    return auth.by_proof(proof, installer_role)
  }

  if auth.verify_token(request.bearer(), staff.operators) is some(proof) {
    return auth.by_proof(proof, operator_role)
  }

  auth.by_hash(request.bearer(), hash => {
    (wall_id, panel_id) = database.state().panel_with_key(codec.hex(hash)) else return :unknown
    :found(player_id(wall_id, panel_id), player_role)
  })
}
