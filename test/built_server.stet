// Starts the built server and calls it, for run.stet and slow/rush.stet. This isn't a script
// itself.
import exec
import json
import settings
import web

const installer_token = "installer-token-0123456789"

// Starts the server, and waits until it says that it's ready. `log` is where its log goes.
pub fn start(log: exec.Stdio) -> exec.Child {
  program = settings.program("PROGRAM") else panic("PROGRAM isn't set")
  options = exec.Start {
    output: :pipe,
    error: log,
    overrides: exec.any_environment(),
    env: [exec.Variable { name: "INSTALLER_TOKENS", value: "ida:{installer_token}" }],
  }

  :started(server) = exec.start(program, options) else panic("the server didn't start")
  if Exec.stream(server, :output)?.next() is none { panic("the server didn't start") }
  server
}

pub fn stop(take server: exec.Child) {
  if exec.stop(server, :term, 10s) is not :exited(0) { panic("the server didn't stop cleanly") }
}

// A patient caller waits a minute for a reply, and may repeat a request whose connection is lost.
pub type Caller { client: web.Client, is_patient: Bool }

fn Caller.new(token: Str, is_patient: Bool) -> Caller {
  url = settings.url("URL") else panic("URL isn't set")
  timeout = if is_patient { some(1m) } else { none }
  auth = web.bearer_from_secret(copy token, url)
  Caller { client: web.Client { site: web.site(url), auth, timeout }, is_patient }
}

pub fn new_installer(is_patient: Bool = false) -> Caller { Caller(installer_token, is_patient) }

// Issues a key for the panel at this position. Its player is as patient as the installer.
pub fn new_player(installer: Caller, wall_id: Str, position: Int) -> Caller {
  issued = send(installer, "POST", "/walls/{wall_id}/panels/p{position}/key")
  Caller(issued.at("key").text(), installer.is_patient)
}

pub fn send(caller: Caller, method: Str, path: Url, body: Str = "") -> json.Doc {
  reply = caller.client.request(path, web.Request {
    method,
    body: if body == "" { :empty } else { :json(body) },
    effect: if caller.is_patient { :repeatable } else { :by_method },
  })

  json.parse(if reply.status == 204 { "null".bytes } else { reply.body })
}

pub fn check_in(player: Caller, health: Str) -> json.Doc {
  send(player, "POST", "/player/check-in", json.object().put("health", health).finish())
}

// The panel at this position in its wall's list, with a frame of `edge` all round.
pub fn panel_json(position: Int, x: Int, y: Int, width: Int, height: Int, edge: Int = 0) -> Text {
  """
    \{"id": "p{position}", "x": {x}, "y": {y}, "width": {width}, "height": {height},
      "frame": \{"top": {edge}, "right": {edge}, "bottom": {edge}, "left": {edge}}}
    """
}
