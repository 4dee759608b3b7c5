// Starts the built server, for the scripts in this folder. Each runs in an empty folder, with the
// program's path in PROGRAM and its address in URL.
import error
import exec
import io
import json { Json }
import settings
import web

// Starts the server, and waits until it says that it's ready.
pub fn start() -> exec.Child {
  program = settings.program("PROGRAM") else panic("PROGRAM isn't set")
  options = exec.Start { output: :pipe, error: :inherit, overrides: exec.any_environment() }
  :started(server) = exec.start(program, options) else panic("the server didn't start")
  if Exec.stream(server, :output)?.next() is none { panic("the server didn't start") }
  server
}

data Joined is Json { token: Text }

// Returns a client that's signed in as Ann. `route` is "/join" or "/login".
pub fn as_ann(route: Url) -> web.Client {
  url = settings.url("URL") else panic("URL isn't set")
  var api = web.Client { site: web.site(url) }
  token = api.post_json<Joined>(route, `{"name":"ann","password":"ann password"}`).token
  api.auth = web.bearer_from_secret(copy token, url)
  api
}

// Starts the server on a store that an earlier build wrote, and checks it as Ann. Each store_
// script embeds the folder of the same name, whose files must never be changed.
pub fn with_old_store(files: [(Str, [u8])], check: fn(web.Client) fails error.Error) {
  io.make_folders("data")
  for (name, contents) in files { io.save("data/{name}", contents) }

  server = start()
  check(as_ann("/login"))
  _ = exec.stop(server, :term, 10s)
}
