// Steps for the scripts that try the built server, on real sockets and files. A script is given the
// program's path in PROGRAM, a free port in PORT and its address in URL, and starts in an empty
// folder.
import error
import exec
import json { Json }
import settings
import tasks
import web

const password = "a long password"

data Token is Json { token: Text }
data Created is Json { id: Text }

// An upload's id, and its certificate's.
pub data Uploaded is Json { id: Text, certificate: Text }

pub fn start() -> exec.Child {
  program = settings.program("PROGRAM") else panic("PROGRAM isn't set")
  options = exec.Start {
    output: :pipe,
    env: [
      exec.Variable { name: "AUDITOR_NAME", value: "audra" },
      exec.Variable { name: "AUDITOR_PASSWORD", value: password },
    ],
    overrides: exec.any_environment(),
  }

  :started(server) = exec.start(program, options) else panic("the server didn't start")
  if Exec.stream(server, :output)?.next() is none { panic("the server didn't start") }
  server
}

fn client(path: Url, name: Str) -> web.Client {
  url = settings.url("URL") else panic("URL isn't set")
  var api = web.Client { site: web.site(url) }
  login = json.object().put("name", name).put("password", password).finish()
  api.auth = web.bearer_from_secret(api.post_json<Token>(path, login).token, url)
  api
}

pub fn admit(auditor: web.Client, name: Str, role: Str) -> web.Client {
  member = client("/join", name)
  body = json.object().put("role", role).finish()
  _ = auditor.request("/members/{name}/role", web.Request { method: "PUT", body: :json(body) })
  member
}

// An auditor, a factory, and the buyer that every order is for.
pub data Cast { auditor: web.Client, mill: web.Client, bo: web.Client }

pub fn admit_cast() -> Cast {
  auditor = client("/login", "audra")
  (mill, bo) = (admit(auditor, "mill", "factory"), admit(auditor, "bo", "buyer"))
  Cast { auditor, mill, bo }
}

pub fn stop(edit server: exec.Child) {
  if exec.stop(server, :term, 10s) is not :exited(0) { panic("the server didn't stop cleanly") }
}

// Uploads a certificate for all of 2027. Unless it's given a file, it has a small one of its own.
pub fn certify(
  factory: web.Client,
  issuer: Str,
  number: Str,
  kilograms: Int,
  file: Str? = none,
) -> Uploaded {
  path: Url = "/uploads?issuer={issuer}&number={number}&kilograms={kilograms}&valid_from=2027-01-01&valid_until=2027-12-31"
  small = "%PDF-1.7\n{issuer} {number}"
  factory.post(path, :bytes("application/pdf", file else small)).parse_json<Uploaded>()
}

pub fn place(factory: web.Client, kilograms: Int, uploads: [Text], name: Str = "shirts") -> Text {
  order = json.object().put("buyer", "bo").put("name", name).put("kilograms", kilograms)
  factory.post_json<Created>(
    "/orders",
    order.put("date", "2027-06-01").put("uploads", uploads).finish(),
  ).id
}

// Returns the reply, which has to have this status. The steps below pass 409 to get at a refusal.
fn ask(caller: web.Client, method: Str, path: Url, body: web.Body, status: Int) -> web.Response {
  :response(reply) =
    caller.send(path, web.Request { method, body }) else panic("a request got no reply in time")
  if reply.status != status {
    panic("a reply has the status {reply.status}, and not {status}")
  }

  reply
}

pub fn confirm(buyer: web.Client, order: Str, status: Int = 200) {
  _ = ask(buyer, "POST", "/orders/{order}/confirm", :empty, status)
}

pub fn revoke(auditor: web.Client, order: Str) {
  _ = ask(auditor, "POST", "/orders/{order}/revoke", :empty, 200)
}

// Gives a certificate a new weight, for all of 2027.
pub fn correct(
  auditor: web.Client,
  certificate: Str,
  kilograms: Int,
  status: Int = 200,
) -> web.Response {
  terms = json.object().put("kilograms", kilograms).put("valid_from", "2027-01-01")
  body = terms.put("valid_until", "2027-12-31").finish()
  ask(auditor, "PUT", "/certificates/{certificate}/terms", :json(body), status)
}

pub fn unite(auditor: web.Client, alias: Str, kept: Str, status: Int = 200) -> web.Response {
  body = json.object().put("into", kept).finish()
  ask(auditor, "POST", "/certificates/{alias}/unite", :json(body), status)
}

pub fn separate(auditor: web.Client, alias: Str, status: Int = 200) -> web.Response {
  ask(auditor, "POST", "/certificates/{alias}/separate", :empty, status)
}

// Does a step for each number below `count`, 50 at a time, and returns the results in order.
pub fn in_bulk<T: Copy + Owned>(
  count: Int,
  step: concurrent fn(Int) -> T fails error.Error,
) -> List<T> {
  parts = tasks.map_index(50, part => {
    var results = List<T>()
    for number in part..count by 50 { results.push(step(number)) }
    results
  })

  List.filled_by(count, number => parts[number % 50][number / 50])
}
