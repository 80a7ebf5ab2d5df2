import tasks
import server/scenarios { anonymous, kill, start }
import ./steps { admit, is_refused, log_in, set_role, sign_up, with_server }

with scenarios

test "only an auditor gives out roles, and they outlast a crash" {
  with_server(() => {
    audra = log_in("audra")
    (mill, newcomer) = (admit(audra, "mill", "factory"), sign_up("newcomer"))
    expect is_refused(set_role(newcomer, "newcomer", "auditor"), 403, "no_role")
    expect is_refused(set_role(mill, "newcomer", "buyer"), 403, "wrong_role")
    expect is_refused(set_role(audra, "audra", "buyer"), 409, "own_role")
    expect set_role(audra, "nobody", "buyer").status() == 404
    expect set_role(audra, "newcomer", "king").status() == 400
    expect audra.put("/members/newcomer/role", `{}`).status() == 400
    expect set_role(audra, "newcomer", "auditor").status() == 204

    kill()
    start([])
    expect newcomer.put("/members/audra/role", `{"role":null}`).status() == 204
    expect is_refused(set_role(audra, "mill", "buyer"), 403, "no_role")
  })
}

test "two auditors who dismiss each other at once leave one of them" {
  with_server(() => {
    audra = log_in("audra")
    pairs = [(audra, "alex"), (admit(audra, "alex", "auditor"), "audra")]
    statuses = simulate(only: [], () => {
      tasks.map_index(2, i => set_role(pairs[i].0, pairs[i].1, "buyer").status())
    })

    expect statuses.sorted() == [204, 403]
  })
}

test "a name can't be an email address" {
  with_server(() => {
    reply = anonymous().post("/join", `{"name":"bo@example.com","password":"a long password"}`)
    expect is_refused(reply, 400, "bad_name")
  })
}
