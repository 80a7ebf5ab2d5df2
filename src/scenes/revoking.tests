import tasks
import server/scenarios { power_loss, start, wait }
import ./steps {
  Cast, confirm, correct, is_refused, orders_at, pdf, place, revoke, upload, with_cast,
}

with scenarios

test "an auditor revokes orders until a certificate's true weight can be recorded" {
  with_cast((Cast { audra, mill, bo, cy, .. }) => {
    inflated = upload(mill, "TC-1", 10_000)
    (certificate, cited) = (inflated.certificate, [inflated])
    a = place(mill, bo, 4000, cited)
    wait(1s)
    (b, c) = (place(mill, cy, 4000, cited), place(mill, bo, 600, cited))
    d = place(mill, bo, 400, cited)
    for (buyer, order) in [(bo, a), (cy, b), (bo, c)] {
      expect confirm(buyer, order).status() == 200
    }

    expect orders_at(correct(audra, certificate, 1000), "orders").sorted() == [a, b, c].sorted()

    revoked = revoke(audra, a)
    expect revoked.status() == 200 and revoked.text_at("status") == "revoked"
    refusal = correct(audra, certificate, 1000)
    expect is_refused(refusal, 409, "unsupported") and refusal.json_at("shortfall") == "3600.00"
    expect orders_at(refusal, "orders").sorted() == [b, c].sorted()

    expect revoke(audra, b).status() == 200 and correct(audra, certificate, 1000).status() == 200
    expect bo.get(c).text_at("order.status") == "confirmed"
    expect audra.get("/overclaims").json_at("groups") == "[]"
    expect is_refused(revoke(audra, d), 409, "pending")
    expect revoke(audra, "/orders/unknown").status() == 404
    expect confirm(bo, d).status() == 200

    expect is_refused(confirm(bo, place(mill, bo, 0.01, cited)), 409, "unsupported")

    power_loss()
    start([])
    expect bo.get("/orders").json_at("items.3") == revoked.body
    expect bo.get(bo.get(a).text_at("certificates.0.document")).body == pdf("mill's scan of TC-1")
    expect mill.get("{a}/support").body
      == `{"status":"revoked","kilograms":4000.00,"supportable":0.00,"shares":[]}`
    for reply in [confirm(bo, a), bo.delete(a), mill.delete(a)] {
      expect is_refused(reply, 409, "revoked")
    }

    again = revoke(audra, a)
    expect again.status() == 200 and again.body == revoked.body
    for party in [bo, mill] { expect revoke(party, c).status() == 403 }
    expect cy.get(a).status() == 404 and confirm(cy, a).status() == 404
  })
}

// The slower confirmation's plan may be made before the faster one, and used after the revocation.
test "an order that's confirmed twice and revoked at once never comes back" {
  with_cast((Cast { audra, mill, bo, .. }) => {
    cited = [upload(mill, "TC-1", 1000)]
    (order, other) = (place(mill, bo, 700, cited), place(mill, bo, 1000, cited))
    (late, _) = simulate(
      only: [],
      () => tasks.all(
        () => confirm(bo, order),
        () => expect confirm(bo, order).status() == 200 and revoke(audra, order).status() == 200,
      ),
    )

    expect late.status() == 200 or is_refused(late, 409, "revoked")
    expect bo.get(order).text_at("order.status") == "revoked"
    expect mill.get("{other}/support").json_at("supportable") == "1000.00"
  })
}

test "an order that's revoked while another pushes it aside holds nothing afterward" {
  with_cast((Cast { audra, mill, bo, cy, .. }) => {
    (a, b) = (upload(mill, "A", 1000), upload(mill, "B", 1000))
    (flexible, rigid) = (place(mill, bo, 800, [a, b]), place(mill, cy, 900, [a]))
    expect confirm(bo, flexible).status() == 200
    statuses = simulate(only: [], () => {
      tasks.all(() => confirm(cy, rigid).status(), () => revoke(audra, flexible).status())
    })

    expect statuses == (200, 200)
    expect mill.get("{flexible}/support").json_at("shares") == "[]"
    expect mill.get("{place(mill, bo, 2000, [a, b])}/support").json_at("supportable") == "1100.00"
  })
}
