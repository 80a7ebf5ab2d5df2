import tasks
import server/scenarios { power_loss, start }
import ./steps { Cast, confirm, is_refused, pdf, place, upload, with_cast }

with scenarios

test "a ton supports one ton of shirts, however often it's uploaded" {
  with_cast((Cast { mill, loom, bo, cy, .. }) => {
    first = place(mill, bo, 600, [upload(mill, "TC-1", 1000)])
    too_much = place(loom, cy, 401, [upload(loom, "tc1", 10_000)])
    rest = place(mill, cy, 400, [upload(mill, "TC-1", 1000)])

    expect confirm(bo, first).text_at("status") == "confirmed"
    expect loom.get("{too_much}/support").json_at("supportable") == "400.00"
    expect is_refused(confirm(cy, too_much), 409, "unsupported")
    expect cy.get(too_much).text_at("order.status") == "pending"
    for _ in 0..2 { expect confirm(cy, rest).status() == 200 }
    expect loom.get("{too_much}/support").json_at("supportable") == "0.00"
  })
}

test "a Turkish issuer's ton is still one ton when its name is typed in capitals" {
  with_cast((Cast { mill, bo, .. }) => {
    statuses = ["Ekolojik Tarım", "EKOLOJİK TARIM"].map(issuer => {
      ton = upload(mill, "1", 1000, issuer, file: pdf(issuer))
      confirm(bo, place(mill, bo, 1000, [ton])).status()
    })

    expect statuses == [200, 409]
  })
}

test "a confirmed order moves to its other certificate, and stays fully supported" {
  with_cast((Cast { mill, bo, cy, .. }) => {
    (a, b) = (upload(mill, "A", 1000), upload(mill, "B", 1000))
    flexible = place(mill, bo, 800, [a, b])
    expect confirm(bo, flexible).status() == 200
    expect mill.get("{flexible}/support").json_at("shares.0.kilograms") == "800.00"
    evidence = bo.get(flexible).body

    expect confirm(cy, place(mill, cy, 900, [a])).status() == 200
    power_loss()
    start([])
    support = mill.get("{flexible}/support")
    expect [0, 1].map(i => support.json_at("shares.{i}.kilograms")) == ["100.00", "700.00"]
    expect bo.get(flexible).body == evidence
    expect confirm(cy, place(mill, cy, 301, [a, b])).status() == 409
  })
}

test "a certificate supports orders from its first day to its last" {
  with_cast((Cast { mill, bo, .. }) => {
    ton = upload(mill, "TC-1", 1000)
    statuses = ["2026-12-31", "2027-01-01", "2027-12-31", "2028-01-01", "9999-12-31"].map(date => {
      confirm(bo, place(mill, bo, 1, [ton], date)).status()
    })

    expect statuses == [409, 200, 200, 409, 409]
  })
}

test "only its buyer confirms an order, can't take that back, and doesn't see how it's supported" {
  with_cast((Cast { audra, mill, loom, bo, cy }) => {
    order = place(mill, bo, 5, [upload(mill, "TC-1", 1000)])
    expect [mill, audra, cy, bo].map(client => confirm(client, order).status())
      == [403, 403, 404, 200]
    expect [mill, audra, loom, bo].map(client => client.get("{order}/support").status())
      == [200, 200, 404, 403]
    for party in [mill, bo] { expect is_refused(party.delete(order), 409, "confirmed") }
  })
}

test "buyers who confirm at once get no more than exists" {
  with_cast((Cast { mill, bo, cy, .. }) => {
    ton = upload(mill, "TC-1", 1000)
    orders = [bo, cy, bo, cy].map(buyer => (buyer, place(mill, buyer, 400, [ton])))
    statuses =
      simulate(only: [], () => tasks.map_index(4, i => confirm(orders[i].0, orders[i].1).status()))
    expect statuses.sorted() == [200, 200, 409, 409]
  })
}

test "an order that's confirmed and withdrawn at once ends up as just one of those" {
  with_cast((Cast { mill, bo, .. }) => {
    ton = upload(mill, "TC-1", 1000)
    (order, other) = (place(mill, bo, 700, [ton]), place(mill, bo, 1000, [ton]))
    statuses = simulate(
      only: [],
      () => tasks.all(() => confirm(bo, order).status(), () => mill.delete(order).status()),
    )
    left = mill.get("{other}/support").json_at("supportable")
    expect (statuses == (200, 409) and left == "300.00")
      or (statuses == (404, 204) and left == "1000.00")
  })
}
