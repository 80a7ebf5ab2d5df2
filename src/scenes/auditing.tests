import server/scenarios
import ./steps { Cast, confirm, place, post_order, uploaded, with_cast }

with scenarios

test "an auditor sees one ton behind ten tons of shirts" {
  with_cast((Cast { audra, mill, loom, bo, cy }) => {
    expect audra.get("/overclaims").body == `{"shortfall":0.00,"groups":[]}`
    for _ in 0..5 {
      _ = confirm(bo, place(mill, bo, 1000, [uploaded(mill, "TC-1", 1000)]))
      _ = confirm(cy, place(loom, cy, 1000, [uploaded(loom, "tc1", 1000)]))
    }

    report = audra.get("/overclaims")
    expect report.int_at("groups.size") == 1 and report.int_at("groups.0.orders.size") == 10
    expect ["claimed", "available", "shortfall"].map(field => report.json_at("groups.0.{field}"))
      == ["10000.00", "1000.00", "9000.00"]
    expect report.text_at("groups.0.certificates.0.number") == "TC-1"
    expect report.body.count(`"status":"confirmed"`) == 1
    for outsider in [mill, bo] { expect outsider.get("/overclaims").status() == 403 }
  })
}

test "a group has just the orders that compete, and goes when one is withdrawn" {
  with_cast((Cast { audra, mill, bo, cy, .. }) => {
    (a, b, c) = (uploaded(mill, "A", 100), uploaded(mill, "B", 100), uploaded(mill, "C", 1000))
    (first, _) = (place(mill, bo, 150, [a, b]), place(mill, bo, 60, [b]))
    _ = place(mill, cy, 900, [a, c])  // C alone is enough for this one.
    _ = post_order(mill, "cy", 7, [c], "2028-01-01")

    report = audra.get("/overclaims")
    expect report.json_at("shortfall") == "17.00" and report.int_at("groups.size") == 2
    expect report.json_at("groups.0.claimed") == "210.00"
      and report.int_at("groups.0.certificates.size") == 2
    expect report.json_at("groups.1.claimed") == "7.00"
      and report.json_at("groups.1.certificates") == "[]"

    expect mill.delete(first).status() == 204
    expect audra.get("/overclaims").json_at("shortfall") == "7.00"
  })
}
