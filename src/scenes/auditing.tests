import tasks
import server/scenarios { wait }
import ../certificate { Kilograms }
import ./steps { Cast, confirm, correct, is_refused, place, post_order, upload, with_cast }

with scenarios

test "an auditor sees one ton behind ten tons of shirts" {
  with_cast((Cast { audra, mill, loom, bo, cy }) => {
    expect audra.get("/overclaims").body == `{"shortfall":0.00,"groups":[]}`
    for _ in 0..5 {
      _ = confirm(bo, place(mill, bo, 1000, [upload(mill, "TC-1", 1000)]))
      _ = confirm(cy, place(loom, cy, 1000, [upload(loom, "tc1", 1000)]))
    }

    report = audra.get("/overclaims")
    expect report.int_at("groups.size") == 1 and report.int_at("groups.0.orders.size") == 10
    expect ["claimed", "available", "shortfall"].map(field => report.json_at("groups.0.{field}"))
      == ["10000.00", "1000.00", "9000.00"]
    expect report.text_at("groups.0.certificates.0.number") == "TC-1"
    expect report.body.count(`"status":"confirmed"`) == 1
    for outsider in [mill, bo] { expect outsider.get("/overclaims").status() == 403 }
  })
}

test "a group has just the orders that compete, and goes when one is withdrawn" {
  with_cast((Cast { audra, mill, bo, cy, .. }) => {
    (a, b, c) = (upload(mill, "A", 100), upload(mill, "B", 100), upload(mill, "C", 1000))
    (first, _) = (place(mill, bo, 150, [a, b]), place(mill, bo, 60, [b]))
    _ = place(mill, cy, 900, [a, c])  // C alone is enough for this one.
    _ = post_order(mill, "cy", 7, [c], "2028-01-01")

    report = audra.get("/overclaims")
    expect report.json_at("shortfall") == "17.00" and report.int_at("groups.size") == 2
    expect report.json_at("groups.0.claimed") == "210.00"
      and report.int_at("groups.0.certificates.size") == 2
    expect report.json_at("groups.1.claimed") == "7.00"
      and report.json_at("groups.1.certificates") == "[]"

    expect mill.delete(first).status() == 204
    expect audra.get("/overclaims").json_at("shortfall") == "7.00"
  })
}

test "an auditor corrects an inflated certificate, as far as confirmed orders allow" {
  with_cast((Cast { audra, mill, bo, .. }) => {
    inflated = upload(mill, "A", 10_000)
    id = inflated.certificate
    order = place(mill, bo, 1500, [inflated, upload(mill, "B", 500)])
    expect confirm(bo, order).status() == 200

    expect correct(mill, id, 20_000).status() == 403
      and correct(audra, "unknown", 5).status() == 404
    expect correct(audra, id, 1000, until: "2026-01-01").status() == 400
    expect is_refused(correct(audra, id, 999), 409, "unsupported")
    expect is_refused(correct(audra, id, 10_000, until: "2027-05-31"), 409, "unsupported")
    expect bo.get(order).json_at("certificates.0.in_force.kilograms") == "10000.00"

    expect correct(audra, id, 1000).json_at("allocated") == "1000.00"
    expect mill.get("{order}/support").json_at("shares.1.kilograms") == "500.00"
    expect bo.get(order).json_at("certificates.0.in_force.kilograms") == "1000.00"
    expect audra.get("/uploads?disputed=true").text_at("items.0.id") == inflated.id
  })
}

test "a refused correction names the confirmed orders that are in its way" {
  with_cast((Cast { audra, mill, bo, cy, .. }) => {
    inflated = upload(mill, "TC-1", 10_000)
    cited = [inflated]
    for (buyer, kilograms) in [(bo, 4000), (cy, 4000), (bo, 600)] {
      expect confirm(buyer, place(mill, buyer, Kilograms(kilograms), cited)).status() == 200
      wait(1s)
    }

    confirmed = audra.get("/orders").json_at("items")
    pending = place(mill, bo, 400, cited)

    refusal = correct(audra, inflated.certificate, 1000)
    expect is_refused(refusal, 409, "unsupported")
    expect refusal.json_at("shortfall") == "7600.00" and refusal.json_at("orders") == confirmed
    expect bo.get(pending).json_at("certificates.0.in_force.kilograms") == "10000.00"
  })
}

test "a correction and a confirmation at once don't both get the same cotton" {
  with_cast((Cast { audra, mill, bo, .. }) => {
    inflated = upload(mill, "A", 10_000)
    order = place(mill, bo, 1500, [inflated])
    (confirmed, corrected) = simulate(only: [], () => {
      tasks.all(() => confirm(bo, order), () => correct(audra, inflated.certificate, 1000))
    })

    expect [confirmed.status(), corrected.status()].sorted() == [200, 409]
  })
}
