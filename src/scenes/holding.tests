import tasks
import server/scenarios
import ../certificate { Kilograms }
import ./steps { Cast, confirm, correct, is_refused, place, upload, with_cast }

with scenarios

test "an order is held while its own upload states less than is in force" {
  with_cast((Cast { audra, mill, loom, bo, .. }) => {
    (large, small) = (upload(mill, "1-23", 10_000), upload(loom, "12-3", 100))
    held = [5000, 50, 20_000].map(kilograms => place(loom, bo, Kilograms(kilograms), [small]))
    for order in held {
      expect is_refused(confirm(bo, order), 409, "disputed")
      expect loom.get("{order}/support").json_at("supportable") == "0.00"
    }

    expect confirm(bo, place(mill, bo, 5000, [large])).status() == 200
    report = audra.get("/overclaims")
    expect report.int_at("groups.size") == 1 and report.int_at("groups.0.orders.size") == 4
    expect report.json_at("groups.0.claimed") == "30050.00"
      and report.json_at("groups.0.available") == "10000.00"
    expect bo.delete(held[0]).status() == 204
  })
}

test "an order is held while its own upload's dates leave it out, and those in force don't" {
  with_cast((Cast { audra, mill, loom, bo, .. }) => {
    certificate = upload(mill, "TC-2", 1000).certificate
    cited = [upload(loom, "TC-2", 2000, until: "2027-03-31")]
    april = place(loom, bo, 300, cited, date: "2027-04-01")
    expect is_refused(confirm(bo, april), 409, "disputed")
    expect confirm(bo, place(loom, bo, 300, cited, date: "2027-03-31")).status() == 200

    expect correct(audra, certificate, 1000, until: "2027-03-31").status() == 200
    expect is_refused(confirm(bo, april), 409, "unsupported")
  })
}

test "a correction upward holds new orders on the first upload, but not confirmed ones" {
  with_cast((Cast { audra, mill, loom, bo, .. }) => {
    first = upload(mill, "TC-3", 1)
    early = place(mill, bo, 1, [first])
    expect confirm(bo, early).status() == 200
    blocked = place(loom, bo, 800, [upload(loom, "TC-3", 1000)])
    expect is_refused(confirm(bo, blocked), 409, "unsupported")

    expect correct(audra, first.certificate, 1000).status() == 200
    expect confirm(bo, blocked).status() == 200 and confirm(bo, early).status() == 200
    expect mill.get("{early}/support").json_at("supportable") == "1.00"
    expect is_refused(confirm(bo, place(mill, bo, 1, [first])), 409, "disputed")
  })
}

test "a confirmation that a correction overtakes is held, and one that's ahead of it stands" {
  with_cast((Cast { audra, mill, bo, .. }) => {
    first = upload(mill, "TC-1", 100)
    order = place(mill, bo, 50, [first])
    (confirmed, corrected) = simulate(only: [], () => {
      tasks.all(() => confirm(bo, order), () => correct(audra, first.certificate, 101))
    })

    status = bo.get(order).text_at("order.status")
    if corrected.json_at("allocated") == "0.00" {
      expect is_refused(confirmed, 409, "disputed") and status == "pending"
    } else {
      expect confirmed.status() == 200 and status == "confirmed"
    }
  })
}
