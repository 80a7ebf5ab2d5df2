// These run many times, each with a different crash, power loss or disk fault inside `simulate`.
import server/scenarios
import ./steps {
  Cast, confirm, pdf, place, post_upload, revoke, separate, unite, upload, with_cast,
}

with scenarios

test "whatever fails, a confirmation and the moves that it needs are saved together" {
  set_time_limit(120s)
  with_cast((Cast { mill, bo, cy, .. }) => {
    (a, b) = (upload(mill, "A", 1000), upload(mill, "B", 1000))
    (flexible, rigid) = (place(mill, bo, 800, [a, b]), place(mill, cy, 900, [a]))
    expect confirm(bo, flexible).status() == 200
    reply = simulate(() => confirm(cy, rigid))

    is_saved = cy.get(rigid).text_at("order.status") == "confirmed"
    if reply.end is :status(200) { expect is_saved }
    from_a = mill.get("{flexible}/support").json_at("shares.0.kilograms")
    expect from_a == if is_saved { "100.00" } else { "800.00" }

    // A buyer who got no reply tries again, and the weight is only taken once.
    expect confirm(cy, rigid).status() == 200
    probe = place(mill, bo, 2000, [a, b])
    expect mill.get("{probe}/support").json_at("supportable") == "300.00"
  })
}

test "whatever fails, an order is revoked and its cotton freed together, and only once" {
  set_time_limit(120s)
  with_cast((Cast { audra, mill, bo, .. }) => {
    cited = [upload(mill, "A", 1000)]
    (order, probe) = (place(mill, bo, 800, cited), place(mill, bo, 2000, cited))
    expect confirm(bo, order).status() == 200
    reply = simulate(() => revoke(audra, order))

    is_saved = bo.get(order).text_at("order.status") == "revoked"
    if reply.end is :status(200) { expect is_saved }
    left = mill.get("{probe}/support").json_at("supportable")
    expect left == if is_saved { "1000.00" } else { "200.00" }

    expect revoke(audra, order).status() == 200
    expect mill.get("{probe}/support").json_at("supportable") == "1000.00"
  })
}

test "whatever fails, a union and the moves that it needs are saved together" {
  set_time_limit(120s)
  with_cast((Cast { audra, mill, bo, .. }) => {
    (a, b) = (upload(mill, "A", 1000), upload(mill, "B", 1000))
    (alias, kept) = (a.certificate, b.certificate)
    order = place(mill, bo, 800, [a])
    probe = place(mill, bo, 2000, [a, b])
    expect confirm(bo, order).status() == 200
    reply = simulate(() => unite(audra, alias, kept))

    is_saved = bo.get(order).text_at("certificates.0.id") == kept
    if reply.end is :status(200) { expect is_saved }
    expect mill.get("{order}/support").text_at("shares.0.certificate")
      == if is_saved { kept } else { alias }
    left = mill.get("{probe}/support").json_at("supportable")
    expect left == if is_saved { "200.00" } else { "1200.00" }

    expect unite(audra, alias, kept).json_at("allocated") == "800.00"
  })
}

test "whatever fails, a separation and the moves that it needs are saved together" {
  set_time_limit(120s)
  with_cast((Cast { audra, mill, bo, .. }) => {
    (a, b) = (upload(mill, "A", 1000), upload(mill, "B", 1000))
    (alias, kept) = (a.certificate, b.certificate)
    (order, probe) = (place(mill, bo, 800, [a]), place(mill, bo, 2000, [b]))
    expect confirm(bo, order).status() == 200 and unite(audra, alias, kept).status() == 200
    reply = simulate(() => separate(audra, alias))

    is_saved = bo.get(order).text_at("certificates.0.id") == alias
    if reply.end is :status(200) { expect is_saved }
    expect mill.get("{order}/support").text_at("shares.0.certificate")
      == if is_saved { alias } else { kept }
    left = mill.get("{probe}/support").json_at("supportable")
    expect left == if is_saved { "1000.00" } else { "200.00" }

    expect separate(audra, alias).json_at("allocated") == "800.00"
  })
}

test "whatever fails, an accepted upload keeps its document, and a retry doesn't save it twice" {
  set_time_limit(120s)
  with_cast((Cast { mill, .. }) => {
    keyed = mill.with_header("idempotency-key", "first")
    reply = simulate(() => post_upload(keyed, "A", 1000))
    if reply.end is :status(201) {
      expect mill.get("/uploads").text_at("items.0.id") == reply.text_at("id")
    }

    retry = upload(keyed, "A", 1000)
    expect retry.reply.json_at("is_repeat") == "false"
    expect mill.get("/uploads").int_at("items.size") == 1
    expect mill.get("/uploads/{retry.id}/document").body == pdf("mill's scan of A")
  })
}
