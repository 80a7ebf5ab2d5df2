import tasks
import server/scenarios { power_loss, start, wait }
import ../certificate { Kilograms }
import ./steps {
  Cast, SentSet, SentShare, Uploaded, by_id, confirm, confirmed, correct, expect_in_the_way,
  expect_kept, ids_at, is_in_force, is_refused, is_repeat_of, orders_at, pdf, place, post_order,
  post_upload, revoke, separate, sets, shares, terms, unite, upload, with_cast,
}

with scenarios

test "two honest certificates that were united by mistake get their own weights back" {
  with_cast((Cast { audra, mill, loom, bo, .. }) => {
    (p, q) =
      (upload(mill, "TC-801"), upload(loom, "801", 5000, issuer: "IDFL", file: pdf("Q's file")))
    (a, b) = (confirmed(loom, bo, 400, [q]), place(loom, bo, 2000, [q]))
    expect unite(audra, q.certificate, p.certificate).status() == 200
    expect is_refused(confirm(bo, b), 409, "unsupported")

    separated = separate(audra, q.certificate)
    expect_kept(separated, q, "400.00", [])
    expect is_in_force(separated, "5000.00")
    expect separated.text_at("issuer") == "IDFL" and separated.text_at("number") == "801"
    expect shares(loom, a) == [SentShare { certificate: q.certificate, kilograms: 400 }]
    expect confirm(bo, b).status() == 200
    _ = confirmed(mill, bo, 1000, [p])

    power_loss()
    start([])
    listed = loom.get("/uploads")
    expect listed.text_at("items.0.certificate") == q.certificate
      and listed.json_at("items.0.is_disputed") == "false"
    expect bo.get(a).text_at("certificates.0.id") == q.certificate
      and bo.get(a).json_at("certificates.0.in_force.kilograms") == "5000.00"
    expect sets(audra) == [SentSet { reason: "digits", certificates: by_id([p, q]) }]
    expect is_repeat_of(upload(loom, "801", issuer: "IDFL", file: pdf("a fresh scan")), q)

    again = unite(audra, q.certificate, p.certificate)
    expect is_refused(again, 409, "unsupported") and again.json_at("shortfall") == "2400.00"
  })
}

// R is an alias of S, which is then made one of T.
fn unite_three(cast: Cast) -> (Uploaded, Uploaded, Uploaded) {
  Cast { audra, mill, .. } = cast
  (r, s, t) = (upload(mill, "TC-10", 300), upload(mill, "TC-11", 400), upload(mill, "TC-12", 500))
  expect correct(audra, s.certificate, 450).status() == 200
  expect unite(audra, r.certificate, s.certificate).status() == 200
  expect unite(audra, s.certificate, t.certificate).status() == 200
  (r, s, t)
}

test "only that alias leaves, with the terms that it had before the union" {
  with_cast(cast => {
    Cast { audra, .. } = cast
    (r, s, t) = unite_three(cast)
    expect correct(audra, s.certificate, 900).status() == 200

    separated = separate(audra, s.certificate)
    expect_kept(separated, s, "0.00", [])
    expect is_in_force(separated, "450.00")
    again = separate(audra, s.certificate)
    expect again.status() == 200 and again.body == separated.body

    kept = separate(audra, t.certificate)
    expect_kept(kept, t, "0.00", [r])
    expect is_in_force(kept, "900.00")
    expect_kept(unite(audra, s.certificate, t.certificate), t, "0.00", [r, s])
    expect is_in_force(separate(audra, r.certificate), "300.00")
  })
}

test "a separation needs an auditor and a known id" {
  with_cast(cast => {
    Cast { audra, mill, bo, .. } = cast
    (r, s, t) = unite_three(cast)
    expect separate(audra, "unknown").status() == 404
    for outsider in [bo, mill] {
      expect separate(outsider, r.certificate).status() == 403
      expect separate(outsider, "unknown").status() == 403
    }

    expect_kept(separate(audra, t.certificate), t, "0.00", [r, s])
  })
}

test "a new file that was sent during the union goes with its own issuer and number" {
  with_cast((Cast { audra, mill, loom, bo, .. }) => {
    (u, v) = (upload(mill, "TC-20"), upload(loom, "TC-21", 600, until: "2027-06-30"))
    expect unite(audra, v.certificate, u.certificate).status() == 200
    repeat = upload(loom, "tc 21", file: pdf("another file"))
    expect is_repeat_of(repeat, u)
    c = place(loom, bo, 500, [v])
    d = place(loom, bo, 100, [repeat], date: "2027-07-01")
    expect is_refused(confirm(bo, c), 409, "disputed")
    expect loom.get("{d}/support").json_at("supportable") == "100.00"

    expect separate(audra, v.certificate).status() == 200
    disputed = loom.get("/uploads?disputed=true")
    expect ids_at(disputed, "items") == [repeat.id]
    expect disputed.text_at("items.0.certificate") == v.certificate
      and disputed.json_at("items.0.is_repeat") == "true"
    expect [v, u].map(
      one => audra.get("/uploads?certificate={one.certificate}").int_at("items.size")
    ) == [2, 1]

    expect confirm(bo, c).status() == 200
    expect loom.get("{d}/support").json_at("supportable") == "0.00"
    report = audra.get("/overclaims")
    expect report.int_at("groups.size") == 1 and report.json_at("groups.0.certificates") == "[]"
    expect orders_at(report, "groups.0.orders") == [d]
  })
}

test "an order can cite both again, and draws on both weights" {
  with_cast((Cast { audra, mill, bo, .. }) => {
    (w, x) = (upload(mill, "TC-30", 500), upload(mill, "TC-31", 500))
    e = confirmed(mill, bo, 400, [w, x])
    expect unite(audra, x.certificate, w.certificate).status() == 200
    expect is_refused(post_order(mill, "bo", 1, [w, x]), 400, "cited_twice")

    expect separate(audra, x.certificate).status() == 200
    expect ids_at(bo.get(e), "certificates") == [w.certificate, x.certificate]
    _ = confirmed(mill, bo, 600, [w, x])
    expect is_refused(confirm(bo, place(mill, bo, 0.01, [w, x])), 409, "unsupported")
  })
}

test "a separation waits until no confirmed order needs the kept certificate's weight or dates" {
  with_cast((Cast { audra, mill, loom, bo, .. }) => {
    (kept, alias) = (
      upload(mill, "TC-40"),
      upload(loom, "TC-41", 300, file: pdf("the alias's file"), until: "2027-06-30"),
    )
    early = confirmed(loom, bo, 200, [alias])
    expect unite(audra, alias.certificate, kept.certificate).status() == 200
    repeat = upload(loom, "TC-41")
    (_, heavy) = (confirmed(mill, bo, 500, [kept]), confirmed(loom, bo, 101, [repeat]))
    wait(1s)
    late = place(loom, bo, 50, [repeat], date: "2027-07-01")
    expect confirm(bo, late).status() == 200

    expect_in_the_way(separate(audra, alias.certificate), "51.00", [late, heavy, early])
    expect_kept(separate(audra, kept.certificate), kept, "851.00", [alias])
    expect revoke(audra, heavy).status() == 200
    expect_in_the_way(separate(audra, alias.certificate), "50.00", [late])
    expect revoke(audra, late).status() == 200
    expect_kept(separate(audra, alias.certificate), alias, "200.00", [])
    expect_kept(separate(audra, kept.certificate), kept, "500.00", [])
  })
}

test "an alias that was typed wrong leaves with its true terms, and keeps its order" {
  with_cast((Cast { audra, mill, loom, bo, .. }) => {
    (u, v) = (upload(mill, "U-6"), upload(loom, "V-7", 1))
    expect unite(audra, v.certificate, u.certificate).status() == 200
    c = confirmed(loom, bo, 500, [upload(loom, "V-7", file: pdf("a true scan"))])

    expect_in_the_way(separate(audra, v.certificate, terms(400)), "100.00", [c])
    expect_in_the_way(separate(audra, v.certificate, terms(1000, until: "2027-05-31")), "500.00", [
      c,
    ])
    expect_in_the_way(separate(audra, v.certificate), "499.00", [c])
    expect_kept(separate(audra, u.certificate), u, "500.00", [v])

    separated = separate(audra, v.certificate, terms(1000))
    expect_kept(separated, v, "500.00", [])
    expect is_in_force(separated, "1000.00")
    power_loss()
    start([])
    expect bo.get(c).text_at("order.status") == "confirmed"
    kept = separate(audra, u.certificate)
    expect_kept(kept, u, "0.00", [])
    expect is_in_force(kept, "1000.00")

    again = separate(audra, v.certificate, terms(2000))
    expect again.status() == 200 and again.body == separated.body
  })
}

test "a separation refuses a body that a correction would, after any 403 or 404" {
  malformed = [
    terms(0),
    terms(10_000_001),
    terms(5, until: "2026-12-31"),
    `{"kilograms":1000}`,
    `{}`,
    "null",
    " ",
    terms(5).replace("\{", `{"into":"x",`),
  ]

  with_cast(cast => {
    Cast { audra, mill, .. } = cast
    (r, s, t) = unite_three(cast)
    for body in malformed {
      expect audra.put("/certificates/{t.certificate}/terms", body).status() == 400
      for one in [r, t] {
        expect separate(audra, one.certificate, body).status() == 400
      }

      expect separate(mill, r.certificate, body).status() == 403
      expect separate(audra, "unknown", body).status() == 404
    }

    expect separate(mill, r.certificate, terms(5)).status() == 403
    expect_kept(separate(audra, t.certificate), t, "0.00", [r, s])
  })
}

test "of two separations at once, only the first one's terms count" {
  with_cast(cast => {
    (r, _, _) = unite_three(cast)
    replies = simulate(only: [], () => {
      tasks.map_index(2, i => separate(cast.audra, r.certificate, terms(Kilograms(7 + i))).body)
    })

    last = separate(cast.audra, r.certificate)
    expect replies == [last.body, last.body]
    expect is_in_force(last, "7.00") or is_in_force(last, "8.00")
  })
}

test "a file that went in under both names goes back to its own, as any other does" {
  with_cast((Cast { audra, mill, loom, bo, .. }) => {
    (p, q) = (upload(mill, "TC-50"), upload(loom, "TC-51"))
    (ps_file, qs_file) = ("mill's scan of TC-50", "loom's scan of TC-51")
    expect unite(audra, q.certificate, p.certificate).status() == 200
    order = confirmed(loom, bo, 100, [upload(loom, "TC-51", file: pdf(ps_file))])

    expect_kept(separate(audra, q.certificate), q, "0.00", [])
    evidence = bo.get(order)
    expect evidence.text_at("certificates.0.id") == p.certificate
      and evidence.text_at("certificates.0.number") == "TC-51"
    expect bo.get(evidence.text_at("certificates.0.document")).body == pdf(ps_file)

    power_loss()
    start([])
    expect is_repeat_of(upload(mill, "TC-50", file: pdf(ps_file)), p)
    expect is_refused(post_upload(loom, "TC-51", file: pdf(ps_file)), 409, "document_reused")
    expect is_refused(post_upload(loom, "TC-52", file: pdf(ps_file)), 409, "document_reused")
    expect is_refused(post_upload(mill, "TC-50", file: pdf(qs_file)), 409, "document_reused")
  })
}

// The confirmation's plan may be made before the separation, and used after it.
test "a separation and a confirmation at once leave the order only its own certificate's cotton" {
  kilograms = Kilograms(each(400, 401))
  with_cast((Cast { audra, mill, bo, .. }) => {
    (kept, alias) = (upload(mill, "TC-1"), upload(mill, "TC-2", 400))
    expect unite(audra, alias.certificate, kept.certificate).status() == 200
    order = place(mill, bo, kilograms, [upload(mill, "TC-2")])
    (one, other) = simulate(only: [], () => {
      tasks.all(() => confirm(bo, order), () => separate(audra, alias.certificate))
    })

    expect [one.status(), other.status()].sorted()
      == [200, if kilograms == 400 { 200 } else { 409 }]
    if kilograms == 400 {
      expect shares(mill, order) == [SentShare { certificate: alias.certificate, kilograms: 400 }]
    }
  })
}

test "separations at once each take out their own alias, and only once" {
  with_cast(cast => {
    Cast { audra, mill, bo, .. } = cast
    (r, s, t) = unite_three(cast)
    for number in ["TC-10", "TC-11", "TC-12"] {
      _ = confirmed(mill, bo, 100, [upload(mill, number, 500)])
    }

    asked = [r, s, r, t]
    statuses = simulate(only: [], () => {
      tasks.map_index(4, i => separate(audra, asked[i].certificate).status())
    })

    expect statuses == [200, 200, 200, 200]
    for one in [r, s, t] {
      expect_kept(separate(audra, one.certificate), one, "100.00", [])
    }
  })
}
