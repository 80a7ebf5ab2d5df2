import tasks
import server/scenarios { power_loss, start }
import ../certificate { Kilograms }
import ./steps {
  Cast, SentSet, Uploaded, by_id, confirm, confirmed, correct, expect_in_the_way, expect_kept,
  ids_at, is_refused, is_repeat_of, orders_at, pdf, place, post_order, post_upload, revoke, sets,
  shares, unite, upload, with_cast,
}

with scenarios

// One ton under three names, with a confirmed order on each.
data Stretched { p: Uploaded, q: Uploaded, r: Uploaded, a: Text, b: Text, c: Text }

fn stretch(cast: Cast) -> Stretched {
  Cast { mill, loom, bo, cy, .. } = cast
  p = upload(mill, "TC-5512")
  _ = (upload(mill, "TC", 5), upload(mill, "Lot", 6))
  q = upload(loom, "No. 05512", issuer: "CU Ltd", file: pdf("Q's file"))
  r = upload(loom, "TC-55I2", file: pdf("R's file"))
  (a, b) = (confirmed(mill, bo, 600, [p]), confirmed(loom, cy, 600, [q]))
  Stretched { p, q, r, a, b, c: confirmed(loom, bo, 300, [r]) }
}

test "an auditor finds one ton under three names" {
  with_cast(cast => {
    Cast { audra, mill, bo, .. } = cast
    expect audra.get("/lookalikes").body == `{"sets":[]}`
    Stretched { p, q, r, .. } = stretch(cast)
    expect sets(audra) == [
      SentSet { reason: "terms", certificates: by_id([p, q, r]) },
      SentSet { reason: "digits", certificates: by_id([p, q]) },
    ]

    expect audra.get("/lookalikes").json_at("sets.1.certificates.0.allocated") == "600.00"
    for outsider in [bo, mill] {
      expect outsider.get("/lookalikes").status() == 403
      expect unite(outsider, q.certificate, p.certificate).status() == 403
      expect outsider.post("/certificates/unknown/unite", `{}`).status() == 403
    }
  })
}

test "three names are united into one ton, once an order in the way is revoked" {
  with_cast(cast => {
    Cast { audra, loom, bo, .. } = cast
    Stretched { p, q, r, a, b, c } = stretch(cast)
    before = audra.get("/lookalikes").body
    expect_in_the_way(unite(audra, q.certificate, p.certificate), "200.00", [b, a])
    expect audra.get("/lookalikes").body == before

    expect revoke(audra, b).status() == 200
    united = unite(audra, q.certificate, p.certificate)
    expect_kept(united, p, "600.00", [q])
    expect united.text_at("issuer") == "CU" and united.text_at("number") == "TC-5512"
    expect united.text_at("aliases.0.issuer") == "CU Ltd"
      and united.text_at("aliases.0.number") == "No. 05512"
    expect_kept(unite(audra, r.certificate, q.certificate), p, "900.00", [q, r])
    expect sets(audra).is_empty()
    expect loom.get("{c}/support").json_at("shares")
      == "[\{\"certificate\":\"{p.certificate}\",\"kilograms\":300.00\}]"

    expect is_refused(confirm(bo, place(loom, bo, 100.01, [r])), 409, "unsupported")
    _ = confirmed(loom, bo, 100, [r])
  })
}

// The three names as one, with all of the ton confirmed.
fn stretch_and_unite(cast: Cast) -> Stretched {
  stretched = stretch(cast)
  Stretched { p, q, r, b, .. } = stretched
  expect revoke(cast.audra, b).status() == 200
  for alias in [q, r] {
    expect unite(cast.audra, alias.certificate, p.certificate).status() == 200
  }

  _ = confirmed(cast.loom, cast.bo, 100, [r])
  stretched
}

test "after a restart, an alias's spellings, files and id all lead to the kept certificate" {
  with_cast(cast => {
    Cast { audra, mill, loom, cy, .. } = cast
    Stretched { p, q, r, b, .. } = stretch_and_unite(cast)
    power_loss()
    start([])
    expect is_repeat_of(upload(loom, "no 5512", issuer: "cu ltd", file: pdf("a new file")), p)
    expect is_repeat_of(upload(loom, "TC-5512", file: pdf("R's file")), p)
    expect is_refused(post_upload(loom, "TC-9", file: pdf("R's file")), 409, "document_reused")
    expect audra.get("/uploads?certificate={q.certificate}").int_at("items.size") == 5
    expect_kept(unite(audra, p.certificate, r.certificate), p, "1000.00", [q, r])

    evidence = cy.get(b)
    expect ["id", "issuer", "number"].map(field => evidence.text_at("certificates.0.{field}"))
      == [p.certificate, "CU Ltd", "No. 05512"]
    expect cy.get(evidence.text_at("certificates.0.document")).body == pdf("Q's file")
    expect is_refused(post_order(loom, "bo", 1, [q, r]), 400, "cited_twice")

    other = upload(mill, "552", 7, issuer: "IDFL", file: pdf("another file"))
    expect sets(audra) == [SentSet { reason: "digits", certificates: by_id([other, p]) }]
  })
}

test "a certificate brings its aliases and their files along" {
  with_cast(cast => {
    Cast { audra, mill, .. } = cast
    Stretched { p, q, r, .. } = stretch_and_unite(cast)
    n = upload(mill, "TC-50")
    expect_kept(unite(audra, p.certificate, n.certificate), n, "1000.00", [p, q, r])
    expect is_repeat_of(upload(mill, "TC-55I2", 1000), n)
    for file in ["Q's file", "R's file", "mill's scan of TC-50"] {
      for (issuer, number) in [("CU", "TC-50"), ("CU", "TC-5512"), ("CU Ltd", "No. 5512")] {
        expect is_repeat_of(upload(mill, number, issuer: issuer, file: pdf(file)), n)
      }

      expect is_refused(post_upload(mill, "Lot", file: pdf(file)), 409, "document_reused")
    }
  })
}

test "an order that cites both keeps both documents, and draws on one weight" {
  with_cast((Cast { audra, mill, bo, .. }) => {
    (t, u, v) = (upload(mill, "TC-20", 500), upload(mill, "TC-21", 500), upload(mill, "TC-22", 400))
    d = confirmed(mill, bo, 800, [t, u, v])
    expect unite(audra, u.certificate, t.certificate).status() == 200
    given = shares(mill, d)
    expect given.map(share => share.certificate) == [t.certificate, v.certificate]
    expect given.sum(share => share.kilograms) == 800

    evidence = bo.get(d)
    expect ids_at(evidence, "certificates") == [t.certificate, t.certificate, v.certificate]
    for at, number in ["TC-20", "TC-21", "TC-22"] {
      expect bo.get(evidence.text_at("certificates.{at}.document")).body
        == pdf("mill's scan of {number}")
    }

    expect_in_the_way(unite(audra, v.certificate, t.certificate), "300.00", [d])
    expect is_refused(post_order(mill, "bo", 1, [u, t]), 400, "cited_twice")
  })
}

test "orders and uploads are judged by the kept certificate's terms" {
  with_cast((Cast { audra, mill, loom, bo, .. }) => {
    (w, x) = (upload(mill, "TC-30", until: "2027-06-30"), upload(loom, "TC-31", 400))
    e = place(loom, bo, 100, [x], date: "2027-07-01")
    expect confirm(bo, e).status() == 200
    (f, g) = (confirmed(loom, bo, 100, [x]), place(loom, bo, 100, [x]))
    expect_in_the_way(unite(audra, x.certificate, w.certificate), "100.00", [e])

    expect revoke(audra, e).status() == 200
    expect_kept(unite(audra, x.certificate, w.certificate), w, "100.00", [x])
    expect bo.get(f).text_at("order.status") == "confirmed"
    expect bo.get(e).json_at("certificates.0.covers_order_date") == "false"
    expect is_refused(confirm(bo, g), 409, "disputed")

    listed = loom.get("/uploads?disputed=true")
    expect ids_at(listed, "items") == [x.id] and listed.json_at("items.0.is_repeat") == "false"
    expect listed.json_at("items.0.stated.kilograms") == "400.00"
      and listed.json_at("items.0.in_force.kilograms") == "1000.00"
  })
}

test "a pending order that cites both is held if either upload falls short" {
  is_small_first = each(false, true)
  with_cast((Cast { audra, mill, bo, .. }) => {
    (large, small) = (upload(mill, "TC-1"), upload(mill, "TC-2", 999))
    cited = if is_small_first { [small, large] } else { [large, small] }
    order = place(mill, bo, 5, cited)
    expect unite(audra, small.certificate, large.certificate).status() == 200
    expect is_refused(confirm(bo, order), 409, "disputed")
    expect correct(audra, large.certificate, 999).status() == 200
      and confirm(bo, order).status() == 200
  })
}

test "pending orders compete once their certificates are united" {
  with_cast((Cast { audra, mill, loom, bo, .. }) => {
    (y, z) = (upload(mill, "TC-40"), upload(loom, "TC-41"))
    (mills, looms) = (place(mill, bo, 700, [y]), place(loom, bo, 700, [z]))
    expect audra.get("/overclaims").json_at("groups") == "[]"
    united = unite(audra, z.certificate, y.certificate)
    expect_kept(united, y, "0.00", [z])

    report = audra.get("/overclaims")
    expect report.int_at("groups.size") == 1
      and report.json_at("groups.0.certificates") == "[{united.body}]"
    expect orders_at(report, "groups.0.orders") == [mills, looms].sorted()
    expect report.json_at("groups.0.claimed") == "1400.00"
      and report.json_at("groups.0.available") == "1000.00"

    expect confirm(bo, looms).status() == 200 and is_refused(confirm(bo, mills), 409, "unsupported")
    corrected = correct(audra, z.certificate, 700)
    expect_kept(corrected, y, "700.00", [z])
    expect corrected.json_at("in_force.kilograms") == "700.00"
  })
}

test "a union needs two known ids, and changes nothing if they're already one" {
  with_cast((Cast { audra, mill, .. }) => {
    n = upload(mill, "TC-50")
    for into in [n.certificate, "unknown"] { expect unite(audra, "unknown", into).status() == 404 }
    for body in [`{"into":"unknown"}`, `{"into":""}`, `{"into":null}`, `{"into":5}`, `{}`, ""] {
      expect audra.post("/certificates/{n.certificate}/unite", body).status() == 400
    }

    expect_kept(unite(audra, n.certificate, n.certificate), n, "0.00", [])
  })
}

// The confirmation's plan may be made before the union, and used after it.
test "a union and a confirmation at once don't both get the same cotton" {
  kilograms = Kilograms(each(400, 401))
  with_cast((Cast { audra, mill, bo, .. }) => {
    (kept, alias) = (upload(mill, "TC-1"), upload(mill, "TC-2"))
    _ = confirmed(mill, bo, 600, [kept])
    order = place(mill, bo, kilograms, [alias])
    (one, other) = simulate(only: [], () => {
      tasks.all(() => confirm(bo, order), () => unite(audra, alias.certificate, kept.certificate))
    })

    expect [one.status(), other.status()].sorted()
      == [200, if kilograms == 400 { 200 } else { 409 }]
    if kilograms == 400 {
      expect mill.get("{order}/support").text_at("shares.0.certificate") == kept.certificate
    }
  })
}

test "unions in a ring at once leave one certificate" {
  with_cast((Cast { audra, mill, bo, .. }) => {
    uploads = ["TC-1", "TC-2", "TC-3"].map(number => upload(mill, number))
    for one in uploads { _ = confirmed(mill, bo, 300, [one]) }
    statuses = simulate(only: [], () => {
      tasks.map_index(
        3,
        i => unite(audra, uploads[i].certificate, uploads[(i + 1) % 3].certificate).status(),
      )
    })

    expect statuses == [200, 200, 200]
    last = unite(audra, uploads[0].certificate, uploads[0].certificate)
    expect last.json_at("allocated") == "900.00" and last.int_at("aliases.size") == 2
  })
}
