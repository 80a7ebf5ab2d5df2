import server/access_test { Customer }
import server/request_search
import server/scenarios { TestClient, anonymous, wait }
import server/two_worlds
import ./steps {
  admit, confirm, correct, log_in, pages, place, post_order, revoke, separate, set_role, unite,
  upload, with_server,
}

with scenarios

// A customer is a factory and its buyer. Their orders compete for a small certificate, so that a
// few requests can use it up.
fn set_up_customer(name: Str) -> Customer {
  audra = log_in("audra")
  (factory, buyer) = (admit(audra, "{name}-mill", "factory"), admit(audra, "{name}-shop", "buyer"))
  first = upload(factory, "{name}-1", 3)
  both = [first, upload(factory, "{name}-2", 2)]
  expect confirm(buyer, place(factory, buyer, 2, both)).status() == 200
  expect confirm(buyer, place(factory, buyer, 2, both[..1])).status() == 200
  expect factory.delete(place(factory, buyer, 9, both)).status() == 204
  revoked = place(factory, buyer, 1, both)
  expect confirm(buyer, revoked).status() == 200 and revoke(audra, revoked).status() == 200
  pending = place(factory, buyer, 1, both)
  expect buyer.get("{pending}/documents/{both[0].id}").status() == 200

  expect correct(audra, first.certificate, 4).status() == 200

  // That holds the pending order. This one's evidence agrees, so it can still be confirmed.
  _ = place(factory, buyer, 1, [upload(factory, "{name}-1", 4), both[1]])

  // An order that cites both of a united pair.
  (third, fourth) = (upload(factory, "{name}-3", 2), upload(factory, "{name}-4", 1))
  expect confirm(buyer, place(factory, buyer, 2, [third, fourth])).status() == 200
  expect unite(audra, fourth.certificate, third.certificate).status() == 200

  // And one that's united and separated again.
  fifth = upload(factory, "{name}-5", 1).certificate
  expect unite(audra, fifth, third.certificate).status() == 200
  expect separate(audra, fifth).status() == 200

  spare = admit(audra, "{name}-spare", "buyer")
  _ = place(factory, spare, 1, both)
  Customer {
    people: [factory, buyer],
    staff: [audra],
    staff_only: [
      "/members/*", "/certificates/*", "/overclaims", "/lookalikes", "/orders/:id/revoke",
    ],
    refused: [(buyer, "GET POST /uploads/*"), (buyer, "GET /orders/:id/support")],
    leavers: [(spare, audra.new_request("PUT", "/members/{name}-spare/role", `{"role":null}`))],
  }
}

test "each route keeps customers apart" {
  set_time_limit(5m)

  // Any factory may place an order for any buyer, who can then withdraw it.
  access_test.run(with_server, set_up_customer, [:shared_input("POST /orders", "buyer")])
}

// This sends thousands of generated requests, and fails if one breaks a rule, panics or gets a 500.
test "no sequence of requests breaks a rule" (seed: request_search.Seed) {
  set_time_limit(5m)
  request_search.run(with_server, seed, set_up_customer)
}

// This also gives `two_worlds` the arguments to try these routes with.
fn is_kept_from_auditing(buyer: TestClient, order: Str) -> Bool {
  own_order = "/orders/{buyer.get("/orders").text_at("items.0.id")}"
  certificate = buyer.get(own_order).text_at("certificates.0.id")
  revoke(buyer, order).status() == 403 and separate(buyer, certificate).status() == 403
}

// Cy's order exists in only one of two worlds, where it pushes Bo's onto its second certificate.
// Bo and a guest then try every route, and have to be sent the same bytes in both.
test "a buyer can't tell that another buyer's order shares their certificate" {
  set_time_limit(5m)
  two_worlds.run(with_server, worlds => {
    audra = log_in("audra")
    mill = admit(audra, "mill", "factory")
    (bo, cy) = (admit(audra, "bo", "buyer"), admit(audra, "cy", "buyer"))
    (a, b) = (upload(mill, "A", 1000), upload(mill, "B", 1000))
    order = place(mill, bo, 800, [a, b])
    expect confirm(bo, order).status() == 200 and is_kept_from_auditing(bo, order)
    _ = place(mill, bo, 100, [a, b])
    _ = worlds.secretly(owner: cy, outsiders: [bo, anonymous()], () => {
      confirm(cy, place(mill, cy, 900, [upload(mill, "A", 1000)]))
    })
  })
}

test "a refused buyer can't tell how much is missing" {
  set_time_limit(5m)
  two_worlds.run(with_server, worlds => {
    audra = log_in("audra")
    mill = admit(audra, "mill", "factory")
    (bo, cy) = (admit(audra, "bo", "buyer"), admit(audra, "cy", "buyer"))
    a = upload(mill, "A", 1000)
    order = place(mill, bo, 800, [a])
    _ = worlds.secretly_either(
      owner: cy,
      outsiders: [bo],
      () => confirm(cy, place(mill, cy, 300, [a])),
      () => confirm(cy, place(mill, cy, 1000, [a])),
    )
    expect confirm(bo, order).status() == 409 and is_kept_from_auditing(bo, order)
  })
}

// In one world, the union pushes Bo's order onto its second certificate to make room for Cy's.
test "a union tells a buyer nothing of the orders on the other certificate" {
  set_time_limit(5m)
  two_worlds.run(with_server, worlds => {
    audra = log_in("audra")
    mill = admit(audra, "mill", "factory")
    (bo, cy) = (admit(audra, "bo", "buyer"), admit(audra, "cy", "buyer"))
    (a, other) = (upload(mill, "A", 1000), upload(mill, "Other", 1000))
    order = place(mill, bo, 800, [a, upload(mill, "B", 1000)])
    expect confirm(bo, order).status() == 200 and is_kept_from_auditing(bo, order)
    _ = place(mill, bo, 100, [a])
    _ = worlds.secretly(owner: cy, outsiders: [bo, anonymous()], () => {
      confirm(cy, place(mill, cy, 900, [other]))
    })

    expect unite(audra, a.certificate, other.certificate).status() == 200
    expect bo.get(order).text_at("certificates.0.id") == other.certificate
  })
}

// In one world, Cy's order takes all of the alias, so Bo's has to move to its second certificate.
test "a separation tells a buyer nothing of the other orders that it moves" {
  set_time_limit(5m)
  two_worlds.run(with_server, worlds => {
    audra = log_in("audra")
    mill = admit(audra, "mill", "factory")
    (bo, cy) = (admit(audra, "bo", "buyer"), admit(audra, "cy", "buyer"))
    (a, kept) = (upload(mill, "A", 1000), upload(mill, "Kept", 2000))
    both = [a, upload(mill, "B", 1000)]
    order = place(mill, bo, 800, both)
    expect confirm(bo, order).status() == 200 and is_kept_from_auditing(bo, order)

    // This fits in both worlds, since he's allowed to learn whether it does.
    _ = place(mill, bo, 100, both)
    expect unite(audra, a.certificate, kept.certificate).status() == 200
    _ = worlds.secretly(owner: cy, outsiders: [bo, anonymous()], () => {
      confirm(cy, place(mill, cy, 1000, [upload(mill, "A", 2000)]))
    })

    expect separate(audra, a.certificate).status() == 200
    expect bo.get(order).text_at("certificates.0.id") == a.certificate
  })
}

// Cy has an order before, between and after Bo's, and in one world withdraws them all. They'd ask
// for more than the certificate has, and Bo may have placed them himself, when he was a factory.
test "a buyer can't tell that other buyers' orders were withdrawn, on any page" {
  set_time_limit(5m)
  was_factory = each(false, true)
  two_worlds.run(with_server, worlds => {
    audra = log_in("audra")
    (mill, cy) = (admit(audra, "mill", "factory"), admit(audra, "cy", "buyer"))
    bo = admit(audra, "bo", "factory")
    placer = if was_factory { bo } else { mill }
    (a, placers_a) = (upload(mill, "A", 1000), upload(placer, "A", 1000))
    var hidden = List<Text>()
    for round in 0..3 {
      expect set_role(audra, "bo", "factory").status() == 204
      hidden.push(place(placer, cy, 900, [placers_a]))
      expect set_role(audra, "bo", "buyer").status() == 204
      wait(1s)
      if round < 2 { _ = place(mill, bo, 400, [a]) }
      wait(1s)
    }

    cursors = [bo, cy, audra].map(reader => pages(reader, 1)[0].text_at("next"))
    _ = worlds.secretly(owner: cy, outsiders: [bo, anonymous()], () => {
      for order in hidden[1..] { expect cy.delete(order).status() == 204 }
      cy.delete(hidden[0])
    })

    expect pages(bo, 1).size == 2 and pages(bo, 2).size == 1
    for order in hidden {
      expect bo.get(order).status() == 404 and is_kept_from_auditing(bo, order)
    }

    worlds.also_get(cursors.map(from => "/orders?limit=1&from={from}"))
  })
}

test "a factory that becomes a buyer can't get another buyer's order back by repeating a request" {
  with_server(() => {
    audra = log_in("audra")
    (mill, _) = (admit(audra, "mill", "factory"), admit(audra, "cy", "buyer"))
    (keyed, uploads) = (mill.with_header("idempotency-key", "first"), [upload(mill, "A", 1000)])
    for _ in 0..2 {
      expect post_order(keyed, "cy", 900, uploads).contains("shirts for cy")
    }

    expect set_role(audra, "mill", "buyer").status() == 204
    expect not post_order(keyed, "cy", 900, uploads).contains("shirts for cy")
  })
}
