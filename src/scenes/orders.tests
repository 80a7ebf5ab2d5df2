import codec
import sha256
import server/scenarios
import ./steps { Cast, is_refused, pdf, place, post_order, set_role, upload, with_cast }

with scenarios

test "an order is listed for its factory, its buyer and auditors" {
  with_cast((Cast { audra, mill, loom, bo, cy }) => {
    placed = post_order(mill, "bo", 600, [upload(mill, "TC-1", 1000)])
    expect placed.status() == 201 and placed.json_at("kilograms") == "600.00"
    for reader in [mill, bo, audra] {
      expect reader.get("/orders").json_at("items") == "[{placed.body}]"
    }

    for outsider in [loom, cy] { expect outsider.get("/orders").json_at("items") == "[]" }

    // A role decides what someone sees now, whatever they did before.
    expect set_role(audra, "mill", "buyer").status() == 204
    expect mill.get("/orders").json_at("items") == "[]"
  })
}

test "an order needs a buyer, a weight, and one of the factory's own uploads for each certificate" {
  with_cast((Cast { mill, loom, bo, .. }) => {
    (own, repeat) = (upload(mill, "TC-1", 1000), upload(mill, "tc1", 1000))
    expect is_refused(post_order(mill, "bo", 5, [own, repeat]), 400, "cited_twice")
    expect post_order(loom, "bo", 5, [own]).text_at("field") == "uploads"
    expect post_order(mill, "bo", 5, []).text_at("field") == "uploads"
    expect post_order(mill, "bo", 0, [own]).text_at("field") == "kilograms"
    for name in ["loom", "nobody"] {
      expect post_order(mill, name, 5, [own]).text_at("field") == "buyer"
    }

    expect post_order(bo, "bo", 5, [own]).status() == 403
    expect mill.get("/orders").int_at("items.size") == 0
  })
}

test "only its factory or its buyer withdraws an order" {
  with_cast((Cast { audra, mill, loom, bo, cy }) => {
    ton = upload(mill, "TC-1", 1000)
    for party in [mill, bo] {
      order = place(mill, bo, 5, [ton])
      expect [loom, cy, audra, party, party].map(client => client.delete(order).status())
        == [404, 404, 403, 204, 404]
    }
  })
}

test "a buyer downloads the evidence behind their own order, and no other" {
  with_cast((Cast { audra, mill, loom, bo, cy }) => {
    (looms, mills) = (upload(loom, "TC-1", 1000), upload(mill, "TC-1", 9000))
    (for_bo, for_cy) = (place(mill, bo, 600, [mills]), place(loom, cy, 300, [looms]))

    evidence = bo.get(for_bo)
    expect evidence.text_at("order.name") == "shirts for bo"
    expect evidence.json_at("certificates.0.stated.kilograms") == "9000.00"
    expect evidence.json_at("certificates.0.in_force.kilograms") == "1000.00"
    expect evidence.json_at("certificates.0.covers_order_date") == "true"

    document = evidence.text_at("certificates.0.document")
    scan = pdf("mill's scan of TC-1")
    expect evidence.text_at("certificates.0.sha256") == codec.hex(sha256.sha256(scan))
    for reader in [bo, mill, audra] {
      expect reader.get(for_bo).body == evidence.body and reader.get(document).body == scan
    }

    for outsider in [cy, loom] {
      expect outsider.get(for_bo).status() == 404 and outsider.get(document).status() == 404
    }

    // Cy's order cites the same certificate, but not this copy of it.
    expect cy.get("{for_cy}/documents/{mills.id}").status() == 404
  })
}

test "each citation has its own document, and is judged by the dates in force" {
  with_cast((Cast { mill, loom, bo, .. }) => {
    _ = upload(loom, "A", 5, from: "2026-01-01", until: "2026-12-31")
    evidence = bo.get(place(mill, bo, 5, [upload(mill, "A", 5), upload(mill, "B", 5)]))

    expect [0, 1].map(i => evidence.json_at("certificates.{i}.covers_order_date"))
      == ["false", "true"]
    expect [0, 1].map(i => bo.get(evidence.text_at("certificates.{i}.document")).body)
      == [pdf("mill's scan of A"), pdf("mill's scan of B")]
  })
}

test "an order has at most 50 citations, and a name of at most 200 bytes" {
  with_cast((Cast { mill, .. }) => {
    uploads = List.filled_by(51, number => upload(mill, "{number}", 5))
    expect post_order(mill, "bo", 5, uploads[..50]).status() == 201
    expect post_order(mill, "bo", 5, uploads).text_at("field") == "uploads"

    statuses = ["a".repeat(200), "a".repeat(201), " "].map(name => {
      post_order(mill, "bo", 5, uploads[..1], name: name).status()
    })

    expect statuses == [201, 400, 400]
  })
}
