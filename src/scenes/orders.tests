import server/scenarios
import ./steps { Cast, is_refused, place, post_order, set_role, uploaded, with_cast }

with scenarios

test "an order is listed for its factory, its buyer and auditors" {
  with_cast((Cast { audra, mill, loom, bo, cy }) => {
    placed = post_order(mill, "bo", 600, [uploaded(mill, "TC-1", 1000)])
    expect placed.status() == 201 and placed.json_at("kilograms") == "600.00"
    for reader in [mill, bo, audra] {
      expect reader.get("/orders").json_at("items") == "[{placed.body}]"
    }

    for outsider in [loom, cy] { expect outsider.get("/orders").json_at("items") == "[]" }

    // A role decides what someone sees now, whatever they did before.
    expect set_role(audra, "mill", "buyer").status() == 204
    expect mill.get("/orders").json_at("items") == "[]"
  })
}

test "an order needs a buyer, a weight, and one of the factory's own uploads for each certificate" {
  with_cast((Cast { mill, loom, bo, .. }) => {
    (own, repeat) = (uploaded(mill, "TC-1", 1000), uploaded(mill, "tc1", 1000))
    expect is_refused(post_order(mill, "bo", 5, [own, repeat]), 400, "cited_twice")
    expect post_order(loom, "bo", 5, [own]).text_at("field") == "uploads"
    expect post_order(mill, "bo", 5, []).text_at("field") == "uploads"
    expect post_order(mill, "bo", 0, [own]).text_at("field") == "kilograms"
    for name in ["loom", "nobody"] {
      expect post_order(mill, name, 5, [own]).text_at("field") == "buyer"
    }

    expect post_order(bo, "bo", 5, [own]).status() == 403
    expect mill.get("/orders").int_at("items.size") == 0
  })
}

test "only its factory or its buyer withdraws an order" {
  with_cast((Cast { audra, mill, loom, bo, cy }) => {
    upload = uploaded(mill, "TC-1", 1000)
    for party in [mill, bo] {
      order = place(mill, bo, 5, [upload])
      expect [loom, cy, audra, party, party].map(client => client.delete(order).status())
        == [404, 404, 403, 204, 404]
    }
  })
}
