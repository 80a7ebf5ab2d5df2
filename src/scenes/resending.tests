// A file counts for one certificate, whatever names it's sent under.
import server/scenarios { kill, start, wait }
import ./steps {
  Cast, SentShare, confirm, confirmed, expect_in_the_way, expect_kept, is_in_force, is_refused,
  is_repeat_of, place, post_order, revoke, scan, scan_in, send, separate, shares, unite, with_cast,
}

with scenarios

test "a file that's sent under an alias's number still counts once after the separation" {
  with_cast((Cast { audra, mill, loom, bo, .. }) => {
    (p, q) = (scan_in(send(mill, "CU", "P-1", "F")), scan(loom, "Q-2", 5000))
    expect unite(audra, q.certificate, p.certificate).status() == 200
    wait(1s)
    repeat = send(mill, "CU", "Q-2", "F", kilograms: 5000)
    expect is_repeat_of(repeat, p)
    second = scan_in(repeat)
    a = confirmed(mill, bo, 600, [second])

    separated = separate(audra, q.certificate)
    expect is_refused(post_order(mill, "bo", 6000, [p.upload, second.upload]), 400, "cited_twice")
    expect_kept(separated, q, "0.00", [])
    expect is_in_force(separated, "5000.00")
    listed = mill.get("/uploads")
    expect ["id", "number", "certificate"].map(field => listed.text_at("items.0.{field}"))
      == [second.upload, "Q-2", p.certificate]
    expect listed.json_at("items.0.stated.kilograms") == "5000.00"
      and listed.json_at("items.0.is_disputed") == "true"
    expect shares(mill, a) == [SentShare { certificate: p.certificate, kilograms: 600 }]

    expect is_refused(confirm(bo, place(mill, bo, 401, [p.upload])), 409, "unsupported")
    report = audra.get("/overclaims")
    expect report.int_at("groups.size") == 1
      and report.json_at("groups.0.claimed") == "1001.00"
      and report.json_at("groups.0.available") == "1000.00"
    _ = confirmed(loom, bo, 5000, [q])

    kill()
    start([])
    expect is_refused(send(mill, "CU", "Q-2", "F"), 409, "document_reused")
    expect is_repeat_of(send(mill, "CU", "P-1", "F"), p)
    expect is_repeat_of(send(loom, "CU", "Q-2", "a fresh scan"), q)
    expect [p, q].map(
      one => audra.get("/uploads?certificate={one.certificate}").int_at("items.size")
    ) == [3, 2]
  })
}

test "an alias's file leaves with that alias, though it was sent under another's number" {
  with_cast((Cast { audra, mill, loom, bo, .. }) => {
    s = scan_in(send(mill, "CU", "S-4", "G", kilograms: 300))
    (r, t) = (scan(mill, "R-3"), scan(mill, "T-5"))
    for alias in [s, t] {
      expect unite(audra, alias.certificate, r.certificate).status() == 200
    }

    b = confirmed(loom, bo, 800, [scan_in(send(loom, "CU", "T-5", "G"))])

    expect_kept(separate(audra, t.certificate), t, "0.00", [])
    expect loom.get("/uploads").text_at("items.0.certificate") == r.certificate
    expect_in_the_way(separate(audra, s.certificate), "500.00", [b])
    expect revoke(audra, b).status() == 200
    expect_kept(separate(audra, s.certificate), s, "0.00", [])
    expect loom.get("/uploads").text_at("items.0.certificate") == s.certificate
  })
}
