// A file counts for one certificate, whatever names it's sent under.
import server/scenarios { kill, start, wait }
import ./steps {
  Cast, SentShare, confirm, confirmed, expect_in_the_way, expect_kept, is_in_force, is_refused,
  is_repeat_of, pdf, place, post_order, post_upload, revoke, separate, shares, unite, upload,
  with_cast,
}

with scenarios

test "a file that's sent under an alias's number still counts once after the separation" {
  with_cast((Cast { audra, mill, loom, bo, .. }) => {
    (p, q) = (upload(mill, "P-1", file: pdf("F")), upload(loom, "Q-2", 5000))
    expect unite(audra, q.certificate, p.certificate).status() == 200
    wait(1s)
    second = upload(mill, "Q-2", 5000, file: pdf("F"))
    expect is_repeat_of(second, p)
    a = confirmed(mill, bo, 600, [second])

    separated = separate(audra, q.certificate)
    expect is_refused(post_order(mill, "bo", 6000, [p, second]), 400, "cited_twice")
    expect_kept(separated, q, "0.00", [])
    expect is_in_force(separated, "5000.00")
    listed = mill.get("/uploads")
    expect ["id", "number", "certificate"].map(field => listed.text_at("items.0.{field}"))
      == [second.id, "Q-2", p.certificate]
    expect listed.json_at("items.0.stated.kilograms") == "5000.00"
      and listed.json_at("items.0.is_disputed") == "true"
    expect shares(mill, a) == [SentShare { certificate: p.certificate, kilograms: 600 }]

    expect is_refused(confirm(bo, place(mill, bo, 401, [p])), 409, "unsupported")
    report = audra.get("/overclaims")
    expect report.int_at("groups.size") == 1
      and report.json_at("groups.0.claimed") == "1001.00"
      and report.json_at("groups.0.available") == "1000.00"
    _ = confirmed(loom, bo, 5000, [q])

    kill()
    start([])
    expect is_refused(post_upload(mill, "Q-2", file: pdf("F")), 409, "document_reused")
    expect is_repeat_of(upload(mill, "P-1", file: pdf("F")), p)
    expect is_repeat_of(upload(loom, "Q-2", file: pdf("a fresh scan")), q)
    expect [p, q].map(
      one => audra.get("/uploads?certificate={one.certificate}").int_at("items.size")
    ) == [3, 2]
  })
}

test "an alias's file leaves with that alias, though it was sent under another's number" {
  with_cast((Cast { audra, mill, loom, bo, .. }) => {
    s = upload(mill, "S-4", 300, file: pdf("G"))
    (r, t) = (upload(mill, "R-3"), upload(mill, "T-5"))
    for alias in [s, t] {
      expect unite(audra, alias.certificate, r.certificate).status() == 200
    }

    b = confirmed(loom, bo, 800, [upload(loom, "T-5", file: pdf("G"))])

    expect_kept(separate(audra, t.certificate), t, "0.00", [])
    expect loom.get("/uploads").text_at("items.0.certificate") == r.certificate
    expect_in_the_way(separate(audra, s.certificate), "500.00", [b])
    expect revoke(audra, b).status() == 200
    expect_kept(separate(audra, s.certificate), s, "0.00", [])
    expect loom.get("/uploads").text_at("items.0.certificate") == s.certificate
  })
}
