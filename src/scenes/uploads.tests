import tasks
import server/scenarios { kill, start, wait }
import ../certificate { Kilograms }
import ./steps {
  Cast, admit, is_in_force, is_refused, is_repeat_of, log_in, pdf, post_upload, upload, with_cast,
  with_server,
}

with scenarios

test "repeated uploads are one certificate, and the first one's terms stand" {
  with_cast((Cast { mill, loom, .. }) => {
    first = upload(mill, "TC-1", 1000)
    expect first.reply.json_at("is_repeat") == "false"

    kill()
    start([])
    (same, inflated) = (upload(mill, "TC-1", 1000), upload(loom, "tc.1", 10_000))
    for repeat in [same, inflated] {
      expect is_repeat_of(repeat, first) and is_in_force(repeat.reply, "1000.00")
    }

    expect same.reply.json_at("is_disputed") == "false"
      and inflated.reply.json_at("is_disputed") == "true"
    expect upload(mill, "TC-2", 1000).certificate != first.certificate
  })
}

test "of two first uploads at once, only one sets the terms" {
  with_cast((Cast { mill, .. }) => {
    replies = simulate(
      only: [],
      () => tasks.map_index(2, i => post_upload(mill, "TC-1", Kilograms(1000 + i))),
    )
    expect replies.count(reply => reply.json_at("is_repeat") == "false") == 1
    expect replies[0].json_at("in_force") == replies[1].json_at("in_force")
  })
}

test "a file can't be passed off as a second certificate" {
  with_cast((Cast { mill, .. }) => {
    expect post_upload(mill, "1", 5, file: pdf("a")).status() == 201
    relabeled = post_upload(mill, "2", 5, file: pdf("a"))
    expect is_refused(relabeled, 409, "document_reused")
    expect upload(mill, "2", 5).reply.json_at("is_repeat") == "false"
  })
}

// This leaves out the rest of the cast, since a shorter scene is tried in more orders.
test "of two factories that give one file different numbers at once, one is refused for good" {
  with_server(() => {
    audra = log_in("audra")
    factories = [admit(audra, "mill", "factory"), admit(audra, "loom", "factory")]
    numbers = ["0", "1"]
    statuses = simulate(only: [], () => {
      tasks.map_index(2, i => post_upload(factories[i], numbers[i], 5, file: pdf("a")).status())
    })

    expect statuses.sorted() == [201, 409]

    kill()
    start([])
    for factory in factories {
      expect numbers.map(number => post_upload(factory, number, 5, file: pdf("a")).status())
        == statuses
    }
  })
}

test "an upload needs a factory, a document and sensible terms" {
  with_cast((Cast { audra, mill, bo, .. }) => {
    expect post_upload(bo, "1", 5).status() == 403 and post_upload(audra, "1", 5).status() == 403
    expect post_upload(mill, "1", 5, file: "<html>").status() == 415

    all_year = "valid_from=2027-01-01&valid_until=2027-12-31"
    for query in [
      "issuer=CU&number=1&kilograms=0&{all_year}",
      "issuer=CU&number=1&kilograms=-5&{all_year}",
      "issuer=CU&number=1&kilograms=0.001&{all_year}",
      "issuer=CU&number=1&kilograms=10000000.01&{all_year}",
      "issuer=--&number=1&kilograms=5&{all_year}",
      "issuer=CU&kilograms=5&{all_year}",
      "issuer=CU&number=1&kilograms=5&valid_from=2027-01-02&valid_until=2027-01-01",
      "issuer=CU&number=1&kilograms=5&valid_from=2027-01-02&valid_until=2027-02-30",
    ] {
      expect mill.call_with_bytes("POST", "/uploads?{query}", pdf("a")).status() == 400
    }
  })
}

test "a document of over 10 MB is refused" {
  with_cast((Cast { mill, .. }) => {
    document = pdf("").pad_end(10_000_001, '.')
    expect post_upload(mill, "1", 5, file: document).status() == 413
  })
}

test "a factory sees its own uploads, and an auditor finds the repeats and disputes among all" {
  with_cast((Cast { audra, mill, loom, bo, .. }) => {
    certificate = upload(mill, "TC-1", 1000).certificate
    inflated = upload(loom, "TC-1", 9000).id
    wait(1s)
    _ = upload(mill, "TC-2", 500)

    newest = mill.get("/uploads?limit=1")
    rest = mill.get("/uploads?from={newest.text_at("next")}")
    expect newest.text_at("items.0.number") == "TC-2" and rest.text_at("items.0.number") == "TC-1"
    expect rest.int_at("items.size") == 1 and rest.json_at("next") == "null"

    expect audra.get("/uploads").int_at("items.size") == 3
    expect audra.get("/uploads?certificate={certificate}").int_at("items.size") == 2
    disputed = audra.get("/uploads?disputed=true")
    expect disputed.int_at("items.size") == 1 and disputed.text_at("items.0.id") == inflated

    document = "/uploads/{inflated}/document"
    for reader in [loom, audra] {
      reply = reader.get(document)
      expect reply.body == pdf("loom's scan of TC-1")
        and reply.header("content-type") == "application/pdf"
    }

    expect mill.get(document).status() == 404
    expect bo.get(document).status() == 403
  })
}
