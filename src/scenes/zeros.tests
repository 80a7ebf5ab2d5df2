import server/scenarios { kill, start, wait }
import ./steps {
  Cast, confirm, is_refused, is_repeat_of, pdf, place, post_upload, revoke, separate, unite, upload,
  with_cast, with_saved_data,
}

with scenarios

test "a ton is still one ton when its number has zeros in front" {
  with_cast((Cast { mill, loom, bo, .. }) => {
    first = upload(mill, "TC-008", 1000)
    expect confirm(bo, place(mill, bo, 600, [first])).status() == 200
    for number in ["tc 8", "TC-০৮"] {
      repeat = upload(loom, number, 1000)
      expect is_repeat_of(repeat, first)
      expect is_refused(confirm(bo, place(loom, bo, 600, [repeat])), 409, "unsupported")
    }

    others = ["TC-80", "TC-88", "TC-808", "TC-0", "TC"].map(number => upload(loom, number, 1000))
    expect others.all(other => other.reply.json_at("is_repeat") == "false")
    expect upload(loom, "TC-000", 1000).certificate == others[3].certificate
  })
}

// The data folder of the last build that told "TC-7" from "TC-007". It has three certificates of
// the issuer CU, with a confirmed order of 600 kg on each: Mill's "TC-009" of 1,000 kg, and then
// Loom's "TC-007" of 1,000 kg and "TC-7" of 700 kg.
const saved_files = embed "saved_with_zeros/"
const tc_009 = "d1d422bcfef0c13bc434a3e88b3565a2"
const tc_007 = "ba206dfe0aa89dcdb4aeadf521b2e4ec"
const tc_7 = "39ceec8aa7e7b28b9324f4bc9344ac4f"

test "a certificate that was saved with zeros keeps its id and its orders, and is found without" {
  with_saved_data(saved_files, (alex, gin, di) => {
    old_order = "/orders/{alex.get("/orders").text_at("items.2.id")}"
    repeat = upload(gin, "TC-9", 1000)
    expect repeat.reply.json_at("is_repeat") == "true" and repeat.certificate == tc_009

    new_order = place(gin, di, 600, [repeat])
    expect is_refused(confirm(di, new_order), 409, "unsupported")
    expect revoke(alex, old_order).status() == 200 and confirm(di, new_order).status() == 200
    expect alex.get(alex.get(old_order).text_at("certificates.0.document")).body
      == pdf("mill's scan of TC-009")
  })
}

test "a pair that was saved as two stays two, and every new upload joins the same one" {
  with_saved_data(saved_files, (alex, gin, _) => {
    first = upload(gin, "TC-07", 1000).certificate
    expect first == tc_007 or first == tc_7
    kill()
    start([])
    for number in ["TC-7", "TC-007", "tc0007"] {
      expect upload(gin, number, 1000).certificate == first
    }

    orders = alex.get("/orders")
    for at, (certificate, weight) in [(tc_7, "700.00"), (tc_007, "1000.00")] {
      order = "/orders/{orders.text_at("items.{at}.id")}"
      expect alex.get(order).json_at("certificates.0.in_force.kilograms") == weight
      expect alex.get("{order}/support").json_at("shares")
        == "[\{\"certificate\":\"{certificate}\",\"kilograms\":600.00\}]"
    }
  })
}

test "any saved file can be sent again under its number, and stays the certificate that it was" {
  with_saved_data(saved_files, (alex, gin, _) => {
    saved = alex.get("/uploads")
    joined = upload(gin, "TC-07", 1000).certificate
    for round in 0..20 {
      for at in 0..saved.int_at("items.size") {
        document = alex.get("/uploads/{saved.text_at("items.{at}.id")}/document").body
        expect upload(gin, saved.text_at("items.{at}.number"), 5, file: document).certificate
          == saved.text_at("items.{at}.certificate")
      }

      // That doesn't change which of a pair a fresh scan joins.
      expect upload(gin, "TC-{"0".repeat(round)}7", 1000).certificate == joined
    }
  })
}

test "a pair that was saved as two can be found and united" {
  with_saved_data(saved_files, (alex, gin, _) => {
    // The other set is "TC-007" and "TC-009", which have the same terms.
    found = alex.get("/lookalikes")
    at = if found.text_at("sets.0.reason") == "digits" { 0 } else { 1 }
    expect found.int_at("sets.size") == 2 and found.text_at("sets.{at}.reason") == "digits"
    expect [0, 1].map(i => found.text_at("sets.{at}.certificates.{i}.id")) == [tc_7, tc_007]

    refusal = unite(alex, tc_7, tc_007)
    expect is_refused(refusal, 409, "unsupported") and refusal.json_at("shortfall") == "200.00"
    expect revoke(alex, "/orders/{alex.get("/orders").text_at("items.0.id")}").status() == 200
    expect unite(alex, tc_7, tc_007).status() == 200
    for number in ["TC-7", "TC-007"] {
      for file in ["a fresh scan of {number}", "loom's scan of TC-7", "loom's scan of TC-007"] {
        repeat = upload(gin, number, file: pdf(file))
        expect repeat.reply.json_at("is_repeat") == "true" and repeat.certificate == tc_007
      }
    }
  })
}

test "when one of a saved pair is united with a third, its number takes the third's file" {
  ((one, number), (other, other_number)) =
    each(((tc_7, "TC-7"), (tc_007, "TC-007")), ((tc_007, "TC-007"), (tc_7, "TC-7")))
  is_alias = each(false, true)
  with_saved_data(saved_files, (alex, gin, _) => {
    third = upload(gin, "X-1", file: pdf("the third's file")).certificate
    (alias, kept) = if is_alias { (one, third[..]) } else { (third[..], one) }
    expect unite(alex, alias, kept).status() == 200
    expect upload(gin, number, file: pdf("the third's file")).certificate == kept
    expect upload(gin, "X-1", file: pdf("loom's scan of {number}")).certificate == kept
    if is_alias { expect upload(gin, number, 1000).certificate == kept }

    others_file = "loom's scan of {other_number}"
    expect upload(gin, number, file: pdf(others_file)).certificate == other
    expect is_refused(post_upload(gin, "X-1", file: pdf(others_file)), 409, "document_reused")
  })
}

test "a fresh scan joins the one of a saved pair that's an alias, and leaves with it" {
  (alias, number) = (each(tc_7, tc_007), each("TC-7", "TC-007"))
  with_saved_data(saved_files, (alex, gin, _) => {
    third = upload(gin, "X-1", 1000).certificate
    expect unite(alex, alias, third).status() == 200
    wait(1s)
    expect upload(gin, number, 1000).certificate == third

    expect separate(alex, alias).json_at("allocated") == "600.00"
    expect gin.get("/uploads").text_at("items.0.certificate") == alias

    // So does its file, if that's sent again.
    expect upload(gin, number, 1000).certificate == alias
  })
}
