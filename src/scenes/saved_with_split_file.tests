import server/scenarios
import ./steps {
  SentShare, ids_at, is_refused, orders_at, pdf, post_upload, shares, upload, with_saved_data,
}

with scenarios

// The data folder of the last build in which every upload went with its own name. Mill's "one file"
// went in as "K-9", and then as "A-10" while those two were united. They have 1,000 kg each and are
// apart again, and an order of 1,000 kg is confirmed on each of the file's uploads.
const saved_files = embed "saved_with_split_file/"
const k_9 = "209ba3b5ecf62c4c11f734251f2bb53e"
const a_10 = "01abd294f9d2a706bd6ab11335ec856d"

test "a file that was saved as two certificates keeps both, with their orders and evidence" {
  with_saved_data(saved_files, (alex, gin, _) => {
    orders = orders_at(alex.get("/orders"), "items")
    for at, (certificate, number) in [(a_10, "A-10"), (k_9, "K-9")] {
      evidence = alex.get(orders[at])
      expect evidence.text_at("order.status") == "confirmed"
      expect shares(alex, orders[at]) == [SentShare { certificate, kilograms: 1000 }]
      expect ids_at(evidence, "certificates") == [certificate]
        and evidence.text_at("certificates.0.number") == number
      expect alex.get(evidence.text_at("certificates.0.document")).body == pdf("one file")
      expect upload(gin, number, file: pdf("one file")).certificate == certificate
    }

    expect is_refused(post_upload(gin, "B-11", file: pdf("one file")), 409, "document_reused")
  })
}
