// The real server against the model, on enough orders that a search takes several rounds.
import json
import random
import server/scenarios { Reply, TestClient, power_loss, start }
import ../certificate { Kilograms }
import ../crowd
import ../model { Model, Paper, Purchase }
import ../plain_flow
import ./steps {
  Cast, SentId, Uploaded, confirm, correct, is_refused, orders_at, place, revoke, separate, shares,
  terms, unite, upload, with_cast,
}

with scenarios

fn date(day: Int) -> Text { "2027-01-{day.zero_pad(2)}" }

// One factory's upload of each paper, with what it stated.
data Batch { factory: TestClient, stated: List<Paper>, uploads: List<Uploaded> }

fn upload_all(factory: TestClient, prefix: Str, stated: List<Paper>) -> Batch {
  var uploads = List<Uploaded>()
  for number, paper in stated {
    (from, until) = (date(paper.from), date(paper.until))
    uploads.push(upload(factory, "{prefix}{number}", paper.kilograms, from: from, until: until))
  }

  Batch { factory, stated, uploads }
}

fn position(ids: [Text], id: Text) -> Size { ids.find(id) else panic("an unknown id") }

// Adds up the shares that the server shows.
fn expect_supported(auditor: TestClient, model: Model, certificates: [Text], orders: [Text]) {
  var left = model.papers.map(paper => paper.kilograms)
  for number, purchase in model.purchases {
    support = auditor.get("{orders[number]}/support")
    given = shares(auditor, orders[number])
    expect support.text_at("status") == purchase.status.name
    expect given.sum(share => share.kilograms)
      == if model.is_confirmed(number) { purchase.kilograms } else { 0 }
    if model.is_revoked(number) { expect support.json_at("supportable") == "0.00" }
    for share in given {
      paper = position(certificates, share.certificate)
      left[paper] -= share.kilograms
      expect model.is_eligible(number, paper) and left[paper] >= 0
    }
  }
}

data SentGroup is json.Json {
  claimed: Kilograms,
  available: Kilograms,
  shortfall: Kilograms,
  orders: List<SentId>,
}

data SentReport is json.Json { shortfall: Kilograms, groups: List<SentGroup> }

fn expect_groups(auditor: TestClient, model: Model, orders: [Text]) {
  report = json.decode<SentReport>(auditor.get("/overclaims").body)
  groups = report.groups.map(
    group => group.orders.map(order => position(orders, "/orders/{order.id}")).sorted()
  )
  expect groups.sorted() == plain_flow.overclaiming_groups(model)
  expect report.shortfall == groups.sum(purchases => model.excess(purchases))
  for number, group in report.groups {
    expect group.claimed == groups[number].sum(purchase => model.purchases[purchase].kilograms)
    expect group.shortfall == model.excess(groups[number])
    expect group.available == group.claimed - group.shortfall
  }
}

// Returns whether the server took a change that would lead to this model. A refusal has to say
// which orders are in the way, and by how much.
fn is_taken(reply: Reply, hoped: Model, orders: [Text]) -> Bool {
  shortfall = plain_flow.confirmed_shortfall(hoped)
  if shortfall == 0 {
    expect reply.status() == 200
    return true
  }

  expect is_refused(reply, 409, "unsupported") and reply.json_at("shortfall") == "{shortfall}"
  expect orders_at(reply, "orders").map(order => position(orders, order)).sorted()
    == plain_flow.confirmed_overclaimers(hoped)
  false
}

// Asks for a correction, a union or a separation, and returns the new model if it's taken. An
// auditor who insists always gets it in the end, by revoking orders that are named.
fn attempt(
  auditor: TestClient,
  take hoped: Model,
  orders: [Text],
  edit rng: random.Rng,
  ask: fn() -> Reply,
) -> Model? {
  insists = rng.below(2) == 0
  while not is_taken(ask(), hoped, orders) {
    if not insists { return none }
    chosen = rng.choice(plain_flow.confirmed_overclaimers(hoped)) else panic("none is named")
    expect revoke(auditor, orders[chosen]).text_at("status") == "revoked"
    hoped.purchases[chosen].status = :revoked
  }

  hoped
}

test "the server confirms, refuses and reports a crowd's orders as the model does" (seed: u64) {
  set_time_limit(5m)
  with_cast((Cast { audra, mill, loom, bo, cy }) => {
    var rng = random.new(seed)
    planned = crowd.model(edit rng, papers: 10, purchases: 140)

    // Loom uploads each of Mill's certificates twice more, spelled another way: at its most
    // inflated, and with terms that may fall short.
    inflated = planned.papers.map(_ => Paper { kilograms: 10_000_000, from: 1, until: 4 })
    restated = planned.papers.map(paper => crowd.restatement(edit rng, paper))
    batches = [
      upload_all(mill, "TC-", planned.papers),
      upload_all(loom, "tc", inflated),
      upload_all(loom, "T.C.", restated),
    ]
    certificates = batches[0].uploads.map(one => one.certificate)

    var expected = Model { papers: planned.papers }, orders = List<Text>()
    for step, wish in planned.purchases {
      // A new order can cite only one of those that have been united.
      by_kept = wish.cites.group_by(paper => expected.kept(paper))
      purchase = Purchase { ..wish, cites: by_kept.map((_, papers) => papers[0]) }
      buyer = if rng.below(2) == 0 { bo } else { cy }
      batch = if rng.below(6) == 0 { batches[2] } else { batches[rng.below(2)] }
      cited = purchase.cites.map(paper => batch.uploads[paper])
      order = place(batch.factory, buyer, purchase.kilograms, cited, date(purchase.day))
      number = orders.size
      orders.push(order)
      expected.purchases.push(purchase)

      is_held = expected.is_held(number, batch.stated)
      most = if is_held { Kilograms(0) } else { plain_flow.supportable(expected, number) }
      expect audra.get("{order}/support").json_at("supportable") == "{most}"
      if rng.below(12) == 0 {
        // It stays pending, so it reserves nothing, but counts in the groups.
      } else if most == purchase.kilograms {
        expect confirm(buyer, order).text_at("status") == "confirmed"
        expected.purchases[number].status = :confirmed
      } else {
        code = if is_held { "disputed" } else { "unsupported" }
        expect is_refused(confirm(buyer, order), 409, code)
        if rng.below(3) == 0 {
          expect buyer.delete(order).status() == 204
          _ = (orders.pop(), expected.purchases.pop())
        }
      }

      if rng.below(10) == 0 {
        (paper, corrected) = crowd.correction(edit rng, expected)
        Paper { kilograms, from, until } = corrected.papers[paper]
        taken = attempt(audra, corrected, orders, edit rng, () => {
          correct(audra, certificates[paper], kilograms, date(from), date(until))
        })

        expected = taken else expected
      }

      if step % 30 == 29 {
        (paper, into) = crowd.union(edit rng, expected)
        var united = copy expected
        united.unite(paper, into)
        taken = attempt(audra, united, orders, edit rng, () => {
          unite(audra, certificates[paper], certificates[into])
        })

        expected = taken else expected
      }

      if step % 40 == 19 and crowd.alias(edit rng, expected) is some(paper) {
        var separated = copy expected
        given_terms = crowd.parting_terms(edit rng, expected.papers[paper])
        separated.separate(paper, given_terms)
        body = given_terms.map(given => terms(given.kilograms, date(given.from), date(given.until)))
        taken = attempt(audra, separated, orders, edit rng, () => {
          separate(audra, certificates[paper], body else "")
        })

        expected = taken else expected
      }

      if step % 35 == 34 {
        power_loss()
        start([])
        expect_supported(audra, expected, certificates, orders)
        expect_groups(audra, expected, orders)
      }
    }
  })
}
