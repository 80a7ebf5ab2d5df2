// Values for the tests that need no server.
import time { Date }
import server/attachments
import ./allocation { Allocation, Share }
import ./certificate { Kilograms, Terms, Weight }
import ./ledger { Ledger, Move }
import ./model { Model, Paper, Purchase }
import ./order { Citation, Order }
import ./upload { Party, Upload }

pub fn weight(kilograms: Int) -> Weight {
  Weight.of(Kilograms(kilograms)) else panic("not a weight")
}

// A day of January 2027.
pub fn day(number: Int) -> Date { Date.of(2027, 1, number) else panic("not a day") }

pub fn terms(kilograms: Int, from: Int = 1, until: Int = 31) -> Terms {
  Terms { kilograms: weight(kilograms), valid_from: day(from), valid_until: day(until) }
}

pub fn upload_by(factory: Str) -> Upload {
  Upload {
    certificate: "a",
    factory: Party { id: factory, name: factory },
    issuer: "CU",
    number: "a",
    terms: terms(100),
    is_repeat: false,
    document: attachments.fake_file(),
    media_type: "application/pdf",
    uploaded_at: Moment.epoch(),
  }
}

// Mill's order for Bo. Each certificate's upload has the certificate's id.
pub fn order(kilograms: Int, certificates: [Str], on: Int = 15) -> Order {
  Order {
    factory: Party { id: "mill", name: "mill" },
    buyer: Party { id: "bo", name: "bo" },
    name: "shirts",
    kilograms: weight(kilograms),
    date: day(on),
    citations: certificates.map(id => Citation { certificate: id, upload: id }),
    placed_at: Moment.epoch(),
  }
}

pub fn terms_of(paper: Paper) -> Terms {
  Terms { ..terms(1, paper.from, paper.until), kilograms: Weight(paper.kilograms) }
}

fn order_of(purchase: Purchase) -> Order {
  cited = purchase.cites.map(paper => "{paper}")
  Order {
    ..order(1, cited.map(id => id[..]), on: purchase.day),
    kilograms: Weight(purchase.kilograms),
  }
}

// Each certificate and order has its number in the model as its id. None is confirmed.
pub fn ledger_of(model: Model) -> Ledger {
  var ledger = Ledger()
  for number, paper in model.papers { ledger.register("{number}", "CU", "1", terms_of(paper)) }
  for number, purchase in model.purchases { ledger.place("{number}", order_of(purchase)) }

  ledger
}

pub fn move(order_id: Str, amounts: [(Str, Int)]) -> Move {
  shares =
    amounts.map(((certificate, kilograms)) => Share { certificate, kilograms: weight(kilograms) })
  Move { order_id, allocation: Allocation { shares } }
}
