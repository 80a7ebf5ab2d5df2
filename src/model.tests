// A slow model, written from the spec. It has no flows: by Hall's theorem, some orders can all be
// supported just when no subset of them wants more than the certificates that it's eligible for.
import ./certificate { Kilograms }

pub data Paper { kilograms: Kilograms, from: Int, until: Int }
pub type Status = pending | confirmed | revoked
pub data Purchase { kilograms: Kilograms, day: Int, cites: List<Size>, status: Status = :pending }

// `unions` has each alias and the paper that it went into, in the order that they were united.
pub data Model {
  papers: List<Paper> = [],
  purchases: List<Purchase> = [],
  unions: List<(Size, Size)> = [],
}

// The paper that this one stands for.
pub fn Model.kept(self, paper: Size) -> Size {
  var kept = paper
  for (alias, into) in @unions {
    if kept == alias { kept = into }
  }

  kept
}

pub fn Model.unite(edit self, paper: Size, into: Size) { @unions.push((@kept(paper), @kept(into))) }

// Only this paper leaves. Every other stands for what it did, even if it came along with this one.
// It takes any new terms only if it was an alias.
pub fn Model.separate(edit self, paper: Size, restated: Paper? = none) {
  if restated is some(given) and @kept(paper) != paper { @papers[paper] = given }
  others = List.filled_by(@papers.size, number => Size(number)).filter(other => other != paper)
  @unions = others.map(other => (other, @kept(other)))
}

pub fn Model.is_confirmed(self, purchase: Size) -> Bool {
  @purchases[purchase].status is :confirmed
}

pub fn Model.is_revoked(self, purchase: Size) -> Bool { @purchases[purchase].status is :revoked }

pub fn Model.is_eligible(self, purchase: Size, paper: Size) -> Bool {
  day = @purchases[purchase].day
  @purchases[purchase].cites.any(cited => @kept(cited) == paper)
    and @papers[paper].from <= day
    and day <= @papers[paper].until
}

// It has a paper twice if the purchase cites two that were united.
pub fn Model.eligible_papers(self, purchase: Size) -> List<Size> {
  cited = @purchases[purchase].cites.map(paper => @kept(paper))
  cited.filter(paper => @is_eligible(purchase, paper))
}

// `stated` has what the uploads that the purchase may cite say of each paper.
pub fn Model.is_held(self, purchase: Size, stated: [Paper]) -> Bool {
  day = @purchases[purchase].day
  eligible = @purchases[purchase].cites.filter(paper => @is_eligible(purchase, @kept(paper)))
  @purchases[purchase].status is :pending and eligible.any(paper => {
    stated[paper].kilograms < @papers[@kept(paper)].kilograms
      or day < stated[paper].from
      or day > stated[paper].until
  })
}

// A subset has a bit for each purchase.
pub fn Model.members(self, subset: Int) -> List<Size> {
  var found = List<Size>()
  for purchase in 0..@purchases.size {
    if (subset >> purchase) & 1 == 1 { found.push(purchase) }
  }

  found
}

// How much more these purchases want than exists for them.
pub fn Model.excess(self, purchases: [Size]) -> Kilograms {
  var total = purchases.sum(purchase => @purchases[purchase].kilograms)
  for number, paper in @papers {
    if purchases.any(purchase => @is_eligible(purchase, number)) { total -= paper.kilograms }
  }

  total
}

// The worst excess of any subset of the confirmed purchases.
pub fn Model.confirmed_shortfall(self) -> Kilograms {
  var worst = Kilograms(0)
  for subset in 0..(1 << @purchases.size) {
    purchases = @members(subset)
    if purchases.all(purchase => @is_confirmed(purchase)) { worst = max(worst, @excess(purchases)) }
  }

  worst
}

// Takes the smallest subset with the worst excess, and splits it.
pub fn Model.overclaiming_groups(self) -> List<List<Size>> {
  var worst = List<Size>()
  for subset in 0..(1 << @purchases.size) {
    purchases = @members(subset)
    if purchases.any(purchase => @is_revoked(purchase)) { continue }
    if (@excess(purchases), -purchases.size) > (@excess(worst), -worst.size) { worst = purchases }
  }

  @split(worst)
}

// Puts purchases in one group if they share a paper, directly or through others.
pub fn Model.split(self, purchases: [Size]) -> List<List<Size>> {
  var groups = List<List<Size>>()
  for purchase in purchases {
    joined = groups.filter(group => group.any(other => @compete(purchase, other)))
    groups.retain(group => not joined.has(group))
    groups.push((joined.flat_map(group => group) + [purchase]).sorted())
  }

  groups.sorted()
}

fn Model.compete(self, a: Size, b: Size) -> Bool {
  @eligible_papers(a).any(paper => @is_eligible(b, paper))
}

// Generated inputs are small, so that orders often compete, tie and fall on a certificate's last
// day.
pub type Day = Int where 1 <= it <= 4
pub type Supply = Int where 1 <= it <= 12
pub type Want = Int where 1 <= it <= 6
pub type PaperNumber = Int where 0 <= it < 4
pub type PurchaseNumber = Int where 0 <= it < 7

pub data AnyPaper { kilograms: Supply, days: (Day, Day)? }
pub data AnyPurchase { kilograms: Want, day: Day, cites: [PaperNumber; 3] }
pub data World { papers: [AnyPaper; 4], purchases: [AnyPurchase; 7] }

pub fn AnyPaper.paper(self) -> Paper {
  (a, b) = @days else (1, 4)
  Paper { kilograms: Kilograms(@kilograms), from: min(a, b), until: max(a, b) }
}

pub fn World.model(self) -> Model {
  purchases = @purchases.map(purchase => {
    cites = Set.of(purchase.cites.map(paper => Size(paper))).keys()
    Purchase { kilograms: Kilograms(purchase.kilograms), day: purchase.day, cites }
  })

  Model { papers: @papers.map(paper => paper.paper()), purchases }
}
