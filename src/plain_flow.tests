// The model's answers, for worlds with too many subsets to try. It shares the cotton out afresh
// each time, one order after another, and uses none of the program's code.
import ./certificate { Kilograms }
import ./model { Model, PaperNumber, Status, World }

// `taken` has, for each paper, what each purchase takes from it.
type Shares {
  left: List<Kilograms>,
  taken: List<Map<Size, Kilograms>>,
  short: List<Size> = [],
  missing: Kilograms = 0,
}

fn share_out(model: Model, includes: fn(Size) -> Bool) -> Shares {
  var shares = Shares {
    left: model.papers.map(paper => paper.kilograms),
    taken: model.papers.map(_ => Map<Size, Kilograms>()),
  }

  for number, purchase in model.purchases {
    if not includes(number) { continue }
    var wanted = purchase.kilograms
    while wanted > 0 {
      var tried = Set<Size>()
      found = shares.give(model, number, wanted, edit tried)
      if found == 0 { break }
      wanted -= found
    }

    if wanted > 0 { shares.short.push(number) }
    shares.missing += wanted
  }

  shares
}

// Gives a purchase up to `wanted` more from a paper that hasn't been tried, if need be by finding
// one of its holders as much somewhere else. Returns what it gave.
fn Shares.give(
  edit self,
  model: Model,
  purchase: Size,
  wanted: Kilograms,
  edit tried: Set<Size>,
) -> Kilograms {
  papers = model.eligible_papers(purchase)
  for paper in papers.sorted_by(paper => -@left[paper]) {
    if not tried.add(paper) { continue }
    for holder, holds in copy @taken[paper] {
      if @left[paper] > 0 { break }
      if holds == 0 { continue }
      moved = @give(model, holder, min(wanted, holds), edit tried)
      @taken[paper][holder] = holds - moved
      @left[paper] += moved
    }

    given = min(wanted, @left[paper])
    if given > 0 {
      @left[paper] -= given
      @taken[paper].get_or_insert(purchase, 0) += given
      return given
    }
  }

  0
}

pub fn confirmed_shortfall(model: Model) -> Kilograms {
  share_out(model, number => model.is_confirmed(number)).missing
}

// The most that a purchase could have beside the confirmed ones.
pub fn supportable(model: Model, purchase: Size) -> Kilograms {
  if model.is_revoked(purchase) { return 0 }
  shares = share_out(model, number => number == purchase or model.is_confirmed(number))
  model.purchases[purchase].kilograms - shares.missing
}

pub fn overclaiming_groups(model: Model) -> List<List<Size>> {
  groups_among(model, number => not model.is_revoked(number))
}

// The orders of all the groups, if only confirmed ones counted.
pub fn confirmed_overclaimers(model: Model) -> List<Size> {
  groups = groups_among(model, number => model.is_confirmed(number))
  groups.flat_map(group => group).sorted()
}

// The purchases that are short, and whoever holds something that one of those could use, and so on.
fn groups_among(model: Model, includes: fn(Size) -> Bool) -> List<List<Size>> {
  shares = share_out(model, includes)
  var contested = copy shares.short, at = 0
  while at < contested.size {
    purchase = contested[at]
    for paper in model.eligible_papers(purchase) {
      for holder, holds in shares.taken[paper] {
        if holds > 0 { contested.push_unique(holder) }
      }
    }

    at += 1
  }

  model.split(contested)
}

test "the plain flow agrees with trying every subset" (
  world: World,
  statuses: [Status; 7],
  unions: [(PaperNumber, PaperNumber)?; 2],
) {
  var small = world.model()
  for (paper, into) in unions.filter_map(union => union) { small.unite(paper, into) }
  for number, edit purchase in small.purchases { purchase.status = statuses[number] }

  expect confirmed_shortfall(small) == small.confirmed_shortfall()
  expect overclaiming_groups(small) == small.overclaiming_groups()
}
