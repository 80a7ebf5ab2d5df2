// Large worlds, in hundredths of a kilogram, with about as much cotton as is wanted.
import random { Rng }
import ./certificate { Kilograms }
import ./model { Model, Paper, Purchase }

// The papers are in a ring, and an order cites a few neighbors, so room may be a long way off.
pub fn model(edit rng: Rng, papers: Int, purchases: Int) -> Model {
  var crowd = Model {}
  for _ in 0..papers {
    (from, until) = (if rng.below(6) == 0 { 2 } else { 1 }, if rng.below(6) == 0 { 3 } else { 4 })
    crowd.papers.push(Paper { kilograms: around(edit rng, 500 * purchases / papers), from, until })
  }

  for _ in 0..purchases {
    (first, count) = (rng.below(papers), if rng.below(8) == 0 { 1 } else { 2 + rng.below(2) })
    var cites = List.filled_by(count, step => Size((first + step) % papers))
    rng.shuffle(edit cites)
    crowd.purchases.push(Purchase {
      kilograms: around(edit rng, 500),
      day: 1 + rng.below(4),
      cites,
    })
  }

  crowd
}

// Picks a paper, and returns it with the model that has its weight or its last day corrected.
pub fn correction(edit rng: Rng, crowd: Model) -> (Size, Model) {
  var corrected = copy crowd
  number = crowd.kept(Size(rng.below(crowd.papers.size)))
  edit paper = corrected.papers[number]
  if rng.below(3) == 0 {
    paper.until = 2 + rng.below(3)
  } else {
    paper.kilograms = around(edit rng, paper.kilograms.units * 2 / 3 + 1)
  }

  (number, corrected)
}

// Picks a paper, and one to unite it into. That's often the next, which many orders cite with it.
pub fn union(edit rng: Rng, crowd: Model) -> (Size, Size) {
  paper = rng.below(crowd.papers.size)
  step = if rng.below(2) == 0 { 1 } else { rng.below(crowd.papers.size) }
  (Size(paper), Size((paper + step) % crowd.papers.size))
}

// Picks an alias, if there is one.
pub fn alias(edit rng: Rng, crowd: Model) -> Size? {
  papers = List.filled_by(crowd.papers.size, paper => Size(paper))
  rng.choice(papers.filter(paper => crowd.kept(paper) != paper))
}

// The terms that an alias might be given as it's separated, if any.
pub fn parting_terms(edit rng: Rng, paper: Paper) -> Paper? {
  if rng.below(2) == 0 { return none }
  Paper { kilograms: around(edit rng, paper.kilograms.units), from: 1, until: 3 + rng.below(2) }
}

// What another upload might state of a paper. It's often just off, one way or the other.
pub fn restatement(edit rng: Rng, paper: Paper) -> Paper {
  Paper {
    kilograms: paper.kilograms + Kilograms.units(rng.below(4) - 1),
    from: 1 + rng.below(2),
    until: 3 + rng.below(2),
  }
}

// From half of these hundredths to half as many again.
fn around(edit rng: Rng, hundredths: Int) -> Kilograms {
  Kilograms.units(1 + hundredths / 2 + rng.below(hundredths))
}
