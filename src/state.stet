// The stored data, and the rules that every change to it has to pass.
part holds, identity

import json
import server/saved_state { Tx }
import server/store
import ./allocation { Share }
import ./certificate { Label, Terms, id_for }
import ./ledger { Ledger }
import ./order { Citation, Order }
import ./upload { Upload, Uploads }

pub type Role = factory | buyer | auditor
pub Role is json.Json

// The library's role for the auditor who is named in the settings. Nobody else is given one.
pub const founder_rank = 1

pub type State {
  pub roles: store.Table<Text, Role> = store.Table(),  // by member id
  pub uploads: Uploads = store.Table(),
  pub ledger: Ledger = Ledger.new(),
}

pub State is store.Tables

pub const database = saved_state.Database<State>.new()

pub State is saved_state.Stored {
  keeps_members = true
  keeps_files = true

  // The numbers are those of NOTES.md. Three of its rules are about replies, which these can't see:
  // rule 3 is in privacy.stet, rule 5 in refusals.stet and rule 6 in overclaims.stet.
  fn rules(before: State, after: State, edit tx: Tx) {
    // A new table won't compile until it's listed here.
    State { roles: _, uploads: _, ledger } = after

    // These are checked as each change is saved. They say who may change what.
    guard_roles(before, after, edit tx)
    guard_uploads(before, after, edit tx)
    guard_certificates(before, after, edit tx)
    guard_orders(before, after, edit tx)

    // Rule 8: no order becomes confirmed while it's held.
    guard_holds(before, after, edit tx)

    // This is the only one that a caller can break, so it has a message for them.
    guard_quota(after, edit tx)

    // These never run, and are proved of every route.
    if not tx.skips_proof {
      // Rules 1, 2, 4 and 9: no certificate is overdrawn, and a confirmed order has its whole
      // weight from those that it's eligible for, which no alias is. A revoked order has nothing.
      proved require if before.ledger.is_sound() { ledger.is_sound() }

      // Rule 2: a confirmed order stays as it is unless it's revoked, and that's for good.
      proved require if before.ledger.is_sound() { ledger.keeps_or_revokes(before.ledger) }

      // Rule 7: no upload is changed or lost, and no certificate is lost or relabeled.
      proved require after.keeps_evidence(before)

      // Rules 1 and 9: however often a file or a name is uploaded, it leads to one certificate.
      proved require if before.is_consistent() { after.is_consistent() }

      // Rule 9: a saved file never gets another certificate, even in old data.
      proved require if before.ledger.is_sound() { after.reuses_no_file(before) }

      // Rule 1: a new upload counts for the weight of the certificate that it names.
      proved require if before.is_consistent() and before.ledger.is_sound() {
        after.new_uploads_count_as_named(before)
      }

      // Rule 9: only a separation undoes a union. It takes out one alias, and changes no other's
      // terms. `Ledger.unite` and `Ledger.separate` claim that they change no order's status.
      proved require if before.ledger.is_sound() {
        ledger.keeps_unions(before.ledger) or any alias: Text, terms: Terms? {
          ledger.is_separated_from(before.ledger, alias, terms)
        }
      }

      // Rule 9: an alias's own terms wait unchanged for its separation.
      proved require if before.ledger.is_sound() { ledger.keeps_aliases_terms(before.ledger) }
    }
  }
}

// Since nobody changes their own role, there's always an auditor left.
fn guard_roles(before: State, after: State, edit tx: Tx) {
  role = before.roles.get(tx.user_id)
  by_auditor = after.roles.all_changes(before.roles, (member, old_role, _) => {
    if member == tx.user_id {
      old_role is none and tx.role == founder_rank
    } else {
      role == :auditor
    }
  })

  tx.guard_rule("a role is changed only by an auditor, and not their own", by_auditor)
}

fn guard_uploads(before: State, after: State, edit tx: Tx) {
  role = before.roles.get(tx.user_id)
  tx.guard_rule(
    "an upload is never changed or removed",
    after.uploads.all_old_rows(before.uploads, _ => false),
  )

  own_uploads = after.uploads.all_new_values(
    before.uploads,
    row => row.factory.id,
    id => id == tx.user_id and role == :factory,
  )
  tx.guard_rule("an upload belongs to the factory that made it", own_uploads)
}

fn guard_certificates(before: State, after: State, edit tx: Tx) {
  is_auditor = before.roles.get(tx.user_id) == :auditor
  fixed_terms = after.ledger.certificates.all_changes(before.ledger.certificates, (_, was, now) => {
    was is none or was?.terms == now?.terms or is_auditor
  })

  tx.guard_rule("only an auditor changes a certificate's terms", fixed_terms)

  auditor_unites = after.ledger.aliases.all_changes(before.ledger.aliases, (_, _, _) => is_auditor)
  tx.guard_rule("only an auditor unites or separates certificates", auditor_unites)
}

fn guard_orders(before: State, after: State, edit tx: Tx) {
  (orders, old_orders) = (after.ledger.all_orders(), before.ledger.all_orders())
  member = copy tx.user_id

  auditor_revokes = after.ledger.all_revocations()
    .all_changes(before.ledger.all_revocations(), (_, _, _) => before.roles.get(member) == :auditor)
  tx.guard_rule("only an auditor revokes an order", auditor_revokes)

  by_its_parties = orders.all_changes(
    old_orders,
    (_, old_order, new_order) => match (old_order, new_order) {
      (none, some(placed)) => placed.factory.id == member
      (some(withdrawn), none) => withdrawn.factory.id == member or withdrawn.buyer.id == member
      else => false
    },
  )
  tx.guard_rule(
    "an order is placed by its factory, and withdrawn by it or its buyer",
    by_its_parties,
  )

  has_evidence = orders.all_new_values(
    old_orders,
    order => order.citations,
    citations => {
      citations.all(
        cited => after.uploads.get(cited.upload) is some(upload)
          and upload.certificate == cited.certificate
          and upload.factory.id == member
      )
    },
  )
  tx.guard_rule("an order cites only its factory's uploads", has_evidence)

  by_buyer = after.ledger.all_allocations()
    .all_changes(before.ledger.all_allocations(), (id, was, _) => {
      was is not none or orders.get(id)?.buyer.id == member
    })

  tx.guard_rule("only its buyer confirms an order", by_buyer)
}

fn guard_holds(before: State, after: State, edit tx: Tx) {
  orders = after.ledger.all_orders()
  none_held = after.ledger.all_allocations()
    .all_changes(before.ledger.all_allocations(), (id, was, _) => {
      was is not none or (orders.get(id) is some(order) and not after.evidence_falls_short(order))
    })

  tx.guard_rule("no order becomes confirmed while it's held", none_held)
}

fn guard_quota(after: State, edit tx: Tx) {
  within_quota = after.ledger.all_orders().count_by(it => it.factory, tx.user_id) <= 100_000
  tx.guard_rule(
    "a factory has at most 100,000 orders",
    within_quota,
    message: "You have too many orders.",
  )
}
