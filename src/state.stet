// The stored data, and the rules that every change to it has to pass.
part holds, identity

import json
import server/saved_state { Tx }
import server/store
import ./allocation { Share }
import ./certificate { Label, Terms, id_for }
import ./ledger { Ledger }
import ./order { Citation, Order }
import ./upload { Upload, Uploads }

pub type Role = factory | buyer | auditor
pub Role is json.Json

// The library's role for the auditor who is named in the settings. Nobody else is given one.
pub const founder_rank = 1

pub type State {
  pub roles: store.Table<Text, Role> = store.Table(),  // by member id
  pub uploads: Uploads = store.Table(),
  pub ledger: Ledger = Ledger.new(),
}

pub State is store.Tables

pub const database = saved_state.Database<State>.new()

pub State is saved_state.Stored {
  keeps_members = true
  keeps_files = true

  fn rules(before: State, after: State, edit tx: Tx) {
    // A new table won't compile until it's listed here.
    State { roles, uploads, ledger } = after
    role = before.roles.get(tx.user_id)

    // Since nobody changes their own role, there's always an auditor left.
    by_auditor = roles.all_changes(before.roles, (member, old_role, _) => {
      if member == tx.user_id {
        old_role is none and tx.role == founder_rank
      } else {
        role == :auditor
      }
    })

    tx.guard_rule("a role is changed only by an auditor, and not their own", by_auditor)

    tx.guard_rule(
      "an upload is never changed or removed",
      uploads.all_old_rows(before.uploads, _ => false),
    )

    own_uploads = uploads.all_new_values(
      before.uploads,
      row => row.factory.id,
      id => id == tx.user_id and role == :factory,
    )
    tx.guard_rule("an upload belongs to the factory that made it", own_uploads)

    fixed_terms = ledger.certificates.all_changes(before.ledger.certificates, (_, was, now) => {
      was is none or was?.terms == now?.terms or role == :auditor
    })

    tx.guard_rule("only an auditor changes a certificate's terms", fixed_terms)

    auditor_unites =
      ledger.aliases.all_changes(before.ledger.aliases, (_, _, _) => role == :auditor)
    tx.guard_rule("only an auditor unites or separates certificates", auditor_unites)

    auditor_revokes = ledger.all_revocations()
      .all_changes(before.ledger.all_revocations(), (_, _, _) => role == :auditor)
    tx.guard_rule("only an auditor revokes an order", auditor_revokes)

    guard_orders(before, after, edit tx)

    // No route can overdraw a certificate, take anything from a confirmed order without revoking
    // it, or give anything to a revoked one.
    if not tx.skips_proof {
      proved require if before.ledger.is_sound() {
        ledger.is_sound() and ledger.keeps_or_revokes(before.ledger)
      }

      // Nor can one make a certificate count twice, or change the evidence.
      proved require if before.is_consistent() { after.is_consistent() }
      proved require if before.ledger.is_sound() { after.reuses_no_file(before) }
      proved require if before.is_consistent() and before.ledger.is_sound() {
        after.new_uploads_count_as_named(before)
      }

      proved require after.keeps_evidence(before)

      // Only a separation undoes a union. It takes out one alias, and changes no other's terms.
      proved require if before.ledger.is_sound() {
        ledger.keeps_unions(before.ledger) or any alias: Text, terms: Terms? {
          ledger.is_separated_from(before.ledger, alias, terms)
        }
      }

      proved require if before.ledger.is_sound() { ledger.keeps_aliases_terms(before.ledger) }
    }
  }
}

fn guard_orders(before: State, after: State, edit tx: Tx) {
  (orders, old_orders) = (after.ledger.all_orders(), before.ledger.all_orders())
  member = copy tx.user_id

  by_its_parties = orders.all_changes(
    old_orders,
    (_, old_order, new_order) => match (old_order, new_order) {
      (none, some(placed)) => placed.factory.id == member
      (some(withdrawn), none) => withdrawn.factory.id == member or withdrawn.buyer.id == member
      else => false
    },
  )
  tx.guard_rule(
    "an order is placed by its factory, and withdrawn by it or its buyer",
    by_its_parties,
  )

  has_evidence = orders.all_new_values(
    old_orders,
    order => order.citations,
    citations => {
      citations.all(
        cited => after.uploads.get(cited.upload) is some(upload)
          and upload.certificate == cited.certificate
          and upload.factory.id == member
      )
    },
  )
  tx.guard_rule("an order cites only its factory's uploads", has_evidence)

  by_buyer = after.ledger.all_allocations()
    .all_changes(before.ledger.all_allocations(), (id, was, _) => {
      was is not none or orders.get(id)?.buyer.id == member
    })

  tx.guard_rule("only its buyer confirms an order", by_buyer)

  none_held = after.ledger.all_allocations()
    .all_changes(before.ledger.all_allocations(), (id, was, _) => {
      was is not none or (orders.get(id) is some(order) and not after.evidence_falls_short(order))
    })

  tx.guard_rule("no order becomes confirmed while it's held", none_held)

  within_quota = orders.count_by(it => it.factory, member) <= 100_000
  tx.guard_rule(
    "a factory has at most 100,000 orders",
    within_quota,
    message: "You have too many orders.",
  )
}
