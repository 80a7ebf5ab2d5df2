stet 55 sha384:26ddffcae810c9e652173bd82c143449b901fbec22662ef3d37be99e9c436ea6b13803723d2f2c6d0cbd96cded67af8a

// All that this program may access. If its code needs more, stet check says what to add.
limits src/main.stet
  may listen on ($HOST or 127.0.0.1):($PORT or 8080)
  may read $BACKUP_SENT
  // `including` lets an operator link a subfolder to another disk, which they name in MORE_DATA.
  may edit ($DATA or data) including $MORE_DATA
  // Routes reach an order only through src/access, which asks who is calling.
  only src/access, src/overclaims, src/planning, src/pool, src/privacy, src/state may use src/ledger.Ledger.all_orders, src/ledger.Ledger.all_allocations, src/ledger.Ledger.all_revocations
  only src/overclaims, src/planning may use src/ledger.Ledger.tally, src/ledger.Ledger.rules_out_order, src/ledger.Ledger.overclaim_by, src/ledger.Ledger.as_if_corrected, src/ledger.Ledger.as_if_united, src/ledger.Ledger.as_if_separated
  only src/audit_routes may use src/overclaims.find, src/lookalikes.find
  only src/overclaims, src/planning may use src/pool.stet
  nobody may use saved_state.Tx.skip_proof
