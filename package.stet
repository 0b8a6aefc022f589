stet 55 sha384:26ddffcae810c9e652173bd82c143449b901fbec22662ef3d37be99e9c436ea6b13803723d2f2c6d0cbd96cded67af8a

// All that this program may access. If its code needs more, stet check says what to add.
limits src/main.stet
  may listen on ($HOST or 127.0.0.1):($PORT or 8080)
  may read $BACKUP_SENT
  // `including` lets an operator link a subfolder to another disk, which they name in MORE_DATA.
  may edit ($DATA or data) including $MORE_DATA
  // So that State.rules is proved for every change.
  nobody may use saved_state.Tx.skip_proof
  // So that a route elsewhere can't get round the checks on scrapers and readers.
  only src/ingest may use src/state.State.record
  only src/history_routes may use src/history.history_of
  only src/report may use src/history.excerpt_of
  only src/history may use src/state.State.snapshots_around
  only src/containers, src/report may use src/state.State.next_container
  // So that only the settings add or remove an operator.
  only src/operators may use members.allowed_by_app, members.add_admin_from_env
  only src/main may use src/operators.apply_settings
  nobody may use members.delete_account
