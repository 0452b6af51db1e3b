stet 55 sha384:26ddffcae810c9e652173bd82c143449b901fbec22662ef3d37be99e9c436ea6b13803723d2f2c6d0cbd96cded67af8a

// All that this program may access. If its code needs more, stet check says what to add.
limits src/main.stet
  may listen on ($HOST or 127.0.0.1):($PORT or 8080)
  may read $BACKUP_SENT
  // `including` lets an operator link a subfolder to another disk, which they name in MORE_DATA.
  may edit ($DATA or data) including $MORE_DATA
  // A client moves only by a use in a report, and only gateways' routes take those.
  only src/gateway_routes may use src/state.State.take_report
  // A change that skipped the proof could break any rule that isn't also checked at run time.
  nobody may use saved_state.Tx.skip_proof
  // A prediction is only shown to the owner, so it can't retire a version or delay that.
  only src/client_routes may use src/rhythm.forecast
  // The join code is only ever measured and compared.
  only src/accounts may use settings.Secret.expose
