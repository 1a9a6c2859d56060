stet 55 sha384:26ddffcae810c9e652173bd82c143449b901fbec22662ef3d37be99e9c436ea6b13803723d2f2c6d0cbd96cded67af8a

// All that this program may access. If its code needs more, stet check says what to add.
limits src/main.stet
  may listen on $--listen
  may read $BACKUP_SENT, $--staff
  may edit $--data, data

  // An identification number is shown only to the examiner who is handed its return.
  only src/handout, src/tax_number may use src/tax_number.TaxNumber.disclose
  only src/handout may use src/tax_number.Register.number_of
  only src/commands may use src/handout.stet

  // So is a note, which may quote one.
  only src/handout may use src/note.NoteText.disclose

  // The modules that handle a return or a token can't put text in the log. Main reports on startup.
  only src/event_log, src/main may use Log except LogLine
  only src/event_log, src/main may use LogLine

  // Events reach the log in the order of their changes.
  only src/log_order may use src/event_log.record

  // The desk's rules are proved for every change, with no exceptions.
  nobody may use saved_state.Tx.skip_proof

  // Those about serving hold for the line that the desk was given, so each change has to bring it.
  only src/changes may use saved_state.Database.change, src/desk.Desk.newest_line
