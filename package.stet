stet 55 sha384:26ddffcae810c9e652173bd82c143449b901fbec22662ef3d37be99e9c436ea6b13803723d2f2c6d0cbd96cded67af8a

// All that this program may access. If its code needs more, stet check says what to add.
limits src/main.stet
  may listen on ($HOST or 127.0.0.1):($PORT or 8080)
  may read $BACKUP_SENT
  // `including` lets an operator link a subfolder to another disk, which they name in MORE_DATA.
  may edit ($DATA or data) including $MORE_DATA
  // A change that skipped the proofs could store a day that was never played.
  nobody may use saved_state.Tx.skip_proof
  // Of these only sign_up_by_name makes an account, and only remove_account deletes one. Rules in
  // main.stet tie them to the join code and to the member's password.
  nobody may use server/members except members.sign_up_by_name, members.log_in_by_name, members.log_out, members.identify_caller, members.confirm_password, members.remove_account, members.as_self, members.on_removed, members.Members.get
  nobody may use server/password_reset, server/social_login
