stet 55 sha384:26ddffcae810c9e652173bd82c143449b901fbec22662ef3d37be99e9c436ea6b13803723d2f2c6d0cbd96cded67af8a

// All that this program may access. If its code needs more, stet check says what to add.
limits src/main.stet
  may listen on ($HOST or 127.0.0.1):($PORT or 8080)
  may connect to $DATABASE_URL, $SMTP

  // One file says which rows a statement can reach.
  only src/access may use server/tables
  nobody may use db.unchecked

  // An account only comes from the office manager's invitation, or from the operator's settings.
  only src/technicians may use password_reset.invite
  only src/office may use members.add_admin_from_env, members.add_admin_from_env_with
  nobody may use members.sign_up, members.sign_up_and_log_in, members.sign_up_by_name
  nobody may use members.sign_up_as_guest, members.sign_up_with_identity
  nobody may use members.add_account, members.set_role, password_reset.invite_by_hand

  // Every code is mailed by one function, which checks that an invitation still stands.
  only src/account_mail may use password_reset.send_codes, src/access.recipient
  nobody may use password_reset.mail_codes

  // Only a start can change who the office manager is.
  only src/main may use src/office.stet
  only src/office may use members.allowed_by_app, src/access.manager_ids
  only src/access may use members_sql.member_names
