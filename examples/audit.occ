proc deposit(account, amount) {
  write(account, read(account) ?? 0 + amount)
}

proc audit() {
  total = 0
  for account, balance in scan("acct/") { total = total + balance }
  write("total", total)
}

begin first deposit("acct/ann", 120)
commit first

begin check audit()
step check                    # It scans the accounts,
begin second deposit("acct/cy", 30)
commit second                 # and this opens another,
commit check                  # so it loses and starts again.
