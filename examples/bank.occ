proc deposit(account, amount) {
  write(account, read(account) ?? 0 + amount)
}

proc transfer(from, to, amount) {
  balance = read(from) ?? 0
  if balance < amount { abort(from ++ " has only " ++ balance) }
  write(from, balance - amount)
  write(to, read(to) ?? 0 + amount)
}

begin opening deposit("ann", 100)
commit opening

begin rent transfer("ann", "bob", 70)
step rent                     # It reads ann,
begin tip deposit("ann", 5)
commit tip                    # which this changes,
commit rent                   # so it loses and starts again.

step rent
begin gift transfer("ann", "cy", 50)
commit gift                   # On a protected turn, rent can't be beaten.
