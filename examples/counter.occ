proc bump(key) { write(key, read(key) ?? 0 + 1) }

begin a bump("n")
begin b bump("n")
step a    # a reads n,
commit b  # then b changes it,
commit a  # so a loses and starts again.
