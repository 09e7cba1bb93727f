# Someone dropped a barrier by hand because @account looked new, but allocating the entry may collect.
record Account @entries
record Entry amount

func main
  i = 0
again:
  @account = new Account
  @entry = new Entry
  store.bare @account Account.entries @entry
  i = i + 1
  if i < 20 goto again
end
