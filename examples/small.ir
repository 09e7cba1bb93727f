record Bank @newest @unposted
record Entry @bank

func main n
  @bank = new Bank
again:
  @entry = new Entry
  store @entry Entry.bank @bank
  store @bank Bank.newest @entry
  store @bank Bank.unposted @entry
  n = n - 1
  if n > 0 goto again
end
