# A night's batch: open the accounts, post `transfers` transfers between them, and rank them.
record Bank @accounts[50] @ranking[50] @journal
record Account @owner @entries @hold number balance
record Customer @account
record Entry @account @other @next amount

extern audit @entry                  # Outside code, which may collect.
extern check_limit amount nocollect  # Outside code that never does.

func main transfers
  @bank = new Bank
  store @bank Bank.journal null
  i = 0
opening:
  @account = call open_account i
  store @bank Bank.accounts[i] @account
  i = i + 1
  if i < 50 goto opening

  i = 0
posting:
  if i >= transfers goto posted
  from = i % 50
  to = i * i
  to = to % 47
  amount = i % 900
  @from = load @bank Bank.accounts[from]
  @to = load @bank Bank.accounts[to]
  call transfer @bank @from @to amount
  i = i + 1
  goto posting
posted:
  call rank @bank
  @top = load @bank Bank.ranking[0]
  balance = load @top Account.balance
  print balance
end

func open_account number -> link
  @customer = new Customer
  @account = new Account
  store @account Account.number number
  store @account Account.owner @customer
  store @customer Customer.account @account
  return @account
end

func transfer @bank @from @to amount
  @debit = new Entry
  @credit = new Entry nocollect      # The first allocation made room for both.
  call check_limit amount
  store @debit Entry.other @credit
  store @credit Entry.other @debit
  owed = 0 - amount
  call post @debit @from owed
  call post @credit @to amount
  if amount < 890 goto done
  call audit @debit
  store @debit Entry.next null
  store @bank Bank.journal @debit
  store @from Account.hold @debit
  store @from Account.entries @debit
done:
end

func post @entry @account amount
  store @entry Entry.amount amount
  store @entry Entry.account @account
  @earlier = load @account Account.entries
  store @entry Entry.next @earlier
  store @account Account.entries @entry
  balance = load @account Account.balance
  balance = balance + amount
  store @account Account.balance balance
end

# Lists the accounts, and then moves the richest to the front.
func rank @bank
  i = 0
listing:
  if i >= 50 goto listed
  @account = load @bank Bank.accounts[i]
  store @bank Bank.ranking[i] @account
  i = i + 1
  goto listing
listed:
  i = 1
ranking:
  @top = load @bank Bank.ranking[0]
  @account = load @bank Bank.ranking[i]
  most = load @top Account.balance
  balance = load @account Account.balance
  if balance <= most goto next
  store @bank Bank.ranking[0] @account
  store @bank Bank.ranking[i] @top
next:
  i = i + 1
  if i < 50 goto ranking
end
