import ./machine { Settings }
import ./parser

test "runs that differ say how each ended, and claim no savings" {
  source = """
    record Bank @log @accounts[3] total
    func main
      @bank = new Bank
      @other = new Bank
      store @bank Bank.accounts[2] @other
    end
    """

  original = parser.parse(source)
  broken = parser.parse(source.replace("store", "store.bare"))
  runs = comparison.compare(original, broken, 0, Settings { schedule: :every_nth(1) })
  expect comparison_text(original, runs).ends_with(
    "The runs DIFFER.\nThe original finished.\nThe thinned one failed the collection at line 6:"
      + " line 5 stored a young Bank in accounts[2] of an old Bank, which isn't on record.\n"
  )
}
