import ./parser
import ./samples

test "the analysis and the checker accept the same programs" (seed: Int) {
  runtime = each(samples.runtimes)
  parsed = if each(true, false) {
    samples.with_reached_bare_stores(seed, runtime)
  } else {
    parser.parse(samples.program_text(seed, has_bare_stores: true), runtime)
  }

  is_certified = Certified.of(parsed, Flow.of(parsed).summaries(parsed)) is not none
  var is_verified = true
  _ = verify(parsed) catch _ { is_verified = false }
  expect is_verified == is_certified
}
