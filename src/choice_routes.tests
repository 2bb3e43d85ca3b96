import random
import ./suggest { DrawnTerm, drawn_term }

data Offer is Json { suggested_swaps: List<VerdictView>, suggested_pair: List<VerdictView>? }

// This doesn't call `VerdictView.of`, so that it would catch a slip there.
fn views_of(verdicts: [Verdict]) -> List<VerdictView> {
  verdicts.map(verdict => VerdictView {
    date: verdict.swap.date,
    periods: verdict.swap.periods,
    gap_before: verdict.gap_before,
    gap_after: verdict.gap_after,
    fairer: verdict.is_fairer,
  })
}

// suggest.tests judges the search itself, on the same terms.
test "an option's JSON has the search's suggestions, and then its pair for the days that they leave" (
  seed: u64,
  has_even_classes: Bool,
) {
  var rng = random.new(seed)
  for _ in 0..5 {
    DrawnTerm { term, days, now } = drawn_term(edit rng, has_even_classes)
    draft = Draft { term: "t", title: "Snow", changes: [] }
    situation = Situation { draft, term, calendar: Calendar { days }, now }
    offer = json.decode<Offer>(json.encode(situation.weigh(Choice { recovery: :skip })))

    (evened, suggestions) = suggest.suggest(term, days, now)
    pair = suggest.suggest_pair(term, evened, suggestions, now)
    expect offer.suggested_swaps == views_of(suggestions)
    expect offer.suggested_pair == pair.map(verdicts => views_of(verdicts))
  }
}
