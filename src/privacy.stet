// Proves that these queries' replies don't depend on who gave a verdict. Nothing calls this code.
import extra/data_table { Query }
import server/backend { Staff, User }
import ./access
import ./complaints
import ./feedback
import ./meaning
import ./ranking
import ./report
import ./roles { Role }
import ./state { State }
import ./writing

// Each article has had the same verdicts in both, but any of them may be from another reader.
spec fn differ_only_in_readers(one: State, other: State) -> Bool {
  identical(other, State { ..one, verdicts: other.verdicts }) and every id: Text {
    is_permutation(meaning.verdicts_on(one, id), meaning.verdicts_on(other, id))
  }
}

type Outcome<T, E> = replied(T) | refused(E)

fn outcome<T, E>(query: fn() -> T fails E) -> Outcome<T, E> {
  :replied(query() catch refusal { return :refused(refusal) })
}

proof fn feedback_is_the_same(one: State, other: State, staff: Staff, id: Text) {
  require differ_only_in_readers(one, other)

  claim if access.feedback_on(one, staff, id) returns first {
    if access.feedback_on(other, staff, id) returns second { identical(first, second) }
  }
}

proof fn summary_is_the_same(one: State, other: State, staff: Staff, id: Text, version: Int) {
  require differ_only_in_readers(one, other)

  claim if ranking.summary(one, staff, id, version) returns first {
    if ranking.summary(other, staff, id, version) returns second { identical(first, second) }
  }

  feedback_is_the_same(one, other, staff, id)
}

pub fn complaints_are_anonymous(
  one: State,
  other: State,
  staff: Staff,
  id: Text,
  query: Query,
) -> ProofOnly<Bool> fails nothing {
  proved require differ_only_in_readers(one, other)
  claim result

  proof feedback_is_the_same(one, other, staff, id)
  first = outcome(() => complaints.list(staff, one, id, query))
  second = outcome(() => complaints.list(staff, other, id, query))
  proof_only(identical(first, second))
}

pub fn brief_is_anonymous(one: State, other: State, staff: Staff, id: Text) -> ProofOnly<Bool>
    fails nothing {
  proved require differ_only_in_readers(one, other)
  claim result

  proof feedback_is_the_same(one, other, staff, id)
  first = outcome(() => writing.brief(staff, one, id))
  second = outcome(() => writing.brief(staff, other, id))
  proof_only(identical(first, second))
}

pub fn report_is_anonymous(one: State, other: State, staff: Staff, id: Text) -> ProofOnly<Bool>
    fails nothing {
  proved require differ_only_in_readers(one, other)
  claim result

  proof feedback_is_the_same(one, other, staff, id)
  if one.articles.get(id) is some(article) {
    proof summary_is_the_same(one, other, staff, id, article.latest)
  }

  first = outcome(() => report.overview(staff, one, id))
  second = outcome(() => report.overview(staff, other, id))
  proof_only(identical(first, second))
}

pub fn ranking_is_anonymous(one: State, other: State, staff: Staff) -> ProofOnly<Bool>
    fails nothing {
  proved require differ_only_in_readers(one, other)
  proved require staff.role >= Role.writer.rank()  // The server turns anyone else away first.
  claim result

  (published, also_published) = (access.published_articles(one), access.published_articles(other))
  prove identical(published, also_published)
  prove every id in published.keys() {
    if ranking.summary(one, staff, id, published[id].latest) returns a {
      if ranking.summary(other, staff, id, published[id].latest) returns b { identical(a, b) }
    }
  } by {
    summary_is_the_same(one, other, staff, id, published[id].latest)
  }

  first = outcome(() => ranking.articles(staff, one))
  second = outcome(() => ranking.articles(staff, other))
  proof_only(identical(first, second))
}
