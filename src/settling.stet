// Settles a page's totals, once its report is known. A label with no amount is a column's title if
// the report's first page has its wording too, and is otherwise a total that can't be read.
import ./amounts { Amount }
import ./pages { Facts, Page, TotalsAsRead, wordings_of }

pub type Totals = absent | unreadable | amounts(List<Amount>)

// A page as the checks see it.
pub data SettledPage { facts: Facts, brought: Totals = :absent, carried: Totals = :absent }

// Whether each label with no amount is only a title, in a report that starts with `first`.
pub spec fn has_only_titles(found: TotalsAsRead, first: Page) -> Bool {
  every label in found.blank_labels { wordings_of(first) is some(wordings) and wordings.has(label) }
}

// Whether there's a total here, even one that's blank or can't be read.
pub spec fn has_totals(found: TotalsAsRead, first: Page) -> Bool {
  found.amounts?.size != 0 or not has_only_titles(found, first)
}

spec fn are_settled(totals: Totals, found: TotalsAsRead, first: Page) -> Bool {
  match totals {
    :absent => not has_totals(found, first)
    :unreadable => found.amounts is none or not has_only_titles(found, first)
    :amounts(amounts) =>
      amounts.size > 0 and found.amounts == amounts and has_only_titles(found, first)
  }
}

pub spec fn is_settled(settled: SettledPage, page: Page, first: Page) -> Bool {
  settled.facts == page.facts
    and are_settled(settled.brought, page.brought, first)
    and are_settled(settled.carried, page.carried, first)
}

// `first_wordings` are those of the report's first page. Only a page with blank labels needs them.
pub fn settle(page: Page, first_wordings: Set<Text>) -> SettledPage {
  claim every first: Page {
    if identical(some(first_wordings), wordings_of(first)) { is_settled(result, page, first) }
  }

  SettledPage {
    facts: page.facts,
    brought: settle_totals(page.brought, first_wordings),
    carried: settle_totals(page.carried, first_wordings),
  }
}

fn settle_totals(found: TotalsAsRead, first_wordings: Set<Text>) -> Totals {
  amounts = found.amounts else return :unreadable
  if not found.blank_labels.all(label => first_wordings.has(label)) { return :unreadable }
  if amounts.is_empty() { :absent } else { :amounts(amounts) }
}
