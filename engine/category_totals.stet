// Adds up copies by category and not by quota, since one category may have very many quotas.

import ./problem { Item, Whole }

pub data Totals { by_category: Map<Text, i128> = Map() }

pub fn Totals.get(self, category: Text) -> i128 { @by_category.get(category) else 0 }

pub fn Totals.add(edit self, item: Item, copies: Whole) {
  claim every category: Text {
    @get(category)
      == (old self).get(category) + if item.categories.has(category) { copies } else { 0 }
  }

  names = Set.of(item.categories)
  for name in names {
    invariant every category: Text {
      @get(category)
        == (old self).get(category)
          + if item.categories.has(category) and not _rest.has(category) { copies } else { 0 }
    }

    @by_category.get_or_insert(name, 0) += copies
  }
}
