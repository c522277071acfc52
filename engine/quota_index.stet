// Finds the quotas that an item counts toward, without looking at all the others.

import ./problem { Item, Quota }

// The positions of each category's quotas.
pub type QuotaIndex { by_category: Map<Text, List<Size>> }

pub spec fn QuotaIndex.is_for(self, quotas: [Quota]) -> Bool {
  every category: Text {
    every at: Size {
      @lists(category, at) == (at < quotas.size and quotas[at].category == category)
    }
  }
}

spec fn QuotaIndex.lists(self, category: Text, at: Size) -> Bool {
  @by_category.get(category) is some(positions) and positions.has(at)
}

// These are the positions of just the quotas that the item counts toward.
pub spec fn are_quotas_of(item: Item, quotas: [Quota], positions: Set<Size>) -> Bool {
  every at: Size {
    positions.has(at) == (at < quotas.size and item.categories.has(quotas[at].category))
  }
}

pub fn QuotaIndex.new(quotas: [Quota]) -> QuotaIndex {
  claim result.is_for(quotas)

  var index = QuotaIndex { by_category: Map() }
  for at, quota in quotas {
    invariant index.is_for(quotas[..at])

    index.by_category.get_or_insert(quota.category, []).push(at)
  }

  index
}

pub fn QuotaIndex.quotas_of(self, item: Item, quotas: ProofOnly<List<Quota>>) -> Set<Size> {
  proved require @is_for(quotas)
  claim are_quotas_of(item, quotas, result)

  var found = Set<Size>()
  for done, category in item.categories {
    invariant every at: Size {
      found.has(at) == (at < quotas.size and item.categories[..done].has(quotas[at].category))
    }

    if @by_category.get(category) is some(positions) { found.extend(positions) }
  }

  found
}
