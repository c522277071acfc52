// One category that runs across separate ones.

import baskets { Item, Nearest, Problem, Quota, Sampler }
import random
import ./sizing { fits, least_limit }

const one_favorite = Quota { category: "favorite", at_least: 1 }

// An hour with at most one song by each artist. The first few artists each have a favorite.
fn playlist(favorites: Int, quota: Quota) -> Problem {
  items = List.filled_by(1000, n => {
    var categories: List<Text> = ["artist {n / 25}"]
    if n % 25 == 0 and n / 25 < favorites { categories.push("favorite") }
    Item { name: "song", cost: 120 + 37 * n % 301, categories }
  })

  artists = List.filled_by(40, n => Quota { category: "artist {n}", at_most: 1 })
  Problem { items, min_total: 3570, max_total: 3630, quotas: artists + [quota] }
}

test "a playlist with one of ten favorites fits, in either order of its songs" {
  var problem = playlist(10, one_favorite)
  first = each(0, 999)
  if first > 0 { problem.items.reverse() }
  sampler = Sampler(problem)
  expect "{sampler.count}" == "516857781543141573746822176070102"
  expect sampler.chances()[first].to_float() == 0.3354868062365085
}

test "a playlist with one of nine, twenty or twenty-four favorites fits" {
  (favorites, count) = each(
    (9, "510382578681120972388699953936936"),
    (20, "839840935413639091577328703138044"),
    (24, "871972481001688739981760564140466"),
  )
  expect "{Sampler(playlist(favorites, one_favorite)).count}" == count
}

test "a playlist with two or three of twenty favorites fits" {
  problem = playlist(20, Quota { category: "favorite", at_least: 2, at_most: 3 })
  expect "{Sampler(problem).count}" == "195059724985819939243047894561205"
}

test "a playlist with favorites and no basket gets its nearest totals" {
  var problem = Problem { ..playlist(10, one_favorite), min_total: 7201, max_total: 7201 }
  for edit item in problem.items { item.cost *= 2 }
  if each(false, true) { problem.items.push(Item { name: "opera", cost: 9001 }) }
  expect Sampler(problem) fails :no_basket(nearest)
    and nearest == Nearest { below: 7200, above: 7202 }
}

// Shuffled songs by artists of unequal sizes, or by none, with any share of them favorites. An odd
// total has no basket, and a song that costs 9 is out of reach.
fn catalog(seed: Int) -> Problem {
  var rng = random.new(seed), items = List<Item>(), quotas = List<Quota>()
  share = rng.float().powi(3)
  for artist in 0..rng.between(1, 12) {
    category = "{rng.below(36).to_radix(36, 1)} artist {artist}"
    if rng.chance(0.9) { quotas.push(Quota { category, at_most: rng.between(1, 2) }) }
    for _ in 0..rng.between(1, 20) {
      categories: List<Text> = if rng.chance(share) { [category, "favorite"] } else { [category] }
      items.push(Item { name: "song", cost: 2, categories })
    }
  }

  if rng.chance(0.3) { items.push(Item { name: "opera", cost: 9 }) }
  rng.shuffle(edit items)
  total = if rng.chance(0.2) { 7 } else { 8 }
  Problem { items, min_total: total, max_total: total, quotas }
}

fn check_that_it_only_doubles(problem: Problem) {
  // A favorite has been chosen or hasn't, which doubles the rows. The rest is for its counter.
  table_limit = least_limit(problem) * 9 / 4
  expect fits(Problem { ..problem, quotas: problem.quotas + [one_favorite] }, table_limit)
}

test "at least one of any songs about doubles the table, however they're listed" (seed: Int) {
  check_that_it_only_doubles(catalog(seed))
}

test "at least one of any songs about doubles the table, for three hundred fixed catalogs" {
  for seed in 0..300 { check_that_it_only_doubles(catalog(seed)) }
}
