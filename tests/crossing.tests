// One category that runs across separate ones.

import baskets { Item, Problem, Quota, Sampler }

const one_favorite = Quota { category: "favorite", at_least: 1 }

// An hour with at most one song by each artist. The first few artists each have a favorite.
fn playlist(favorites: Int, quota: Quota) -> Problem {
  items = List.filled_by(1000, n => {
    var categories: List<Text> = ["artist {n / 25}"]
    if n % 25 == 0 and n / 25 < favorites { categories.push("favorite") }
    Item { name: "song", cost: 120 + 37 * n % 301, categories }
  })

  artists = List.filled_by(40, n => Quota { category: "artist {n}", at_most: 1 })
  Problem { items, min_total: 3570, max_total: 3630, quotas: artists + [quota] }
}

test "a playlist with one of ten favorites fits, in either order of its songs" {
  var problem = playlist(10, one_favorite)
  first = each(0, 999)
  if first > 0 { problem.items.reverse() }
  sampler = Sampler(problem)
  expect "{sampler.count}" == "516857781543141573746822176070102"
  expect sampler.chances()[first].to_float() == 0.3354868062365085
}

test "it fits with more or fewer favorites" {
  (favorites, count) = each(
    (9, "510382578681120972388699953936936"),
    (20, "839840935413639091577328703138044"),
    (24, "871972481001688739981760564140466"),
  )
  expect "{Sampler(playlist(favorites, one_favorite)).count}" == count
}

test "it fits with two or three of twenty favorites" {
  problem = playlist(20, Quota { category: "favorite", at_least: 2, at_most: 3 })
  expect "{Sampler(problem).count}" == "195059724985819939243047894561205"
}
