# Reviews

## 2027-01-08, of bbcf054
I found no wrong basket, count, chance or nearest total, and no panic. The three bugs are all problems that are refused as too large and shouldn't be.

### What I tried
- 125,000 random small problems, with weights, repeated and empty category names, and numbers up to the largest Int. Apart from those with huge stocks or quotas, which I only ran for panics, a brute-force model checked the baskets, nearest totals, chances and their floats, and draws with 2, 6, 20 and 2^63 - 1 sides, with some bad rolls.
- 53,000 problems for their least table limit, with and without what's out of reach.
- 10,000 larger problems, mostly weighted, for time and for peak memory under a limit of 256 MiB. None passed the limit, and only those with a free item in a stock of 100,000 or more took over 8 s.
- Playlists with nested and crossing categories, chances too small for a float, and README.md's gift box and dice examples from a project of their own.

### Bugs, worst first
**1. "At least one of my ten favorites" makes an ordinary playlist too large.**
- Input: songs n = 0 to 999, each costing `120 + n * 37 % 301`, in the category `"artist {n / 25}"`. Each of the 40 artists has `at_most: 1`, and the total is 3570 to 3630. The first song of each of the first ten artists is also a `"favorite"`, which has `at_least: 1`. The limit is the default.
- Right answer: a count of 516857781543141573746822176070102. The package itself gives that, in 0.1 s and 113 MiB, if 15 sold-out favorites are added, and they change no basket. Without the favorites' quota it takes 91 MiB. README.md does warn that crossing categories are costly, but it says that a quota multiplies the size "by about its largest number", which is 1 here.
- What it did: `:too_large`. So it is with 9, 20 or 24 favorites, and 20 are refused even at 16 GiB. Eight take 766 MiB, yet 25 take only 153 MiB.

**2. An endless stock that only a quota bounds is refused, if it has a cost.**
- Input: two scoops that cost 250 and 299, each with `stock: Int.max_value()`, in one category with `at_most: 3`. The first has a weight of 2. The total is 0 to `Int.max_value()`, or 0 to 1,000,000.
- Right answer: 10 baskets, and chances of 11/13 and 11/26, as it gives in 2 ms with stocks of 3. README.md says "An endless stock works if the budget or a quota bounds it."
- What it did: `:too_large` at the default limit. With the larger total, it's also refused without the weight.

**3. One item that's too dear turns an answer into "too large", against rule 6.** This one is minor.
- Input: four items that cost 1, in the categories [a, c], [a, b], [b] and [a, c], and a fifth that costs 99, in [c]. The total is 0 to 9. The quotas are a and b, each with `at_most: 1`, and `Quota { category: "c" }`, which limits nothing. The table limit is 5,500.
- Right answer: 7 baskets, as it gives without the fifth item. That's all that is out of reach, since NOTES.md says that a quota with no `at_most` isn't something to leave out. So rule 6's exception doesn't apply.
- What it did: `:too_large`. It needs 5,920 bytes with the item, and 5,190 without. 48 of the 53,000 random problems did the like, all from the half that could have such a quota or a sold-out item.

### For the owner to decide
These are all as README.md or NOTES.md describes, but could hurt a user.
- **With weights, a real die may need far more rolls than the 25 that the ticket complains of.** Give each of the ticket's monsters a weight of 9, over a divisor of 10. With six sides a draw then takes 60 rolls on average, where it took 11, and three in four take 25 or more. Two baskets, 40 rats or one ogre, with both weights at 99/100, take over 100 rolls half of the time. This bears on the open question in NOTES.md.
- **A misspelled category silently limits nothing.** With `at_most: 0` of `"nuts"`, an item in `"Nuts"` was still in half of the baskets.
- **A whole catalog is free only if there's a basket.** Take two items at 2500, and 30,000 at 6000 to 35,999. A total of exactly 5000 is counted in 7 ms. A total of 4999 is `:too_large`, and doesn't report the nearest totals, 2500 and 5000.
- **The chances can take many times the table limit.** With 10,000 free items, 500,000 that are too dear and a limit of 64 MiB, `chances()` raised the peak memory by 685 MiB.
- **Very long weights are slow after the counting.** One free item with a stock of 1,000,000 and a weight of 89/100 is counted in 0.2 s, but printing its chance takes 45 s, which README.md doesn't mention. Its case of 770,000 rolls took 28 s.
