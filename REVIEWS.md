# Reviews

## 2027-01-08, of bbcf054
I found no wrong basket, count, chance or nearest total, and no panic. The three bugs are all problems that are refused as too large and shouldn't be.

### What I tried
- 125,000 random small problems, with weights, repeated and empty category names, and numbers up to the largest Int. Apart from those with huge stocks or quotas, which I only ran for panics, a brute-force model checked the baskets, nearest totals, chances and their floats, and draws with 2, 6, 20 and 2^63 - 1 sides, with some bad rolls.
- 53,000 problems for their least table limit, with and without what's out of reach.
- 10,000 larger problems, mostly weighted, for time and for peak memory under a limit of 256 MiB. None passed the limit, and only those with a free item in a stock of 100,000 or more took over 8 s.
- Playlists with nested and crossing categories, chances too small for a float, and README.md's gift box and dice examples from a project of their own.

### Bugs, worst first
**1. "At least one of my ten favorites" makes an ordinary playlist too large.**
- Input: songs n = 0 to 999, each costing `120 + n * 37 % 301`, in the category `"artist {n / 25}"`. Each of the 40 artists has `at_most: 1`, and the total is 3570 to 3630. The first song of each of the first ten artists is also a `"favorite"`, which has `at_least: 1`. The limit is the default.
- Right answer: a count of 516857781543141573746822176070102. The package itself gives that, in 0.1 s and 113 MiB, if 15 sold-out favorites are added, and they change no basket. Without the favorites' quota it takes 91 MiB. README.md does warn that crossing categories are costly, but it says that a quota multiplies the size "by about its largest number", which is 1 here.
- What it did: `:too_large`. So it is with 9, 20 or 24 favorites, and 20 are refused even at 16 GiB. Eight take 766 MiB, yet 25 take only 153 MiB.

**2. An endless stock that only a quota bounds is refused, if it has a cost.**
- Input: two scoops that cost 250 and 299, each with `stock: Int.max_value()`, in one category with `at_most: 3`. The first has a weight of 2. The total is 0 to `Int.max_value()`, or 0 to 1,000,000.
- Right answer: 10 baskets, and chances of 11/13 and 11/26, as it gives in 2 ms with stocks of 3. README.md says "An endless stock works if the budget or a quota bounds it."
- What it did: `:too_large` at the default limit. With the larger total, it's also refused without the weight.

**3. One item that's too dear turns an answer into "too large", against rule 6.** This one is minor.
- Input: four items that cost 1, in the categories [a, c], [a, b], [b] and [a, c], and a fifth that costs 99, in [c]. The total is 0 to 9. The quotas are a and b, each with `at_most: 1`, and `Quota { category: "c" }`, which limits nothing. The table limit is 5,500.
- Right answer: 7 baskets, as it gives without the fifth item. That's all that is out of reach, since NOTES.md says that a quota with no `at_most` isn't something to leave out. So rule 6's exception doesn't apply.
- What it did: `:too_large`. It needs 5,920 bytes with the item, and 5,190 without. 48 of the 53,000 random problems did the like, all from the half that could have such a quota or a sold-out item.

### For the owner to decide
These are all as README.md or NOTES.md describes, but could hurt a user.
- **With weights, a real die may need far more rolls than the 25 that the ticket complains of.** Give each of the ticket's monsters a weight of 9, over a divisor of 10. With six sides a draw then takes 60 rolls on average, where it took 11, and three in four take 25 or more. Two baskets, 40 rats or one ogre, with both weights at 99/100, take over 100 rolls half of the time. This bears on the open question in NOTES.md.
- **A misspelled category silently limits nothing.** With `at_most: 0` of `"nuts"`, an item in `"Nuts"` was still in half of the baskets.
- **A whole catalog is free only if there's a basket.** Take two items at 2500, and 30,000 at 6000 to 35,999. A total of exactly 5000 is counted in 7 ms. A total of 4999 is `:too_large`, and doesn't report the nearest totals, 2500 and 5000.
- **The chances can take many times the table limit.** With 10,000 free items, 500,000 that are too dear and a limit of 64 MiB, `chances()` raised the peak memory by 685 MiB.
- **Very long weights are slow after the counting.** One free item with a stock of 1,000,000 and a weight of 89/100 is counted in 0.2 s, but printing its chance takes 45 s, which README.md doesn't mention. Its case of 770,000 rolls took 28 s.

## 2027-01-08, second review, of 249315f
Again I found no wrong basket, count, chance or nearest total, and no panic. Two of the three bugs are that memory passes the table limit, and the other is a wrong refusal. The code hasn't changed since the first review, so its bugs are still open.

### What I tried
- The promises that old answers don't change. On 10,000 random problems, I compared the counts, chances, refusals, seeded draws and least table limits with the versions from before dice and before weights, and on 5,000 weighted ones with the first of those. All were the same. Against the version from before "out of reach", no count, chance or nearest total changed, and no limit rose.
- 5,000 even problems against the same ones without weights, with their dice and least limits. All were the same.
- Peak memory in some 500 problems, with the limit at or near the least that accepts each, up to about 1 GiB. Many were ones that are tried more than once, or whose items can hardly be used.
- Known answers that are too large for a brute-force model: the partitions of 1,500, a count of 9,000 bits, and 30 problems with endless stocks and weights of up to 63 bits, against exact fractions.
- The time of 19 problems with very long numbers, at the default limit. Counting and the chances each took under 3 s.
- The spread of first draws from 2.5 million consecutive seeds, and of weighted draws with bits and with a die.
- A program that adds the package and is released, 200 tasks that draw from one sampler at once, a die whose source draws from the same sampler, names in Japanese or with line breaks, and writing a problem and a basket as JSON.

### Bugs, worst first
**4. A weighted problem of three items takes half as much memory again as the table limit, against rule 5.**
- Input: two consoles that cost 49,899 and 49,949, each with a weight of 100, in the category `"console"`, which has `at_least: 1`. After them comes a sticker that costs 7, with `stock: Int.max_value()` and a weight of 99. The divisor is 100, the total is 49,900 to 50,000, and the limit is the default, 1,024 MiB.
- Right answer: its 22 baskets within the limit, or at worst `:too_large`. Rule 5 says that a problem is refused before it fills my memory, and that the limit covers all that weights add. None of NOTES.md's exceptions applies to a problem this small.
- What it did: it gave the right count and chances, but `Sampler(problem)` alone took the peak memory to 1,475 MiB. With a sticker that costs 10, it took 1,135 MiB under a limit of 768 MiB. With one that costs 25, it took 415 MiB under 270 MiB. A program whose memory was sized by the limit could be killed.

**5. A weighted problem with 31 baskets is too large, unless its items are listed in another order.**
- Input: the same, with a sticker that costs 5.
- Right answer: 31 baskets, and a chance of 0.6326805831155407 for the first console. The package gives that in 30 MiB if the sticker is listed first. It also does, in 38 MiB, if the quota gains `at_most: 1`, which changes no basket. README.md says that the numbers' length follows "the largest basket", which here has 20 stickers, and that an endless stock works if the budget bounds it. Unlike bug 1, this has just one category, and unlike bug 2, its total isn't generous.
- What it did: `:too_large`. With a limit of 4 GiB, it took 2,253 MiB.

**6. A problem that has no basket, and an item that's too dear, passes the table limit by some MiB.** This one is minor.
- Input: items n = 0 to 4,999, each costing `2 * (31 + n * 37 % 63)`, and one more that costs 501. The total is exactly 499, and the limit is 23 MiB.
- Right answer: no basket, with nearest totals of 498 and 500, within the limit, as rule 5 asks. The two copies of the problem that NOTES.md leaves out of the limit come to about 1 MiB.
- What it did: it gave those totals, at a peak of 31 MiB. The excess didn't grow with the limit, and the most that I saw in such a problem was 16 MiB.

### For the owner to decide
These are as README.md or NOTES.md describes, but could hurt a user.
- **A quota that limits nothing can make a problem too large.** Take bug 1's playlist, with `Quota { category: "favorite" }` as the favorites' quota, as a form with blank fields might give. It's refused at 1 GiB. Without that quota, or with `at_most: 10` in it, the same baskets are counted in 92 MiB.
- **A generous limit can hide why there's no basket.** Take an hour from 1,000 songs of 120 to 360 seconds, and ask for 40 to 50 songs, which can't fit. The refusal is `:too_large`, with no nearest total, so the user is led to raise the table limit and not to ask for fewer songs.
