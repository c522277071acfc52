# Notes

## Rules that must always hold
1. Every basket that I get meets my total, my stock limits, my required items and my category counts.
2. Given fair random bits or a fair die, each valid basket is drawn in exact proportion to its weight, with no rounding, and none is left out. Without weights, each is as likely as any other.
3. The number of baskets and each item's chance are exact, however large they get, and the chances are exactly those of the draw.
4. I'm told that there's no basket only when there's none, and then I get the nearest totals that I could reach.
5. A problem that's too large for the table limit is refused before anything is drawn, and before it fills my memory. Whether it's answered or refused, it stays within the limit, however many ways it's tried. The limit covers all that weights add. This rule comes first, so a problem may need a higher limit than it once did, where it really took more memory.
6. What's out of reach is free. Counts, chances and nearest totals are about the problem that I gave, and a problem that fits the table limit with everything counted is never refused for its size. If my problem has a basket, leaving out all that's out of reach never turns "too large" into an answer. Leaving out just some of it may, either because the items fall into a cheaper order, or because the `at_most`s that remain make a smaller table, in the same order, than all or none of them do.
7. Weights above 0 never change which baskets are valid, how many there are, the nearest totals, or the refusal of a problem that has no basket.
8. A problem without weights pays nothing for them, in table size or in speed. An even problem has the table size, the answers and the seeded draws that it would without weights, once its items of weight 0 are sold out.
9. The same problem, table limit, die and rolls always give the same basket.
10. A roll that isn't on the die never gives a basket, even in a round that would have been thrown away.

## Other rules that a user would notice
- An `at_most` is out of reach if the cheapest further copies that would pass it, on top of all the required copies, would pass `max_total`, or if there aren't so many. Items that are out of reach are no supply.
- Sold-out items and quotas that have no `at_most` don't count as out of reach. Beside them, an item that is out of reach can still change the order of the items, which falls short of rule 6.
- The basket that a number, a seed or some rolls give depends on the table limit only for a problem that has quotas, and either something out of reach or categories that cross.
- An item of weight 0 is still refused if it requires more than its stock.
- In a problem that isn't even, the chances needn't share an `out_of`.
- A draw starts again as often as it has to, so a source that only repeats one word or one roll may never finish.
- The empty basket is valid if it meets the limits.
- Items are told apart by position, so names may repeat.
- An item that names a category twice counts in it once.
- Several quotas for one category all apply.
- The refusal `:total_overflows` doesn't report the nearest total below.
- The table limit counts working memory that's been freed, so that it bounds the time too.
- The allocator's rounding is charged for where it passes the estimate by more than 1 MiB. That takes long counts and certain budgets, and adds up to about an eighth to the limit that's needed.
- The table limit has no cap, and one above the machine's memory protects nothing.
