# Notes

## Open questions
- **May a problem need a higher limit than it did, where it really took more?** The table limit ticket asks both that memory stays within the limit and that a problem with a basket and no weights needs no higher a limit. They clash where the allocator rounds up a table's rows by more than was counted, which takes long counts and certain budgets. Taken as yes, for rule 5. The limit rises only where that rounding passes 1 MiB, and by up to about an eighth.

## Rules that must always hold
1. Every basket that I get meets my total, my stock limits, my required items and my category counts.
2. Given fair random bits or a fair die, each valid basket is drawn in exact proportion to its weight, with no rounding, and none is left out. Without weights, each is as likely as any other.
3. The number of baskets and each item's chance are exact, however large they get, and the chances are exactly those of the draw.
4. I'm told that there's no basket only when there's none, and then I get the nearest totals that I could reach.
5. A problem that's too large for the table limit is refused before anything is drawn, and before it fills my memory. Whether it's answered or refused, it stays within the limit, however many ways it's tried. The limit covers all that weights add.
6. Leaving out a limit or an item that's out of reach never turns "too large" into an answer, for a problem that has a basket. The exception is that leaving out just some of them may happen to give a cheaper order of items, which is accepted, as rule 7 needs.
7. Something that's out of reach changes no answer. Counts, chances and nearest totals are about the problem that I gave, and a problem that fits the table limit with everything counted is never refused for its size.
8. Weights above 0 never change which baskets are valid, how many there are, the nearest totals, or the refusal of a problem that has no basket.
9. A problem without weights pays nothing for them, in table size or in speed, and its answers and seeded draws don't change. The same goes for an even problem, once its items of weight 0 are sold out.
10. The same problem, table limit, die and rolls always give the same basket.
11. A roll that isn't on the die never gives a basket.
12. Dice cost the other ways of drawing nothing, in answers or in speed, and no problem needs a higher table limit for them.

## Other rules that a user would notice
- An item is out of reach if one more copy, on top of all the required copies, would pass `max_total`, or if the required copies already fill the `at_most` of one of its categories.
- An `at_most` is out of reach if the cheapest further copies that would pass it, on top of all the required copies, would pass `max_total`, or if there aren't so many. Items that are out of reach are no supply. The quota's `at_least` still applies, and costs what it would alone.
- Sold-out items and quotas that have no `at_most` aren't something to leave out. They still affect the order of the items, so removing one can change the table's size. With them, an item that's out of reach can too, which falls short of rule 6.
- An item that's out of reach keeps its position in the quantities and the chances.
- The basket that a seed or some rolls give may depend on the table limit, just for a problem that has quotas, and either something out of reach or categories that cross. If it doesn't fit in its usual order it's tried in the order that it was given with, and then with the category that crosses the most others left open. Those number the baskets differently.
- An item of weight 0 is sold out even if it's also out of reach. So it's never part of the nearest total above, and the numbering and the table's size are those of the problem with that item sold out.
- An item of weight 0 that requires more than its stock is still refused for that, as rule 1 needs.
- A divisor of 0 is refused even if no weight matters. Only the three backward ranges are reported before it.
- In a problem that isn't even, the chances needn't share an `out_of`.
- The nearest total above obeys every quota, and may use an item that's too dear for the range. So a problem with no basket still pays for what's out of reach.
- A roll that isn't on the die fails even in a round that would have been thrown away.
- Rounds are thrown away without limit, so a source that only repeats one roll may never finish.
- Copies of an item are alike, and their order doesn't matter. To tell them apart, list them as separate items.
- An item may be in several categories, and counts in each. A quota counts copies, so two of one tea are two drinks.
- A cost is 0 or more.
- The empty basket is valid if it meets the limits.
- Items are told apart by position, so names may repeat.
- Category names are compared exactly. An item that names a category twice counts in it once.
- A quota for a category that no item has sees a count of 0, and isn't an error, since a filtered list may have none. A misspelled category in an `at_most` quota therefore limits nothing.
- Several quotas for one category all apply.
- If a nearest total is more than an Int holds, the refusal is `:total_overflows`, which doesn't report the total below either.
- A problem that's too large is refused as such, even if it has no basket.
- A problem that would fit may be refused, where the budget is tiny and many quotas apply at once. The limit counts working memory that's been freed, so that it bounds the time too.
- The table limit doesn't cover the problem itself, two copies of it if something is out of reach, the room to put its items in order and index its quotas, or the baskets and chances that are returned. It does cover the longer numbers that weights put in those chances.
- The table limit has no cap, and one above the machine's memory protects nothing.
