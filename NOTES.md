# Notes

## Open questions
- **Which gives way where rules 6 and 7 clash?** Taken as rule 6. Limits and items set the order in which the items are decided, and so the table's size, even when they're out of reach. Leaving out *all* that's out of reach never helps. But leaving out just *some* can happen to give a cheaper order, and rule 7 keeps that problem accepted. To match it would take an attempt for every subset. This showed in 5% of generated problems whose categories cross, and typically saved 2% of the limit, and at most 38%. The alternative is to use one order alone, and refuse some problems that used to be counted.
- **May a seed's draws depend on the table limit?** Taken as yes, just for a problem that has something out of reach. If it doesn't fit in its usual order it's tried in the order that it was given with, which numbers the baskets differently. The alternative is to count it every way each time, and keep the cheapest.

## Rules that must always hold
1. Every basket that I get meets my total, my stock limits, my required items and my category counts.
2. Given fair random bits, every valid basket is as likely as any other, and none is left out.
3. The number of baskets and each item's chance are exact, however large they get.
4. I'm told that there's no basket only when there's none, and then I get the nearest totals that I could reach.
5. A problem that's too large for the table limit is refused before anything is drawn, and before it fills my memory.
6. Leaving out a limit or an item that's out of reach never turns "too large" into an answer, for a problem that has a basket. The first open question has the exception.
7. Something that's out of reach changes no answer. Counts, chances and nearest totals are about the problem that I gave, and a problem that fits the table limit with everything counted is never refused for its size.

## Other rules that a user would notice
- An item is out of reach if one more copy, on top of all the required copies, would pass `max_total`, or if the required copies already fill the `at_most` of one of its categories.
- An `at_most` is out of reach if the cheapest further copies that would pass it, on top of all the required copies, would pass `max_total`, or if there aren't so many. Items that are out of reach are no supply. The quota's `at_least` still applies, and costs what it would alone.
- Sold-out items and quotas that have no `at_most` aren't something to leave out. They still affect the order of the items, so removing one can change the table's size.
- An item that's out of reach keeps its position in the quantities and the chances.
- The nearest total above obeys every quota, and may use an item that's too dear for the range. So a problem with no basket still pays for what's out of reach.
- Copies of an item are alike, and their order doesn't matter. To tell them apart, list them as separate items.
- An item may be in several categories, and counts in each. A quota counts copies, so two of one tea are two drinks.
- A cost is 0 or more.
- The empty basket is valid if it meets the limits.
- Items are told apart by position, so names may repeat.
- Category names are compared exactly. An item that names a category twice counts in it once.
- A quota for a category that no item has sees a count of 0, and isn't an error, since a filtered list may have none. A misspelled category in an `at_most` quota therefore limits nothing.
- Several quotas for one category all apply.
- If a nearest total is more than an Int holds, the refusal is `:total_overflows`, which doesn't report the total below either.
- A problem that's too large is refused as such, even if it has no basket.
- A problem that would fit may be refused, where the budget is tiny and many quotas apply at once. The limit counts working memory that's been freed, so that it bounds the time too.
- The table limit doesn't cover the problem itself, two copies of it if something is out of reach, the room to put its items in order and index its quotas, or the baskets and chances that are returned.
- The table limit has no cap, and one above the machine's memory protects nothing.
