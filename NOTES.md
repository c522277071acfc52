# Notes

## Open questions
- **Are two copies of an item alike?** Taken as yes. A basket is a quantity for each item, so "two teas" is one basket however many teas are in stock, and order doesn't matter. To tell copies apart, list them as separate items.
- **Can an item be in several categories?** Taken as yes. It counts in each.
- **Does a category count copies or different items?** Taken as copies: two of one tea are two drinks.
- **Can a cost be negative?** Taken as no. It can be 0.
- **What if a nearest total is more than an Int holds?** Taken as a refusal of its own, `:total_overflows`, which doesn't report the total below either.
- **Should a quota that the budget can't reach be free?** Taken as no. An hour from 1,000 songs takes 53 MiB, but with "at most 50 songs" it takes 2.2 GiB and is refused. The quota could be dropped from the table, and kept just for the nearest total above.
- **May a problem that would fit be refused?** Taken as yes, where the budget is tiny and many quotas apply at once. A 12 by 12 grid of categories takes 45 MiB, and needs a limit of over 300. The limit counts working memory that's been freed, so that it bounds the time too. A closer estimate would need a separate limit on time.

## Rules that must always hold
1. Every basket that I get meets my total, my stock limits, my required items and my category counts.
2. Given fair random bits, every valid basket is as likely as any other, and none is left out.
3. The number of baskets and each item's chance are exact, however large they get.
4. I'm told that there's no basket only when there's none, and then I get the nearest totals that I could reach.
5. A problem that's too large for the table limit is refused before anything is drawn, and before it fills my memory.

## Other rules that a user would notice
- The empty basket is valid if it meets the limits.
- Items are told apart by position, so names may repeat.
- Category names are compared exactly. An item that names a category twice counts in it once.
- A quota for a category that no item has sees a count of 0, and isn't an error, since a filtered list may have none. A misspelled category in an `at_most` quota therefore limits nothing.
- Several quotas for one category all apply.
- A problem that's too large is refused as such, even if it has no basket.
- The table limit doesn't cover the problem itself, the room to put its items in order and index its quotas, or the baskets and chances that are returned. A limit above the machine's memory protects nothing.
