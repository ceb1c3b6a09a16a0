# What it costs
These are from bench/main.stet, with 1,000 statutes: ten million nodes in 1.4 GB of 4 KB pages that are two thirds full, and the default cache of 16 MB. The disk is in memory, so the blocks say more than the times do. They include checkpoints, and there are no editions.

| Each | Time | Blocks read | Blocks written |
|-|-:|-:|-:|
| Node loaded | 0.7 µs | 0 | 0.06 |
| Node in a walk of everything | 0.12 µs | 0.03 | 0 |
| Random section read | 6 µs | 1.8 | 0 |
| Insertion committed | 12 µs | 2.8 | 2.0 |
| Section's move committed | 37 µs | 5.1 | 7.8 |
| Move of a 10,000-node statute committed | 12 µs | 1.1 | 4.0 |
| Repeal of one committed | 2.6 ms | 462 | 260 |

A repeal reads the whole branch, to free its ids and pages. A move looks up one table row for each page above its destination.

**A move costs more if its nodes were added far apart.** Each node or proxy that changes page has its table row rewritten, and the rows are in the order that they were made, 1,020 to a 4 KB block. The statutes above were each built in one go, so their rows are together. But if a section gains 150 clauses one at a time, with 1,100 nodes added elsewhere after each, moving those 2 KB writes 153 blocks to the log, and about as many at the next checkpoint. The worst case is one block for each entry of the branch that's in its top page, and a 4 KB page holds at most 291 nodes or 453 proxies. What's below that page costs nothing, so with 600 such clauses the move writes under 10. A split or a rejoin, which any change can cause, pays in the same way for the entries that it moves.

**Reading a section costs about the same however far apart its clauses were added.** A walk finds a long text as its node's first child, and not by its table row. With 100 clauses of 1,100 bytes, a walk or a list of the children takes 37 blocks either way, or 39 as at a date. The difference can be over two blocks in these cases:
- **As at a date, if editions were published while the section grew.** Each of its pages takes a search of the index, and pages that were added far apart have their rows in different blocks of that. With an edition for each of those 100 clauses, it's 51 blocks against 43.
- **A list of children, if long clauses have about a page of subclauses or more.** Other law in the section's pages can have it cut in other places, which parts more clauses from their texts. And where a clause's subclauses are two or more pages down, which takes about a megabyte of them, its text is found by the table after all, at up to a block for each such clause.

## What editions cost
Publishing adds a row of 24 bytes to an index. After that, the first write to each page adds another row and a block for its copy, however little of the page has changed. Further writes add nothing until the next edition. So an edition that's followed by one small rewording takes one block, and one that's followed by a small insertion takes three, with the header and a page of a table. Editions can't be removed.

These are from test/editions.stet, with 20 statutes of 10,000 nodes in 4 KB pages. Writes are counted from one checkpoint to the end of the next.

| Each | Blocks with no edition | Just after an edition |
|-|-:|-:|
| Amendment that only publishes | 6 written | 4 written |
| Move of a statute | 8 written | 11 written |
| Rewording of its title | 4 written | 7 written |
| Repeal of a statute | 29 written | 57 written |
| New statute, in the pages of a repealed one | 630 written | 1,236 written |

After 1,000 editions, opening the store and reading a section takes 8 reads for the present law, as it does with none, and 13 to 15 as at a date. Each page of an edition takes a search of the index, which has two levels there. A plain commit still has one sync. A copy goes through the log whole, even where the change itself is logged as a few bytes, so checkpoints come sooner. The archive's pages share the cache with the present law's.

## What a revival costs
It costs about what walking the branch as at that date and inserting it would, and holds a copy of the branch in memory during the call. In the library above, reviving a statute of 10,000 nodes just after its repeal writes 1,237 blocks, where inserting it anew writes 1,239. In a store that's just been opened, any of its sections then takes at most 3 reads. Refusing a node that's itself in the present law doesn't read its branch.

**A revival costs more if its nodes were added far apart,** as a move does. Each id keeps its table row, so every block that has one of those rows is read and rewritten, and copied if an edition shares it. The worst case is a block for each node of the whole branch, where new ids would have had 1,020 to a block.
