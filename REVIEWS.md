# Reviews

## 2027-01-07, at d393dfd
**No bug was found.** These were tried through callers that aren't committed:
- **Random amendments,** against a model written for this review: 738 runs of 120 amendments, on blocks of 256 to 16,384 bytes, odd sizes included. They used every kind of request, texts at the edge of a piece, multi-byte and NUL characters, the smallest and largest options, and dates near both ends of an Int. The power was cut, openings were interrupted, and writes and syncs took effect and then reported failure. Every walk, refusal, edition and audit was right.
- **Revivals** after a bit flipped in each block in turn, under another store's disk, and of ids that can't exist. Each was right, or failed with the proper reason.
- **A superseded Store,** reading the present law and an edition while a later one reused its pages. It was right or failed with `:superseded`, and never committed.
- **Size.** A million nodes in each of six shapes were built, repealed, revived and audited, with no step over 8 s. After 100,000 editions, opening and reading a section as at a date took at most 19 reads. The benchmark's blocks match README.md's table, and its example and the demo run.

### For the owner to decide
README.md or NOTES.md allows each of these, but they could hurt a user. Blocks have 4,096 bytes, and the options are the defaults.

1. **One flipped bit in a repealed statute stops the whole library from growing.** Insert two statutes of 100 sections of 9 clauses of 100 bytes, publish 1, repeal the first and take a checkpoint. Flip bit 400 of block 5 of `:fragments`, and reopen. `audit` passes, and only `audit_as_at(1)` reports it. A new statute of that size then fails with `:damaged`, even after another reopening, and so did 669 of 1,000 single insertions in the undamaged statute. If the damaged statute is still in force, the rest can be amended, but that one can't be repealed. Should damage to an old edition stop changes to the present law?
2. **A revival can cost nine times what an insertion does,** where the ticket asks for about the same. A statute of 1,001 nodes gained 500 clauses, with 1,101 nodes added elsewhere after each. I published, repealed it and published again. Reviving it wrote 2,305 blocks with the checkpoint, where inserting 1,501 new nodes wrote 246. It took 16 ms in memory. This is the open question in NOTES.md.
3. **Rot in the log's last record can take away a published edition, and give its ids to other nodes.** One amendment inserts "Bees", as id 2, and publishes 1. Flip bit 200 of log block 2, and reopen. There's no error and no edition, the audit passes, and the next insertion gets id 2, so a citation of "Bees" names something else. Losing that amendment was accepted before there were editions. Is it still acceptable?
4. **A mistyped date can't be undone.** After publishing 202701070 for 20270107, the date 20270108 is refused, as is every other real date, and editions can't be removed.

These were accepted earlier, and still behave as README.md says. None gives an error:
- An older copy of a page gave "Ten paces" after it had been reworded to "Twenty paces", and the audit passed.
- A log that was cut short kept one of three committed statutes, and the audit passed.
- One Store committed A under a `SimulatedDisk`, B under a copy of that value, and C under the first again. After reopening, the first had only A.

Two threads or processes on one disk weren't tried.

## 2027-01-07, at 72b9a5c
**No bug was found.** This second review looked where the first didn't, through callers that aren't committed. Some used a provider that keeps each area in a file, with no lock.
- **Upgrades and killed processes,** against a model in Python. In 338 runs, one set of files went from format 1's version through each later one to today's, and then back to the one before revivals and forward again. Each met the log that the last had left. They committed 140,000 amendments, and 1,145 processes were killed partway. Every id, walk, edition and audit was right, as was which requests were refused. The versions of formats 1 and 2 refused the upgraded disks.
- **Splits and rejoins,** with 29 million changes in lopsided mixes of places, text sizes and requests, and an audit after each amendment. None panicked, hung or left a flaw.
- **Age.** A library of 200,000 nodes had 400,000 amendments and 400 editions. Amending got about 5% slower. In a store that had just been opened, a section still took 3 reads on average, and at most 7 in the samples, or 25 as at a date.
- **Files cut short.** Each area of a checkpointed store was cut at every half block, and the store was then read and amended. It was right, or failed with `:damaged`.
- **A text of 500 MB** was inserted, reworded and revived in 6 s. A program that added the package copied an edition's sections to a store with another block size.

### For the owner to decide
None of these breaks a promise in README.md, but they could hurt a user. Blocks have 4,096 bytes, and the options are the defaults.

1. **Opening a disk with the wrong block size destroys amendments.** On the files, commit three statutes, the first with an edition. Open them with a provider that says 8,192. The opening succeeds, and then reading fails with `:damaged`. Back at 4,096 there's no error, but the library is empty, it has no edition, and the audit passes. A checkpoint beforehand saved them. But a checkpointed store of 512-byte blocks that was opened at 4,096 read as empty, and then wouldn't open at 512. Such a provider breaks device.stet's rule for `read`, and a `SimulatedDisk` can't do this. Still, it takes only one wrong setting, and README.md doesn't warn of it. Should the opening be refused?
2. **A second process that only reads loses the first one's amendments.** One process committed insertions in a loop, while another opened the store and walked it. In all of 100 runs, from 1 to 514 amendments that had been reported as committed were gone. The writer ended with `:superseded`, which doesn't say that anything was lost, and the audit passed. README.md forbids this, but there's no way to open a store just for reading. Is one wanted?
3. **One flipped bit in the log locks away the whole library.** Commit a statute with an edition, take a checkpoint, and commit two more. Flip bit 200 of log block 1, which is the current label, or of block 2. Every opening then fails with `:damaged`, so even the checkpointed statute and its edition can't be read. Should there be a way to salvage them?
4. **One flipped bit in the archive's index stops all amendments.** Commit a statute with an edition, take a checkpoint, and flip bit 200 of block 0 or 1 of `:editions`. The present law reads, and `audit` passes. But inserting, rewording and repealing all fail with `:damaged`, even after reopening. This goes further than the first review's first point, where some changes still worked.
5. **Following README.md's advice on `:not_repealed` is slow for a large statute.** Publish a statute of 10,000 sections of 9 clauses, move every other section elsewhere, and repeal it. Repealing the node that each refusal names and asking again took 5,001 tries and 45 s. With 1,000 sections, all moved, it took 0.6 s. Should a refusal name all such nodes?
6. **Long clauses that were added far apart cost a read each.** A section gained 9 clauses of 1,100 bytes, with 1,100 nodes added elsewhere after each. In a store that had just been opened, reading it took 14 reads, against 6 if it was built in one go. With 100 clauses it took 136 against 37. Clauses of 1,000 bytes cost the same either way. README.md gives this kind of cost for moves and revivals, but not for reading. Is it within NOTES.md's rule 6?

Power cuts on real files, and builds for JavaScript or other machines, weren't tried.
