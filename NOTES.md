# Notes

## Open questions about the spec
- **Does a repeal leave a stub?** Printed statutes often keep a line such as "5. [Repealed]". Here a repeal removes the node and all that's under it. A publisher who wants a stub inserts one in the same amendment.
- **May anything go inside anything?** The spec gives no rule, so a part may go inside a clause.
- **How is a node reworded?** The spec lists insertions, moves and repeals, so that's all there is. To reword a node, insert its successor, move its children across and repeal it, in one amendment.

## Rules that must always hold
1. An amendment is wholly present or wholly absent, whether it's refused, the disk fails or the power is cut.
2. An amendment that I was told is committed is never lost.
3. Every node has exactly one place. None is lost, doubled or cut off from the root.
4. Siblings stay in the order that I gave them, and text reads back as I wrote it, however pages are split and rejoined.
5. A move that would put a branch inside itself is refused, and changes nothing.
6. Reading a section touches few pages, however large the store is and however it has been amended.
7. Moving a large branch doesn't copy it.
