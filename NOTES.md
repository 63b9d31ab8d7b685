# Notes

## Rules that must always hold
1. A page that fails its audit never reaches the data file.
2. A proper write never hides a scribble, and never makes a good page look bad.
3. An order is dropped only if it touched a suspect region or something that a dropped order wrote.
4. After a repair nothing is left of the bad bytes: the pages are just what the replayed and adjusted
   orders would have made if they alone had run, in order. None of them would have been refused, or
   shown anything different.
5. Every other order that was reported as committed survives, whole. That holds even if the power
   fails, the repair itself is killed, the store is moved or a file is swapped for an identical copy.
6. A dropped order stays on the list until it's reentered or dismissed, and is never reentered twice.
7. No order is refused because of stray bytes that an audit would find, whether it read them itself
   or they reached it through other orders.
8. No part of a line that was cut short is ever run.
9. No recovery discards any of the log without a warning, even if it's killed.
10. A repair that's killed and begun again adjusts the same orders, each just once.
11. A false `if` never undoes the steps before it, and no step after it has any effect, in a repair too.
12. No command changes a store that it didn't open.
13. `dump` prints every good page, and nothing from a bad one.
14. Putting back the wrong log and then running `dump` or `dropped` never destroys saved orders, outside
    the limits in README.md.

## Other rules

### Orders
- An order is refused if a `need` fails, a result overflows or a step that's reached names a page that
  isn't there. It takes no number and isn't logged, so it's never listed.
- The check before a refusal leaves out a page's trailer, and a region where the order only wrote or
  read back its own bytes. But a repair that it sets off reports all the damage in memory.
- An order that would write to a damaged region sets off the repair first, and then runs on the
  repaired pages.
- What an `if` compares counts as read, even if it's false. A skipped step reads and writes nothing, so
  it never sets off a repair or gets an order dropped.
- A comment that isn't UTF-8 is a bad line for that reason, even as a last line with no newline.

### Repairs and recoveries
- Every repair and recovery judges an order by whether it read a wrong byte, which is one that the
  repaired history, with the adjusted orders' new writes, doesn't have there. So an order is replayed if
  it read a region before the scribble, read only its good bytes or only wrote to it. An order that only
  reads is logged and judged like any other.
- An adjusted reentry's old number stays off the list.
- The `repaired` line counts adjusted orders only if there are any. A recovery at the start of `run`
  prints that line only if it adjusted or dropped an order.
- Damage to a checksum is reported as its region, and to a page's trailer as `suspect PAGE:4080-4095`.
  Either sets off a repair, but neither drops an order, since no order can read those bytes.
- The wrong result of an order that read a scribble which was then exactly undone can get a later order
  refused. A checkpoint doesn't replay the log for it. But a crash, or a repair for another reason, before
  the next checkpoint does adjust or drop that order.
- Every command first recovers a store that wasn't stopped cleanly, which may drop orders. But if a
  sound page doesn't match the log, only `run` saves that recovery, or discards the log's unreadable end
  and warns of it. It has to be able to, since a write that the disk lost looks the same as a wrong log.
- A recovery that can't write that warning exits with 1, and leaves the log for the next command. One
  that's killed after the warning may leave the next one to give it again. A repair in a running process
  gives it too, if it finds bytes after the last batch that it wrote.

### The list of dropped orders
- A dropped order's line has all its steps, even those that were skipped. The byte that it blames may be
  one that the order wrote itself. A step reads from left to right, but `+=` and `-=` read the number
  that they change last. If dropped orders of the same repair had written to that byte's region, the
  line names the latest, even if the byte itself was a stray one. It never names an adjusted one.
- If a dropped order ran `show` or `read` steps, its line ends with `; showed` and the values from its
  `committed` line.
- A reentered order runs on today's pages under a new number, and decides each `if` afresh.
  Reentering or dismissing a number that isn't listed prints `skipped`. A dismissal uses up a number.

### Stores and their files
- A store has one process at a time. Another fails at once with "the store is in use", or for `run`
  as soon as its input starts or ends. That's also when `run` recovers a store, or finds it damaged.
- A `run` keeps to the folder that it found when it began, even if another takes its name before any
  input comes.
- `create` refuses a folder that has a pages.db, or a pages.log other than one that has never had
  an order, as an interrupted `create` leaves.
- A store keeps the number of pages that it was created with.
- Either file may be a link to another in the store's folder. Moving such a store may stop its run.
- If the log is deleted during a run, the next order or repair stops the run. But a checkpoint that
  comes first makes a new log.
- A checkpoint also happens between lines when the log passes 64 MiB, or more pages are in memory
  than `--cache` allows (16,384, or 64 MiB, by default). In the second case the cache is emptied.
- Damage to the files is reported, and isn't repaired. Every command reports a data file of the wrong
  size. A page that's damaged, or isn't the one last saved, is reported when it's read. That's the only
  way that an older copy of either file shows, so an older log whose pages are still those in the data
  file (as when both files are put back together) passes for a normal history.
