# Notes

## Open questions
- **Should `run` check the whole data file before it recovers a store,** as `dump` and `dropped` do? It
  doesn't, so a wrong log that fits each page it uses can still spoil those pages under `run`. Refusing
  would shut a store for good after one lost write and a crash, and each recovery would read every page.

## Rules that must always hold
1. A page that fails its audit never reaches the data file.
2. A proper write never hides a scribble, and never makes a good page look bad.
3. An order is dropped only if it touched a suspect region or something that a dropped order wrote.
4. After a repair nothing is left of the bad bytes: the pages are just what the replayed and adjusted
   orders would have made if they alone had run, in order. None of them would have been refused, or
   shown anything different.
5. Every other order that was reported as committed survives, whole, even if the power fails or the
   repair itself is killed.
6. A dropped order stays on the list until it's reentered or dismissed, and is never reentered twice.
7. No order is refused because of stray bytes that an audit would find, whether it read them itself
   or they reached it through other orders.
8. No part of a line that was cut short is ever run.
9. No recovery discards any of the log without a warning, even if it's killed.
10. A repair that's killed and begun again adjusts the same orders, each just once.
11. A false `if` never undoes the steps before it, and no step after it has any effect, in a repair too.
12. A reported order survives its store being moved, or a file being swapped for an identical copy,
    and no command changes a store that it didn't open.
13. `dump` prints every good page, and nothing from a bad one.
14. Putting back the wrong log and then running `dump` or `dropped` never destroys saved orders, outside
    the limits in README.md.

## Other rules
- An order that read no wrong byte is replayed: one that read the region before the scribble, read
  only its good bytes or only wrote to it. A byte is wrong if the repaired history, with the adjusted
  orders' new writes, doesn't have it there.
- An order that read a wrong byte is tried again at its own turn, by every repair and recovery. It's
  adjusted if the same steps run, none gets it refused, `show` and `read` give the same, `=` stores the
  same number, and `+=` and `-=` add or take the same amount. The number that those two change may
  differ, unless it lies across two regions. Otherwise the order is dropped whole.
- What an `if` compares counts as read, even if it's false. A skipped step reads and writes nothing, so
  it never sets off a repair or gets an order dropped. A dropped order is listed with all its steps,
  and a reentry decides each `if` afresh.
- An adjusted order keeps its number and gets no line. If it was a reentry, its old number stays off
  the list. The `repaired` line counts adjusted orders only if there are any.
- A crash before an audit still traces the scribble. A recovery at the start of `run` prints its
  `repaired` line if it adjusted or dropped an order.
- A scribble that's exactly undone before it's checked leaves no suspect, and a checkpoint doesn't
  replay the log for it. An order that read it in between survives with its wrong result, which can
  get a later one refused. But a crash, or a repair for another reason, before the next checkpoint
  does adjust or drop that order.
- A store has one process at a time. Another fails at once with "the store is in use", or for `run`
  as soon as its input starts or ends. That's also when `run` recovers a store, or finds it damaged.
- A `run` keeps to the folder that it found when it began, even if that's moved before any input comes.
- `create` refuses a folder that has a pages.db, or a pages.log other than one that has never had
  an order, as an interrupted `create` leaves.
- Either file may be a link to another in the store's folder. Moving such a store may stop its run.
- If the log is deleted during a run, the next order or repair stops the run. But a checkpoint that
  comes first makes a new log.
- A store keeps the number of pages that it was created with.
- Every command first recovers a store that wasn't stopped cleanly, which may drop orders. But if a
  sound page doesn't match the log, only `run` saves that recovery, or discards the log's unreadable end
  and warns of it. It has to be able to, since a write that the disk lost looks the same as a wrong log.
- A checkpoint also happens between lines when the log passes 64 MiB, or more pages are in memory
  than `--cache` allows (16,384, or 64 MiB, by default). In the second case the cache is emptied.
- An order that would write to a damaged region sets off the repair first, and then runs on the
  repaired pages.
- Damage to a checksum is reported as its region, and to a page's trailer as `suspect PAGE:4080-4095`.
  Either sets off a repair, but neither drops an order, since no order can read those bytes.
- An order that only reads is logged too, and is dropped if it was shown bad bytes.
- A dropped order's line names the region of the first byte that its first failing step sees
  differently, even one that the order wrote itself. A step reads from left to right, but `+=` and
  `-=` read the number that they change last. If dropped orders of the same repair had written to that
  region it names the latest, even if the byte itself was a stray one. It never names an adjusted one.
- If a dropped order ran `show` or `read` steps, its line ends with `; showed` and the values from its
  `committed` line. One that an older program had already listed keeps the line that it had.
- An order is refused if a `need` fails, a result overflows or a step that's reached names a page that
  isn't there. It takes no number and isn't logged, so it's never listed.
- The check before a refusal leaves out a page's trailer, and a region where the order only wrote or
  read back its own bytes. But a repair that it sets off reports all the damage in memory.
- A reentered order runs on today's pages under a new number. If it's refused, it stays listed.
  Reentering or dismissing a number that isn't listed prints `skipped`. A dismissal uses up a number.
- A comment that isn't UTF-8 is a bad line for that reason, even as a last line with no newline.
- An order that wasn't reported before a kill or a failure may or may not have committed.
- Damage to the files is reported, and isn't repaired. Every command reports a data file of the wrong
  size. A page that's damaged, or isn't the one last saved (as when an older copy of either file is
  put back), is reported when it's read, and `dump` reads them all.
- A store from before the log described the data file is taken as it's found, once, when it's opened.
- A recovery that can't write its warning exits with 1, and leaves the log for the next command.
- A recovery that's killed after its warning may leave the next one to give it again. A repair in a
  running process gives it too, if it finds bytes after the last batch that it wrote.
- An older copy of the log whose pages are still those in the data file (as when both files are put
  back together) can't be told from a normal history, and isn't reported.
