# Reviews

The three bugs below have since been fixed, and the owner has settled gaps 6, 7 and 10. README.md says
what holds today.

## 2027-01-09, of ff47839

### Bug: moving a store during a run, and putting another in its place, wrecks both
A shop puts Monday's store away and starts a new one, while Monday's `run` is still waiting for input.

```sh
stray create shop
{ echo 'order mon: 0:0 = 100'; sleep 1
  mv shop monday; stray create shop
  echo 'order tue: 1:0 = 7' | stray run shop >&2
} | stray run shop
stray dump monday; stray dump shop
```

**The right answer:** `monday` has `0:0 = 100`, and `shop` has `1:0 = 7` alone. Both orders were
reported as committed, so both have to survive (SPEC.md, and rule 5 in NOTES.md). The first run could
fairly stop with an error, as it does without loss after the `mv` alone. It mustn't change a store that
it never opened.

**What it did:** both runs print `committed` and exit with 0. Then both dumps fail with
`the data file doesn't match the log: page 0 isn't as it was last saved`. `monday` no longer opens at
all, even for `dropped`, and in `shop` neither page 0 nor page 1 can be read.

It can also give a wrong answer with no warning:
- End Tuesday's script with `crash`. Then `order x: show 1:0` in `shop` prints `committed 2 x: 0`,
  where 7 is right. Tuesday's order is gone, and isn't listed.
- Also give Monday's run `scribble 5:0 01` before the `mv`, and `audit` at its end. Then
  `stray dump shop` prints just `0:0 = 100` and exits with 0. Monday's order is in both stores, and
  Tuesday's is in neither.

The stores are harmed too if the run is given a link that's then pointed at another store
(`ln -sfn two current`). If the folder is deleted and made again, the run fails, but the new store
has Monday's order and can't read Tuesday's.

### For the owner to decide
README.md or NOTES.md names each of these, so none is counted as a bug. Each was seen, and could hurt.
1. **A scribble that's undone leaves its wrong results for good.** After `order open: 0:0 = 250`,
   `scribble 0:0 01`, `order bo: 2:0 = 0:0 * 3` and `scribble 0:0 fa`, the bill is saved as 3, with no
   word. Such a result can get a later order refused. Yet a crash, or a scribble on another page, gets
   the same order dropped, for a region that was never called suspect.
2. **A log that's cut between batches, or put back from a copy, can lose reported orders silently.**
   Copy a new store's pages.log, run `order a: 0:0 = 5` and `crash`, and put the copy back. The next
   order sees 0, and is number 1 again.
3. **One bad bit in the log's last batch loses the whole batch.** After 1,000 orders from a file and a
   `crash`, flipping the log's last bit lost 773 reported orders. There's one warning, but even `dump`
   exits with 0, and no copy is kept of the bytes that it discards.
4. **After a crash, one bad byte in a page that the log uses shuts the whole store.** Every command
   fails with `page 0 fails its audit`, so neither the good pages nor the dropped list can be read.
5. **An order can commit without being reported.** `echo 'order a: 0:0 += 1' | stray run shop >/dev/full`
   exits with 1, but the order stands. A till that sends it again adds it twice.
6. **A stray `if` costs the whole sale.** With one biscuit at 1:64, `scribble 1:64 00` gets
   `order ann: 1:0 -= 1; if 1:64 >= 1; 1:64 -= 1` dropped, tea and all, and a reentry would give the
   biscuit. This is the open question in NOTES.md.
7. **The list can't be piped back in.** The two ends of
   `stray dropped shop | awk '{ print "reenter", $2 }' | stray run shop` race for the store. In 50 tries
   it worked 9 times, failed 30 times, and 11 times exited with 0 having reentered nothing.
8. **Some scribbles pass the checksum.** `scribble 0:0 f176ec0501` does, and is saved with the page's next
   write. That one was chosen to, and about one in 2^32 would by chance.

### Tried, with nothing found
- About 19,700 random histories against a model written for this review, with every kind of step,
  unaligned numbers, overflows, scribbles, reentries, crashes and tiny caches. The `committed` lines,
  the dropped orders' numbers and the dumps all matched, and no refusal was due to stray bytes.
- The edges of places and numbers, CR LF, a byte-order mark, odd names for orders and folders, a
  terminal, closed and full standard streams, and one store inside another.
- A small log cut at each byte, and with a bit flipped in each. Either file replaced during a run,
  which fails and loses no reported order. Files that are links out of the folder, which are refused.
- An order of 5,000,000 steps (2 s with a repair), 300,000 pages (5 s for as many orders), and a list of
  200,000. Reentering those takes 0.25 s, but 22 s with `--cache 100`, where new orders take 3 s.

## 2027-01-09, of 8bb20a0

A second look at the same code, where the review above didn't go. Its bug is still open.

### Bug 1: an older log that was copied during a checkpoint silently overwrites newer orders
The log is copied just after a checkpoint has failed, and is put back by mistake a day later.

```sh
stray create shop
(ulimit -f 100; echo 'order mon: 200:0 = 100' | stray run shop)  # commits, then can't save the page
cp shop/pages.log old.log
echo 'order tue: 200:0 += 7' | stray run shop
cp shop/pages.log new.log
cp old.log shop/pages.log; stray dump shop
cp new.log shop/pages.log; stray dump shop
```

**The right answer:** the first dump reports that page 200 doesn't match the log, and the second prints
`200:0 = 107`. That's what happens if the copy is taken after a `crash` instead. NOTES.md says that an
older copy of either file is reported, unless the log's pages are still those in the data file, and
here they aren't. So this isn't gap 2 above, where the lost order had never reached the data file.

**What it did:** the first dump prints `200:0 = 100` and exits with 0, with no warning. It also
overwrites Tuesday's page in pages.db, so putting the right log back doesn't help: the second dump
fails with `page 200 isn't as it was last saved`. Tuesday's order is gone for good, and isn't listed.
- `stray dropped` does the same harm, and the next order sees 100 and is given number 2 again.
- So does such a log from another store of the same size, whose numbers then show up in this one.
- No fault is needed. A checkpoint that's killed leaves such a log, and so can a backup of a busy store.
  Of 100 copies taken during a loop of one-order runs, 26 took the store back silently when put back.

### Bug 2: a file that's replaced during a run loses reported orders, if the old one is kept
A file is moved aside and an identical copy takes its name, as with `cp --backup`. The folder stays put.

```sh
stray create shop
{ echo 'order a: 0:0 = 1'; sleep 1
  mv shop/pages.log kept; cp kept shop/pages.log
  echo 'order b: 1:0 = 2'; echo crash
} | stray run shop
echo 'order c: show 1:0' | stray run shop
```

**The right answer:** either b isn't reported and the run fails, or the last line is `committed 3 c: 2`.
An order is durable once `committed` is printed (README.md, and rule 5 in NOTES.md). The review above
found that replacing a file is safe, but that only holds if the old file is deleted.

**What it did:** it prints `committed 2 b`, and then `committed 2 c: 0`. Both runs exit with 0 and give
no warning. A real `kill -9` in place of `crash` loses b too.

With pages.db in place of pages.log, no crash is needed. The run reports both orders and exits with 0,
and then neither page 0 nor page 1 can be read (`isn't as it was last saved`). The only copy of both
orders is in `kept`, which the user takes for a spare.

### For the owner to decide
These carry on from the list above. NOTES.md allows the first two, and nothing speaks of the third.

9. **A cleanly stopped store is shut by the loss of its 53-byte log.** Delete pages.log, as a sweep of
   `*.log` would, or change one byte of it. Every page in pages.db is good, but no command reads them.
10. **`dump` stops at the first damaged page.** With one bad byte in page 1, it prints page 0 and fails.
    The good pages after it can't be dumped, and any other bad ones aren't named.
11. **A copy made with hard links isn't a store of its own.** After `cp -al shop snap`, an order in either
    leaves the page that it wrote unreadable in the other. If that run ends in `crash`, the order turns
    up in the other store with no warning.

### Tried, with nothing found
- 4,000 random stores that five earlier releases left in a crash, opened by this one. Each recovered, and
  its list could be reentered. In the 2,183 where both printed the same lines and made no repair before
  the crash, the dump and the list matched those of a store that this release had written.
- A real kill, or one of five errors, at each system call on files, streams or random bytes of a run with
  a repair and a reentry (2,172 runs). No reported order was lost, and none was left half made.
- Six callers running, crashing, creating and dumping one store at once, and 200 races to create one.
- Signals partway through a line, non-blocking pipes, a folder as input, a `create` that runs out of room,
  private file modes, a link within the folder, and a user's files that look like temporary ones.
- 5,000 repairs in one run (5 s), 3,000,000 orders with 525,748 dropped (6 s), a list of 108 MB (1 s and
  530 MB for each later run), a 500 MB line through a pipe, and 64 MB of noise after the log (1 s).
