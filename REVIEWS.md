# Reviews

## 2027-01-08, at 49a86ba
I found two bugs, both in draws with limits, and none in draws without.

**What I tried,** through a caller that isn't committed:
- About 85,000 random studies of one to four traits, most with limits and under several caps, with the
  gaps and shares counted again outside the package. None panicked or broke a limit, a share or a cap.
- Among them, 20,000 pools that hold whole copies of the reference group. Each drew at least those
  copies, or as many as fit under its cap.
- Loosening limits, raising caps, reversing the records and changing seeds.
- 66,000 studies against a scratch copy whose search has no budget, to find sizes that were missed.
- Odd names in the report, odd edges in `Bands`, and a million records with up to 20 traits or 40,000 bins.

Below, `ax 12/790` is a combination with 12 reference records and 790 pool records. Its first letter is
the first trait's bin. Options are the defaults unless they're given.

### Bug 1: a small table can draw a tenth of what its limits allow, or fail, and a looser limit can cause it
The table is `ax 12/790, ay 2/40, az 7/20, bx 10/140, by 0/340, bz 8/1100, cx 11/490, cy 0/30, cz 0/50`,
with `:any_of` a, b, c and then `:neighbors` x, y, z.

| Limits | Drawn | Gaps |
|-|-|-|
| 0.04 and 0.05 | 2,113 | 1.8% and 0.02% |
| 0.045 and 0.05 | **227** | 0.1% and 4.9% |
| 0.02 and 0.05 | **227** | 0.1% and 4.9% |

Another is `ax 11/490, ay 9/0, az 17/300, bz 2/0, cx 1/60, cy 3/140, cz 7/10`, with `:neighbors` for both.

| Limits | Drawn | Gaps |
|-|-|-|
| 0.05 and 0.015 | 589 | 4.99% and 0.6% |
| 0.05 and 0.02 | **4** | 4.0% and 2.0% |
| 0.05 and 0.01 | **fails with `:over_limits`** | |

The right answer in every row is about the first row's size, or more. The package's own sample from the
first row is within the limits of the other two, and the same trait is the tighter in all three, so the
same merges are permitted. SPEC.md asks for the largest subset, and the ticket for limits said to "come
close". README.md allows that a larger sample may exist, but 4 isn't close to 589, and it warns of a
looser limit only "if it changes which trait is the tighter". The report says that a limit "kept the
sample from being larger", so the researcher has no reason to try again.

It's rare: 45 of the 66,000 studies fell more than 5% short, and 13 of those by more than half.

### Bug 2: a limit of 0 on the second trait takes minutes, where it takes 0.4 seconds on the first
Take 3,000 counties, `c` from 0 to 2,999, and two sexes, `x` of 0 or 1. Each combination has
`5 + (7*c + 3*x) % 61` reference records and `20 + (13*c + 50*x) % 293` pool records, which makes 209,899
and 995,556 in all. Each trait has one `:any_of` list of all its bins.

| Traits, in order, with their limits | Drawn | Time |
|-|-|-|
| county 0.05, sex 0 | 209,899 | **166 and 176 seconds,** in two runs |
| sex 0, county 0.05 | 209,899, with the same gaps | 0.4 seconds |
| county 0.05, sex 0.001 | 364,594 | 1 second |

It should take seconds. README.md gives a million records up to 20, and exact balance on sex is an
ordinary thing to ask for. A random table of 500 by 2 bins, with limits of 0.001 and 0, took 27.

### For the owner to decide
README.md or NOTES.md names each of these, so I don't count them as bugs. Each could hurt a user.
1. **With limits, a roomy cap can turn a good study into a failure.** Take
   `ax 3/44, ay 3/31, az 1/156, bx 1/30, by 0/39, bz 2/0`, where only a and b may merge, with limits of
   0.05 on both traits. It draws 185 with gaps of 0.3%, but caps of 50, 100 and 150 all fail with
   `:over_limits`, and the message doesn't mention the cap. This is wider than the open question in
   NOTES.md, since rounding isn't the cause: the 185 could be cut down by hand and stay within the
   limits. Should a capped draw be allowed to keep the merges of the uncapped one?
2. **Or it can draw far fewer than the cap.** `ax 1/101, ay 8/17, bx 8/9, by 3/173`, with `:neighbors`
   for both and limits of 0.03 and 0.02, draws 244 with no cap, and 25 with a cap of 200.
3. **With limits, a rare group can have no chance at all.** `a 600/3000, b 396/3000, c 4/3000`, with no
   merges, a limit of 0.05 and a cap of 100, drew no `c` for any of 500 seeds. With no limit it drew 206
   in all. A cap makes small samples, and so this, more common.
4. **A trait with no limit can lose all its balance once another has one.**
   `ax 45/10, ay 5/490, bx 45/10, by 5/490`, where both traits may merge and only the first has a limit,
   of 0.02, draws the whole pool, with a gap of 88% on the second.
5. **With no limits, the defaults can give a useless sample, and only its gap says so.**
   `a 100/4, b 0/1000`, which may merge, draws all 1,004 with a gap of 99.6%. And 2,000 `:any_of` bins of
   one reference record each, with 5 pool records in each of the first 1,000, draw 9 with a gap of 99.75%.

## 2027-01-08, second review, at 94d6399
I found one new bug, in draws with limits, and none in draws without. The code is as it was for the
review above, so its two bugs are still open. Tables are written as they are there.

**What I tried,** through callers that aren't committed. Nothing panicked.
- About 190,000 draws, mostly in pairs that differ in one thing: the order of a list, `:any_of` for
  `:neighbors`, a target size that's already met, or limits that the draw without them already meets.
- Acting on what the package says: setting the limits to the gaps in an `:over_limits`, and loosening
  the trait that's named as what stopped the sample, and then the one that isn't.
- 34 large tables shaped to be slow, with up to 100,000 bins. None took over about 3 seconds.
- Adding the package to a new program by `stet add`, running the README's two programs, and proving a
  claim there about another record type. Also the most extreme seeds and options, and the overlap
  between the samples of 40,000 consecutive seeds.

### Bug 3: with limits, the order of an `:any_of` list can cut the sample to a sixth, or make it fail
The table is `ax 12/70, ay 0/8, az 0/290, bw 11/40, bx 0/80, by 0/100, bz 20/80, cw 0/100, cx 17/150,
cy 15/10, cz 0/10`. The first trait has `:neighbors` a, b, c and a limit of 0.02, and the second has a
limit of 0.1.

| The second trait's `:any_of` list | Drawn | Gaps |
|-|-|-|
| w, y, x, z (and 15 other orders) | 632 | 0.1% and 9.96% |
| w, x, y, z (and 7 other orders) | **100** | 0.3% and 10% |

Another is `aw 17/0, az 10/80, bw 15/40, bx 0/30, by 0/70, bz 16/0, cw 6/0, cx 0/80, cy 0/70, cz 9/40`,
with `:any_of` and a limit of 0.05 for both traits.

| The lists | Drawn | Gaps |
|-|-|-|
| b, c, a and z, y, x, w | 19 | 4.9% and 4.7% |
| a, b, c and w, x, y, z | **fails with `:over_limits`** | |

The right answer in each second row is about the first row's size. `:any_of` permits "any of these bins
with any of the others", so both rows are the same study, and the package's own sample from the first
is an answer to the second. README.md allows that a larger sample may exist, but 100 isn't close to 632,
and nothing warns that this order matters. The report blames the second trait's limit.

This isn't bug 1 again: a scratch copy whose search has no budget also draws 100, and also fails.

It's rare. Reordering the lists once changed the size by over 20% in 12 of 10,655 small studies, and
10 of those were still short by that much with no budget. With 6 by 10 bins, 500 reference records and
a pool of 5,000, it changed the size by over 10% in 9 of 600.

### Another case of bug 1
`ax 17/0, ay 22/369, bx 0/247, by 17/117` has `:any_of` for both traits, and a limit of 0.03 on the
first. With 0.1 on the second it fails, and gives a closest gap of 0.2217. With 0.222 it **fails again,**
and now gives 0.22296. With 0.223 it draws 529, with a gap of 0.2204, which is within 0.222.

### For the owner to decide
Each of these follows from a rule or a warning in README.md or NOTES.md, but could hurt a user.
1. **With limits, permitting more merges can give a far smaller sample.**
   `ax 0/210, ay 17/200, az 15/0, bx 6/5, by 9/0, bz 19/290`, with `:neighbors` for both and limits of
   0.02 and 0.05, draws 569. Change the second list to `:any_of`, and it draws 8. The larger sample needs
   wider cells than the shortages alone call for. Milder cases are common: with 6 by 10 bins, `:any_of`
   for both drew over 5% fewer than `:neighbors` in 76 of 600 studies. Should a cell be allowed to stay
   merged in order to meet a limit?
2. **Limits that a sample already meets can shrink it.** `ax 0/105, ay 11/2, bx 7/4, by 0/252`, with
   `:neighbors` and then `:any_of`, draws 175 with no limits, and both gaps were under 0.22 for 8 seeds
   of 10. With limits of 0.22 it draws 7, since `bx` must then give all of its 4 records.
3. **The gaps in `:over_limits` aren't a safe guide to new limits.** `ax 6/122, ay 0/51, bx 2/335, by 5/0`,
   with `:neighbors` for both and limits of 0.02 and 0.01, fails with gaps of 0.038 and 0.115. Limits of
   0.05 and 0.15 then fail with a gap of 0.25, as the other trait is now the tighter. Limits of 0.12 and
   0.116 do give those gaps, but with 2 records, and the failure never says how small its closest sample is.
4. **A limit that's in the way may not be named.**
   `ax 13/0, ay 0/2, az 25/368, bw 4/83, bx 0/130, by 0/155, bz 21/1`, with `:any_of` for both and limits
   of 0.1 and 0.02, draws 67 and names only the first trait. Raising only the second limit, to 0.03, draws 527.
5. **A number that isn't put in `Bands` can take gigabytes.** With no limits, 20,000 reference records and
   a pool of 200,000, spread evenly over 3,000 `:any_of` bins and then 20,000 `:neighbors` (such as
   counties and dates of birth), took 1.3 GB. With 100,000 neighbors it took 6.2 GB.
