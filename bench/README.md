# Measurements
These times come from one machine, and are for native builds. The package's README.md says what they
mean for a user.

## Single calls
bench/main.stet measured these times for Int keys and values in random order:

| Entries | `put` | `get` | `rank` | `select` | `remove` | A step of a walk | Bulk load, for each |
|-|-|-|-|-|-|-|-|
| 1 million | 260 ns | 160 ns | 160 ns | 80 ns | 270 ns | 4 ns | 16 ns |
| 10 million | 550 ns | 380 ns | 390 ns | 230 ns | 500 ns | 6 ns | 11 ns |

## Whole callers
bench/loads.stet measured these:

| Caller | Steps | Time | Peak memory |
|-|-|-|-|
| A leaderboard of a million players | 2 million score changes | 4.6 s | 127 MB |
| An order book of 10,000 levels | 20 million edits | 1.4 s | Under 1 MB |
| A sliding window of a million timestamps | 20 million arrivals | 0.33 s | 17 MB |
| An index of five million keys | 5 million mixed calls | 2.2 s | 167 MB |

Half of the leaderboard's time goes in waiting for the Texts that its comparator reads.

## Memory after removals
Ten million Int entries were put and then removed in scattered order:

| Entries left | The process holds | For each entry left |
|-|-|-|
| All 10 million | 250 MB | 25 bytes |
| One in three | 250 MB | 75 bytes |
| One in ten | 110 MB | 110 bytes |
| One in a hundred | 52 MB | 520 bytes |

## The ready-made comparators
bench/comparators.sh measured adding 20,000 keys to a set, in random order, where the first field
decides:

| Key | `<` | `ascending` or `descending` |
|-|-|-|
| An Int | 2.4 ms | 2.4 ms |
| A Text | 5.8 ms | 5.8 ms |
| An Int and 20 short Texts | 3.5 ms | 3.7 ms |
| An F64 | 2.6 ms | 3.2 ms |
| An F64 and an Int | 3.1 ms | 3.8 ms |
| An F64 and a Text | 3.9 ms | 5.3 ms |
| A Text and an F64 | 6.4 ms | 8.7 ms |
| An F64 and 20 short Texts | 4.1 ms | 30 ms |
| An Int and 10 F64s | 3.6 ms | 6.9 ms |
| An Int and 1,000 F64s | 3.5 ms | 350 ms |

## Weights and moves
bench/weights.stet measured a map whose weight is its value beside a plain one, with calls in random
order. Differences of a tenth or so are noise.

| | 1 million, weighted | Plain | 10 million, weighted | Plain |
|-|-|-|-|-|
| `put` | 330 ns | 350 ns | 610 ns | 570 ns |
| `update` | 180 ns | 160 ns | 490 ns | 470 ns |
| `remove` | 320 ns | 290 ns | 640 ns | 570 ns |
| `count` | 290 ns | 330 ns | 950 ns | 830 ns |
| `total_between` | 740 ns | | 1,500 ns | |
| `total_by_rank` | 590 ns | | 1,400 ns | |
| `reach` with no bounds | 420 ns | | 940 ns | |
| `reach` with two bounds | 1,100 ns | | 2,300 ns | |
| Bulk load, for each | 16 ns | 12 ns | 15 ns | 11 ns |
| Peak memory | 31.7 MB | 31.4 MB | 315 MB | 311 MB |

The peak memory includes 8 bytes for each entry in the benchmark's own list of keys.

A `move` between random Int keys took about 1.0 us on a million entries and 1.8 us on ten million,
with or without weights.
