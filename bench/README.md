# The benchmark
    stet build bench/main.stet -o tmp/bench
    tmp/bench            # every part
    tmp/bench winding    # just one

These times are for a Xeon at 1.9 GHz, with AVX-512. Each includes building the coil and writing its digits. No part needs more than 11 MB.

| Job | Digits | Four cores | One core |
|-|-|-|-|
| The demo's table | 1000 | 70 ms | 190 ms |
| Two loops | 1000 | 26 µs | the same |
| ln, K and E | 1000 | 38, 23 and 24 µs | the same |
| 50 layers of 100 turns | 1000 | 180 ms | 670 ms |
| 200 loops that all differ | 1000 | 29 ms | 110 ms |
| 40 layers of 500 turns | 17 | 4.5 ms | 10 ms |
| 1,500 loops that all differ | 17 | 5 ms | 15 ms |
| Pi | 1,000,000 | 5.6 s | the same |

`sh test/sheets.sh` gives the times for sheets.

| Job | Digits | Four cores | One core |
|-|-|-|-|
| 300 pairs of sheets | 1000 | 0.3 s | the same |
| A stack of 200 sheets | 17 | 0.3 s | 0.9 s |
| A sheet against 40 layers of 500 turns | 17 | 0.1 s | 0.3 s |
