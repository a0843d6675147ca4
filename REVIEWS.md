# Reviews

## 2027-01-08, of 1e7c99d
Tried through the running server: the herd's routes as a stranger and in each role, a token revoked in mid-request, repeated and racing writes, a killed and restarted server, time zones, odd names, numbers and dates, paging, yields of zero, the ticket's cases 1 and 5, the gaps below, and ten years of records for up to 1,500 cows. No data was lost, nobody got past a role, and the totals and days in milk were right.

Unless a case says otherwise, a cow was born on 2019-01-01 and calved on 2026-01-01, which is day 1. A weight is the day's, half at each milking.

### Bugs
**1. Weighing a sick cow alone before the herd's test hides her drop.**
- Input: A gives 30 kg on day 30, 15 on day 59 and 14 on day 60. B and C give 30 on day 30 and 29 on day 60. `GET /drops?as_of=2026-03-01`, which is day 60.
- Right answer: A is flagged, or at least still unchecked. She has lost 53% since the last herd test and the others 3%, and SPEC.md promises sudden drops for the morning's attention. Without day 59's weights she's flagged, at 53.3 against 3.3.
- The program: both lists are empty, so she looks checked and well. As of day 59 she's only `too_few_herdmates`, so she's never flagged. This follows README.md's rule for a drop, so the proofs allow it.

**2. With many weights on record, the herd's reports get 500 at random.**
- Input: 1,500 cows, each with ten yearly lactations of 311 days, weighed every 7 days and sampled every 30 (1.33 million weights, loaded as test/large_herd.py does). Eight requests each for `/rankings`, `/drops`, `/daughters/sires` and `/breeding-list`, one at a time, to the built program on four idle cores.
- Right answer: the report. Nothing limits how often a cow is tested, and the ticket asks for the breeding list in under three seconds on ten years' records for 1,500 cows.
- The program: 11 of the 32 got 500, "this needs more CPU time than a request's limit of 250 ms: ask for less at a time". A caller has no way to ask for less of today's report. The breeding lists that came took 3.7 to 5.3 s. With 300 such cows weighed daily, 24 of 32 failed, including every `/drops` and `/breeding-list`.
- With 1,500 weighed every 30 days the built program never failed, and the breeding list took 2.2 to 3.4 s. Under `stet run`, four of six reports failed on that herd too.

**3. Capitals matter in some Turkish and Greek names.** This is minor.
- Input: A is by `IŞIK`, and B by `Işık`, which is the same name. C and D have no sire. On days 30 and 300, A gives 36 kg and the others 30. Ask for the breeding list with `sire=Işık`.
- Right answer: A and B are both `related_to_sire`, by rule 12 and NOTES.md's "Capitals don't matter in a tag or a sire's name".
- The program: A is ranked first for her own sire, with `sire_known` true, and the sires' report lists him twice. Likewise the tag `Işık` gets 201 beside `IŞIK`, and `οδος` beside `ΟΔΟΣ`, where `éire` beside `Éire` gets 409.

### For the owner to decide
Each of these was seen, breaks no rule in README.md or NOTES.md, and could hurt.
- **Sick cows who are weighed together are their own herd.** Eight give 30 kg on days 30 and 60. Three are weighed on day 70, at 15 kg. Nobody is flagged or unchecked.
- **A fast slide is never flagged.** A gives 30, 26, 22.4 and 19.2 kg on days 60 to 63, while B and C stay at 30. She has lost 36% in three days, and is in neither list.
- **A cow who stays low loses her flag.** A gives 30, 15 and 14 kg on days 30, 60 and 90, and B and C give 30, 29 and 28. On day 90 she's in neither list.
- **Half of the herd can go unweighed unnoticed.** Of six cows last weighed on day 60, three are tested on day 300. The other three aren't listed.
- **Equal cows can be far more than "some points" apart.** Three follow one usual curve: 22 kg on day 5, a peak of 33, and 18.5 on day 305. The two who are tested every 30 days from day 5 score 113.9, and the one who's tested on just days 5 and 305 scores 75.6. A cow with 22 and 33 kg on days 5 and 65 scores 82.4 against two with 33 and 32 on days 45 and 105.
- **A sire who's typed two ways gets his own daughter ranked.** With one cow by `O'Man` and one by `O’Man`, as a phone types it, `sire=O'Man` excludes only the first, and `sire_known` is true. A doubled space does the same. A mistyped `?Sire=` excludes nobody, and only a null `sire_known` shows that.
- **The granddam isn't always scored as the ticket says** (the open question in NOTES.md). N, born on 2014-01-01, gives 36 kg on days 30 and 300, and G and B give 30. G and the heifer H are out of N's daughter, who never calved. H has `granddam_percent` 120.0 and `family_percent` 102.5. By the ticket so would G, but she has null and 100.0. Here the ticket and rule 10 can't both hold.
- **Drying off early costs nothing.** A cow who gave 33 kg and stopped on day 60 heads the rankings and the breeding list, over three who gave 30 kg for 300 days. One who gave 40 kg, but was first tested on day 80, is `no_scores`.
- **A forgotten stop is credited for years.** A cow who calved on 2021-01-01, and had one test of 30 kg, now has 2,199 days in milk and 65,970 kg.
