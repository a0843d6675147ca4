# Reviews

## 2027-01-08, of 1e7c99d
Tried through the running server: the herd's routes as a stranger and in each role, a token revoked in mid-request, repeated and racing writes, a killed and restarted server, time zones, odd names, numbers and dates, paging, yields of zero, the ticket's cases 1 and 5, the gaps below, and ten years of records for up to 1,500 cows. No data was lost, nobody got past a role, and the totals and days in milk were right.

Unless a case says otherwise, a cow was born on 2019-01-01 and calved on 2026-01-01, which is day 1. A weight is the day's, half at each milking.

### Bugs
**1. Weighing a sick cow alone before the herd's test hides her drop.**
- Input: A gives 30 kg on day 30, 15 on day 59 and 14 on day 60. B and C give 30 on day 30 and 29 on day 60. `GET /drops?as_of=2026-03-01`, which is day 60.
- Right answer: A is flagged, or at least still unchecked. She has lost 53% since the last herd test and the others 3%, and SPEC.md promises sudden drops for the morning's attention. Without day 59's weights she's flagged, at 53.3 against 3.3.
- The program: both lists are empty, so she looks checked and well. As of day 59 she's only `too_few_herdmates`, so she's never flagged. This follows README.md's rule for a drop, so the proofs allow it.

**2. With many weights on record, the herd's reports get 500 at random.**
- Input: 1,500 cows, each with ten yearly lactations of 311 days, weighed every 7 days and sampled every 30 (1.33 million weights, loaded as test/large_herd.py does). Eight requests each for `/rankings`, `/drops`, `/daughters/sires` and `/breeding-list`, one at a time, to the built program on four idle cores.
- Right answer: the report. Nothing limits how often a cow is tested, and the ticket asks for the breeding list in under three seconds on ten years' records for 1,500 cows.
- The program: 11 of the 32 got 500, "this needs more CPU time than a request's limit of 250 ms: ask for less at a time". A caller has no way to ask for less of today's report. The breeding lists that came took 3.7 to 5.3 s. With 300 such cows weighed daily, 24 of 32 failed, including every `/drops` and `/breeding-list`.
- With 1,500 weighed every 30 days the built program never failed, and the breeding list took 2.2 to 3.4 s. Under `stet run`, four of six reports failed on that herd too.

**3. Capitals matter in some Turkish and Greek names.** This is minor.
- Input: A is by `IŞIK`, and B by `Işık`, which is the same name. C and D have no sire. On days 30 and 300, A gives 36 kg and the others 30. Ask for the breeding list with `sire=Işık`.
- Right answer: A and B are both `related_to_sire`, by rule 12 and NOTES.md's "Capitals don't matter in a tag or a sire's name".
- The program: A is ranked first for her own sire, with `sire_known` true, and the sires' report lists him twice. Likewise the tag `Işık` gets 201 beside `IŞIK`, and `οδος` beside `ΟΔΟΣ`, where `éire` beside `Éire` gets 409.

### For the owner to decide
Each of these was seen, breaks no rule in README.md or NOTES.md, and could hurt.
- **Sick cows who are weighed together are their own herd.** Eight give 30 kg on days 30 and 60. Three are weighed on day 70, at 15 kg. Nobody is flagged or unchecked.
- **A fast slide is never flagged.** A gives 30, 26, 22.4 and 19.2 kg on days 60 to 63, while B and C stay at 30. She has lost 36% in three days, and is in neither list.
- **A cow who stays low loses her flag.** A gives 30, 15 and 14 kg on days 30, 60 and 90, and B and C give 30, 29 and 28. On day 90 she's in neither list.
- **Half of the herd can go unweighed unnoticed.** Of six cows last weighed on day 60, three are tested on day 300. The other three aren't listed.
- **Equal cows can be far more than "some points" apart.** Three follow one usual curve: 22 kg on day 5, a peak of 33, and 18.5 on day 305. The two who are tested every 30 days from day 5 score 113.9, and the one who's tested on just days 5 and 305 scores 75.6. A cow with 22 and 33 kg on days 5 and 65 scores 82.4 against two with 33 and 32 on days 45 and 105.
- **A sire who's typed two ways gets his own daughter ranked.** With one cow by `O'Man` and one by `O’Man`, as a phone types it, `sire=O'Man` excludes only the first, and `sire_known` is true. A doubled space does the same. A mistyped `?Sire=` excludes nobody, and only a null `sire_known` shows that.
- **The granddam isn't always scored as the ticket says** (the open question in NOTES.md). N, born on 2014-01-01, gives 36 kg on days 30 and 300, and G and B give 30. G and the heifer H are out of N's daughter, who never calved. H has `granddam_percent` 120.0 and `family_percent` 102.5. By the ticket so would G, but she has null and 100.0. Here the ticket and rule 10 can't both hold.
- **Drying off early costs nothing.** A cow who gave 33 kg and stopped on day 60 heads the rankings and the breeding list, over three who gave 30 kg for 300 days. One who gave 40 kg, but was first tested on day 80, is `no_scores`.
- **A forgotten stop is credited for years.** A cow who calved on 2021-01-01, and had one test of 30 kg, now has 2,199 days in milk and 65,970 kg.

## 2027-01-08, of bb7e849
This looked where the review above didn't. Tried on the built program: a database that's down or that drops its replies to commits, idempotency keys across callers, two copies of the server racing, a new ADMIN_TOKEN, a dump and restore, an upgrade from 60ad63d, 40 reports at once, 16 writers at once, one core, odd patches and queries, correcting old records, cows at different stages, and more of the limits in NOTES.md. No data was lost or saved twice, and no race broke a rule.

Cases have the same defaults as above.

### Bugs
**4. A cow who calves a month before the others loses her whole record, so the worst cow is second to breed from.**
- Input: A, by Duke, calves on 2026-01-01 and gives 15 kg. Eleven others calve on 2026-02-01: S, also by Duke, gives 36 kg, and ten with no sire give 30. Each is tested on the 15th of every month that she's in milk, and last milked on 2026-10-31. `GET /breeding-list` and `GET /daughters/sires`.
- Right answer: A is last, and Duke is below 100. She gave half of what the others did in ten tests, and all of them have 257 days to set beside hers. SPEC.md promises fair rankings to breed from. If she calves on 2026-02-01 too, she's last at 86.0, and Duke scores 85.0.
- The program: A is second of twelve at 101.8, above the ten at 100.8, and Duke scores 120.0. Her row has no lactations, like a heifer's, and only `/rankings` says `too_few_herdmates`. She still counts as the others' herdmate. The season is over, so no later test of it can mend this.
- One more test does the same. A gives 15 kg on days 30 and 90, her sister 36, and two others 30. Weighing A alone on day 120, at 15 kg again, lifts her from last at 94.6 to second at 101.8.
- This follows README.md's nine tenths and the breeding list's ticket, which leaves out a lactation with no score, so the proofs allow it. The owner has accepted that such a cow is unranked in `/rankings`, but no ticket has a case of what that does to her merit or her sire.

### For the owner to decide
Each of these was seen, and could hurt.
- **The first to calve is compared with last year's herd.** Five cows all gave 24 kg in 2025, from 1 February to 31 October, and all give 30 in 2026. A calves on 2026-01-01 and the rest on 2026-02-01, and they're tested on each 15th. As of 2026-06-15, A scores 125.0 and heads both lists, and the rest score 100.0.
- **A missed calving is hard to put right.** A calved on 2025-01-01, and neither her stop on 2025-10-27 nor her calving on 2026-01-01 was entered. Her weights and butterfat of 2026-01-30 are accepted into the old lactation, which is credited through the dry months. The stop and the calving then both get 409, until every later result is deleted. The family can't delete the butterfat, and all of it has to be typed again.
- **Her drop and the herd's can cover different times.** All give 30 kg on days 30 and 60. B and C give 22 on day 180. A gives 22 on day 179 and 15 on day 180, and isn't listed: her 32% overnight is set against their 27% in four months. Unlike in bug 1, the fall is on the herd's own test day.
- **A cow who missed the herd's peak can fall unnoticed.** B and C give 25, 35 and 28 kg on days 10, 50 and 90. A gives 25 on day 10 and 17 on day 90, and is in neither list.
- **Fresh cows can get a well cow flagged.** A gives 30 kg on day 30 and 24 on day 120, as B and C do, and isn't flagged. Add three who calved on her day 81 and give 30 on her days 90 and 120, and she's flagged, at 20.0 against 0.0.
- **A cow who's sick from calving is never flagged.** A gave 30 kg last year, and gives 5 on days 30 and 60 while the others give 30. On day 60 she's in neither list.
- **One sick day at a first test stands for a month.** A gives 10 kg on day 30, and 30 on days 31 and 60. She's credited with 1,200 kg against her equals' 1,800, and scores 66.7.
- **An evening and the next morning never make a test.** A herd that's weighed that way for ten months has null totals, and every cow is `not_tested`.
- **Two poor herdmates make any score possible.** A gives 30 kg, and her only herdmates 0 and 3. She scores 2000.0, and her heifer's merit is 575.0.
- **More tags that can be taken twice,** beside bug 3's: `Straße` and `STRASSE`, and `Éire` with its accent as one character and as two. As sires' names, such pairs do match.
