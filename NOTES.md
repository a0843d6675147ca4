# Notes

## Open questions for the owner
- Should weighing her herdmates between herd test days be able to hide a cow's drop? Her own extra weights can't (rule 16). But a herdmate's drop is still the larger of that over the same months and that since her own last test. So if half of the others were weighed between, and gave more than at the herd's test before, the herd's drop rises. The ticket asks for today's rule here, so it's kept.
- Should `/cows` and a cow's `/lactations` and `/test-days` refuse unknown parameters too? The ticket's "six reports" were taken to be the six of its case 5. So `/cows/1/lactations?asof=2026-03-01` still answers for today, as its `as_of` shows.

## Rules that must always hold
1. No cow is credited with milk from before she calved, or after her milking stopped.
2. Her days in milk are counted exactly, and no day belongs to two of her lactations.
3. A test day is credited with what was weighed, and filling in never goes above or below her tests.
4. A cow is never compared with herself, only with herdmates of similar age and stage of milking.
5. A cow is flagged exactly when she has a drop that stands. In that drop her milk really fell, and by clearly more than the herd's on the same day.
6. Only the family records cows, calvings and weights, only a tester records butterfat, and an adviser changes nothing.
7. A token that has been revoked or replaced changes nothing, even by a request that was already open.
8. A cow in milk who missed a herd test day is listed until she's weighed.
9. No score rests on fewer than 60 days, or on a day after that lactation's latest result for what's compared.
10. A cow's own weights and butterfat never change her `family_percent`.
11. Her merit is never above the highest, or below the lowest, of her lactations' scores and her `family_percent`.
12. Each cow in the herd is on the breeding list once. One who's marked, or whose sire, dam's sire or dam's dam's sire is the named bull, is never ranked there.
13. A granddam who's unknown or has no score makes no difference to a cow's `family_percent` or merit.
14. A row's `family_percent` is worked from the `granddam_percent` that the row shows.
15. A lactation never goes without a score just because it's further along than its herdmates'.
16. Weighing a cow between herd test days never hides her drop from one to the next.
17. A report may take longer with more records, but it answers. Fifteen seconds is enough for ten years of 1,500 cows weighed weekly, or of 300 weighed daily.
18. Sires, the named bull, tags and looking up a tag all go by one rule for when two names are the same. So a bull's close kin are never ranked for him, in whichever of its ways his name was typed, and no cow is given a tag that another has.
19. No report ignores a query parameter.

## Other rules
- There's one herd, and weights are in kilograms. Everyone with a token may read all of it, so a second farm needs its own database.
- Both her calving day and the last day that she was milked (`last_milked_on`) are days in milk.
- A read that was already open when its token was revoked may still be answered.
- A test day counts once both milkings are recorded. For a milking that didn't happen, as with a cow who's milked once a day, record 0.
- A lactation with no test has a total of null, and not 0. So has its fat, with no butterfat result.
- A cow's next calving is refused until her last lactation's stop is recorded.
- Unlikely dates are accepted: a cow may calve the day after she's born, or be born years after her dam left.
- A date has to be from 1900 to today. A milking is 0 to 100 kg and butterfat is 0 to 20%, each to two decimal places.
- A result for a day on which she wasn't in milk is refused. Sending one again replaces it, and butterfat may come before the weights.
- A cow or a lactation can be deleted only while no other record refers to it.
- A tag stays taken after its cow has left. A tab or a line break between words counts as a space.
- Cows whose tags matched only once the rule for names changed keep them, and are all found by that tag. Such a tag can be retyped in another way, unless it would differ from the other's in no more than capitals. Once it's changed to another name, it can't be changed back.
- The sires' report spells a sire as his first daughter on record who has calved does.
- A cow is ranked by her latest lactation with 60 days to compare, however old, and even while she's dry. One who has never calved isn't in the rankings, or listed as a daughter.
- A cow whose tests began late may have no herdmates within the 45 days, so one who's bought in milk may have no rank until she calves again.
- A herdmate who's up to a tenth behind is averaged over fewer days. As yield falls that favors the herdmate, by about 2%.
- A cow who has left isn't ranked, but still counts as a herdmate and as a daughter.
- A herdmate counts once, by her comparable lactation that began closest to the cow's, or the earlier of two that are as close.
- A parent whose daughters have no herdmates but each other has no score.
- A morning weight alone raises no flag. A drop is listed once both of that day's milkings are in.
- A drop is never measured across a calving. It's still listed on the last day that she's milked, and once it has ended it doesn't come back.
- If a herdmate had tests that the cow missed, the herdmate's drop is the larger of that over the same months and that since her own last test. If she was first tested during those months, they start at her first test.
- One more cow's weights can take a day past half of the herd. It's then a herd test day like any other.
- Whether a test can be judged, for the unchecked list and for ending a drop, goes by her test just before it.
- A herdmate has no drop on the day of a lactation's first test, or if she gave nothing before, so she isn't counted in the herd's.
- The unchecked list has a row for each reason, so a cow may be in it up to three times, and be flagged as well.
- With an even number of other cows, the herd's drop is the larger of the middle two.
- Each day's yield is rounded to a gram, and each percentage to a tenth before it's compared.
- `do_not_breed_since` may be after the day that she left. A correction that would put her birth after it gets 400.
- `sire_known` looks at every cow on record, even one who has left or was born after the list's day.
- An empty `sire=` gets 400, since no sire can have that name. To name no bull, leave it out.
- Only her dam's line is followed for `related_to_sire`. A bull's own parents aren't recorded, so his dam and his sisters can be ranked.
- /healthz only says that the server is running. It answers 200 while the database is down.
