# Notes
There are no open questions for the owner.

## Rules that must always hold
1. No cow is credited with milk from before she calved, or after her milking stopped.
2. Her days in milk are counted exactly, and no day belongs to two of her lactations.
3. A test day is credited with what was weighed, and filling in never goes above or below her tests.
4. A cow is never compared with herself, only with herdmates of similar age and stage of milking.
5. No score rests on fewer than 60 days, or on a day after that lactation's latest result for what's compared.
6. A lactation never goes without a score just because it's further along than its herdmates'.
7. A cow is flagged exactly when she has a drop that stands. In that drop her milk really fell, and by clearly more than the herd's on the same day. Weighing her between herd test days never hides her drop from one to the next.
8. A cow in milk who missed a herd test day is listed until she's weighed.
9. A cow's own weights and butterfat never change her `family_percent`.
10. A row's `family_percent` is worked from the `granddam_percent` that the row shows, and a granddam who's unknown or has no score makes no difference to it or to the merit.
11. A cow's merit is never above the highest, or below the lowest, of her lactations' scores and her `family_percent`.
12. Each cow in the herd is on the breeding list once. One who's marked, or whose sire, dam's sire or dam's dam's sire is the named bull, is never ranked there, however his name was typed.
13. Sires, the named bull, tags and looking up a tag all go by one rule for when two names are the same, and no cow is given a tag that another has.
14. Only the family records cows, calvings and weights, only a tester records butterfat, and an adviser changes nothing.
15. A token that has been revoked or replaced changes nothing, even by a request that was already open.
16. A report on the herd may take longer with more records, but it answers. Fifteen seconds is enough for ten years of 1,500 cows weighed weekly, or of 300 weighed daily.
17. No report on the herd ignores a query parameter.

## Other rules
**The service**
- Everyone with a token may read all of the herd's records, so a second farm needs its own database.
- A read that was already open when its token was revoked may still be answered.
- /healthz only says that the server is running. It answers 200 while the database is down.

**Records**
- A date has to be from 1900 to today. Unlikely ones are accepted: a cow may calve the day after she's born, be born years after her dam left, or be marked as not for breeding after she left. A correction that would put her birth after her mark gets 400.
- A milking is 0 to 100 kg and butterfat is 0 to 20%, each to two decimal places. For a milking that didn't happen, as with a cow who's milked once a day, record 0.
- A result for a day on which she wasn't in milk is refused. Sending one again replaces it, and butterfat may come before the weights.
- A cow's next calving is refused until her last lactation's stop is recorded.
- A cow or a lactation can be deleted only while no other record refers to it.

**Names**
- A tab or a line break between words counts as a space.
- A tag stays taken after its cow has left.
- Cows who were saved with tags that now count as the same keep them, and are all found by that tag. Such a tag can be retyped in another way, unless it would differ from the other's in no more than capitals. Once it's changed to another name, it can't be changed back.
- The sires' report spells a sire as his first daughter on record who has calved does.

**Totals and scores**
- Both her calving day and the last day that she was milked (`last_milked_on`) are days in milk.
- A lactation with no test has a total of null, and not 0. So has its fat, with no butterfat result.
- Each day's yield is rounded to a gram, and each percentage to a tenth before it's compared.
- The lactation that a cow is ranked by may be of any age, and she's ranked even while she's dry.
- A cow who has left still counts as a herdmate and as a daughter.
- If two of a herdmate's lactations began equally close to the cow's, the earlier counts.

**Drops**
- A drop is never measured across a calving. It's still listed on the last day that she's milked, and once it has ended it doesn't come back.
- If a herdmate had tests that the cow missed, the herdmate's drop is the larger of that over the same months and that since her own last test. If she was first tested during those months, they start at her first test.
- With an even number of other cows, the herd's drop is the larger of the middle two.
- Whether a test can be judged, for the unchecked list and for ending a drop, goes by her test just before it.

**Breeding list**
- `sire_known` counts even a cow who has left, or was born after the list's day.
- An empty `sire=` gets 400, since no sire can have that name. To name no bull, leave it out.
- A bull's own parents aren't recorded, so his dam and his sisters can be ranked for him.
