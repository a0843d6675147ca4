# Milk yield herd rankings

An HTTP service on Postgres for one dairy herd. The family records calvings and occasional milk weights in kilograms, and a tester adds butterfat. The service totals each lactation, ranks each cow against her herdmates, flags sudden drops, compares the daughters of each sire and dam, and lists the cows to breed from.

## Running it
Build it with `stet build`, and give it an empty database on Postgres 14 or later. It creates its own tables.

    export ADMIN_TOKEN=$(openssl rand -hex 16)
    DATABASE_URL=postgres://farm@127.0.0.1/herd FARM_TZ=Europe/Dublin tmp/main &

It listens on 127.0.0.1:8080, unless you set HOST or PORT. FARM_TZ says when the farm's day begins, and is UTC if it isn't set. ADMIN_TOKEN signs in the first owner, who is account 1. To replace that token, change the setting and restart.

    api() { curl -s -H "Authorization: Bearer $ADMIN_TOKEN" "127.0.0.1:8080$@"; echo; }
    api /cows --json '{"tag": "A1", "name": "Bess", "born_on": "2024-01-01", "sire": "Duke"}'
    api /cows/1/lactations --json '{"calved_on": "2026-01-01"}'
    api /cows/1/weights/2026-01-15/morning -X PUT --json '{"kg": 14.5}'
    api /cows/1/weights/2026-01-15/evening -X PUT --json '{"kg": 10.5}'
    api /lactations/1 -X PATCH --json '{"last_milked_on": "2026-01-20"}'
    api /cows/1/lactations    # 20 days in milk, and 500.00 kg
    api /accounts --json '{"name": "Tess", "role": "tester"}'
    api /accounts/2/token -X POST

## Routes
An account is an `owner`, `family`, a `tester` or an `adviser`. An owner is family too, and an adviser only reads.

| Route | Who | What |
|-|-|-|
| `GET`, `POST /accounts` | owner | `name`, `role` |
| `POST`, `DELETE /accounts/:id/token` | owner | Replaces or revokes the account's token. Account 1 gets 409 |
| `POST /cows`; `PATCH`, `DELETE /cows/:id` | family | `tag`, `born_on`, and optionally `name`, `dam_id`, `sire`, `left_on`, `do_not_breed_since` |
| `POST /cows/:id/lactations`; `PATCH`, `DELETE /lactations/:id` | family | `calved_on`, and `last_milked_on` once milking stops |
| `PUT`, `DELETE /cows/:id/weights/:day/morning` or `/evening` | family | `kg` |
| `PUT`, `DELETE /cows/:id/butterfat/:day` | tester | `percent` |
| `GET /cows`, `/cows?tag=A1`, `/cows/:id` | all | The cows |
| `GET /cows/:id/test-days` | all | Her results, as they were recorded |
| `GET /cows/:id/lactations` | all | Each lactation's days in milk, milk and fat |
| `GET /rankings` | all | The herd, best first, and why any cow couldn't be ranked |
| `GET /cows/:id/herdmates` | all | The comparison group behind her rank |
| `GET /daughters/sires` or `/dams` | all | Each parent's daughters against the rest of the herd |
| `GET /drops` | all | The cows to look at this morning, and those who couldn't be checked |
| `GET /breeding-list` | all | The herd by merit, heifers included, and why any cow is excluded. `?sire=Duke` names the bull, and `sire_known` says whether any cow on record is by him |

The last six take `?as_of=2026-06-30` for an earlier day. Rankings, herdmates, daughters and the breeding list take `?by=fat` to compare kilograms of fat in place of milk. The reports, from `/rankings` down, answer 400 to any parameter that they don't take, and name it in `field`. If a list has a `next`, pass that as `?after=` for the rest.

## Names
Tags and sires' names are kept and shown as they were typed. Two are the same, as a tag, a tag to look up, a sire or the named bull, if they differ only in:
- capitals, including `ß` and `SS`, both small Greek sigmas, and `i`, `ı`, `İ` and `I` as one letter;
- whether an accent is typed with its letter or separately;
- straight or curly apostrophes (`'`, `‘`, `’`);
- the kind or number of spaces between words.

Any other difference makes another name. So `Éire` isn't `Eire`, and `Big Ben` isn't `BigBen`. A tag that another cow has gets 409.

## How it calculates
- **Totals.** A test is a day on which both of her milkings were weighed. Each day in milk gets the yield on the straight line between the tests on either side. The first test stands for the days before it, and the last for those after. Butterfat is filled in the same way.
- **Rankings.** A lactation's days to compare run from calving to the earliest of its latest test, day 305 and, by fat, its latest butterfat result. Her average daily yield over those is given as a percentage of her herdmates' over the same days of their own lactations. A herdmate who's a little behind her is averaged over the days that she has. She needs two herdmates.
- **Too few days.** A lactation with fewer than 60 days to compare is in no score, as hers or as a herdmate's, even if it has ended. She's ranked by her latest that has 60. With none, she's unranked as `too_few_days`, or as `not_tested` if she has no lactation that was tested for what's compared.
- **Herdmates.** A herdmate is another cow who calved within 365 days of her, and has at least nine tenths as many days to compare in that lactation. Their first tests were at most 45 days apart in their own lactations, and to compare fat so were their first butterfat results. The older of the two was at most a quarter older at calving, and any age over five years counts as five.
- **Further along than the rest.** If a lactation has fewer than two herdmates, its days to compare are cut to the most that two other cows both have, each in a lactation that meets every other limit, including the 60 days. Her herdmates are then found, and she's scored, over those days, which `days_compared` shows. Without two such cows nothing is cut. Each score makes its own cut, counting only the cows who are allowed as herdmates for it. As another's herdmate she keeps all her days.
- **Drops.** A test is a drop if it's at least 2 kg and 15% below her one before, and her fall passes the herd's by at least 15 percentage points. The herd's drop is the median of the other cows who were tested that day and gave milk at an earlier test of that lactation (NOTES.md says which), and there have to be two to judge it. Each test is also judged in that way against her latest earlier test of the lactation that was on a herd test day, as though she'd had none between. A herd test day is one on which more than half of the cows who were then in milk had a test.
- **Flags.** A cow is flagged by her newest drop that stands. If one test has two, the one against her test just before is shown. A drop stands until milking stops, a later test is no longer both 2 kg and 15% below that drop's `previous_kg`, or she has a test over 14 days after the drop that can be judged.
- **Unchecked cows.** A cow in milk is listed as `too_few_tests` until her second test, `too_few_herdmates` if her latest test can't be judged, and `half_weighed` if her latest weights lack a milking. She's `missed_test` if a herd test day came after her last weight of this lactation. She has a row for each reason, and may be flagged as well.
- **Daughters.** Each lactation is scored as for the rankings, without that parent's other daughters, or the dam herself. A daughter gets the average of her lactations, and a parent the average of the daughters. Look at `daughters_scored` before trusting one.
- **Family.** A cow's `family_percent` is 100, plus a quarter of (her dam's score − 100), plus an eighth of (her granddam's score − 100), plus the sum of each (sister's score − 100) divided by (number of sisters + 10). Her dam is scored without any of the dam's daughters as herdmates. Her granddam is her dam's dam, who's scored in the same way, and also without the cow herself, since a cow's own results must not change her `family_percent`. So a milking cow's `granddam_percent` can differ from a cousin's and from the dams' report, and is null if too few herdmates remain. A row shows those scores as `dam_percent` and `granddam_percent`. A dam or granddam who's unknown or has no score is null there, and adds nothing. Her sisters are her sire's other daughters who have a score in the sires' report. Relatives count even if they've left or are excluded.
- **Merit.** This is the weighted average of her lactations' scores and her `family_percent`. Each lactation is scored as for the rankings and weighs its days compared, and the family weighs 600. Both figures are worked from scores as they're shown, and rounded once to a tenth, with halves away from zero.
- **Breeding list.** Each cow who has been born and hasn't left is ranked by merit, or excluded for the first of these that's true: `do_not_breed`, from her `do_not_breed_since` on; `related_to_sire`, if the bull is her sire, her dam's sire or her dam's dam's sire; `too_young`, under 365 days; and `no_scores`, if neither she, her dam, her granddam nor a sister has one. `do_not_breed_since` is a day from her birth to today, and null clears it.

## Limits
These are known, and the owner has chosen to leave them.

**Drops**
- Sick cows who are weighed together are their own herd that day, so they aren't flagged until they're tested with the rest.
- A slide in steps of under 15% is never flagged if each step is on a herd test day, however fast it is.
- A cow who stays low loses her flag at a test over 14 days later, and one who's sick from calving is never flagged.
- Her drop and the herd's can cover different times, so her fall overnight may be set against theirs over months.
- A cow who missed the herd's peak can fall unnoticed, since the herd's drop is from that peak.
- Herdmates who were weighed between herd test days, and gave more, can raise the herd's drop and so hide a cow's.
- The herd's drop counts cows at every stage, so fresh cows can get a well cow flagged for her natural decline.
- If no more than half of the herd is tested on a day, the rest aren't listed as having missed it.

**Scores**
- Equal cows can score tens of points apart, by when their tests fell.
- One sick day at a first test stands for all the days before it.
- A herdmate who's up to a tenth behind is averaged over fewer days. As yield falls, that favors the herdmate by about 2%.
- Drying off early costs nothing once she has 60 days.
- A cow whose tests began late may have no herdmates, so one who's bought in milk may have no score until she calves again.
- The first cows to calve in a season can be compared with last year's herd, if that gives them two herdmates.
- A score has no upper bound, so two poor herdmates can make it, and her family's merit, as high as any number.

**Records**
- An evening and the next morning don't make a test. Both milkings have to be on one day.
- A forgotten stop is credited up to today, even for years.
- If a stop and the next calving were both missed, later results go into the old lactation. They all have to be deleted, the butterfat by a tester, and typed again once the dates are in.

**Requests**
- `/cows`, and a cow's `/lactations` and `/test-days`, ignore a parameter that they don't take. So `/cows/1/lactations?asof=2026-03-01` answers for today, as its `as_of` shows.

## What's proved
The proofs start from the records once they've been read from the database, and end at each report before it's written as JSON. They hold for any records, whenever a report is returned. They don't show that one always is, or how soon. Whether two spellings name the same sire is only tested, and every rule about a sire, a sister or the named bull relies on that.

**Totals**
- No milk or fat is credited before calving, or after the recorded last day of milking. Days in milk are counted exactly, and the total that's shown has each of them once.
- A test day is credited with the milk that was weighed, and a day between tests is on the line between them, to the nearest gram. The first test stands for the days before it, and the last for those after. No day is above her best test or below her worst.
- A day's fat is that day's milk at that day's butterfat.

**Rankings**
- A cow's age at calving, her stage of milking and the yields that are compared follow from her records, as described above.
- Every lactation with at least 60 days to compare takes part, and no other does. A cow with no such lactation has no rank and no herdmates.
- No day is compared after that lactation's latest test or, by fat, its latest butterfat result.
- Her days are cut only if she has fewer than two herdmates, and then to the most that two other cows have. So if two other cows have 60 days and meet the other limits, she has herdmates, however far along she is. That holds for each score in the reports below too, among the cows who are allowed for it.
- Her herdmates are exactly the other cows within the limits above, over those days, each by the lactation that began closest to hers. She's never one of them, and the group that's shown is the one that she was scored against.
- Her score is her average as a percentage of theirs. It's never under 100 if no herdmate beat her, or over 100 if she beat none.
- Each cow who has calved and hasn't left is listed once, and is ranked exactly if her latest lactation with 60 days has a score. The best comes first, and a cow's rank is one more than the number with a higher score.

**Drops**
- A cow is flagged, once, exactly if she's in milk and has a drop that stands. The largest percentage comes first, and each row has the dates, weights and percentages of her newest such drop.
- If her latest test is a drop from her one on the last herd test day before it, she's flagged, whatever she gave between.
- The herd's drop is from the same day as hers, and never counts her. It's the median of all the other cows who were tested that day and have an earlier yield to compare, whether their milk fell or rose. They may be as few as two.
- A flagged cow's milk really fell, and more than half of those others fell at least 15 percentage points less.
- The unchecked list has one row for each of the four reasons above that's true of a cow in milk, and no other rows.

That doesn't show that a cow who's in neither list has kept her milk, as "Limits" says.

**Daughters**
- Every sire or dam of a cow who has calved is listed by name, with each such daughter once, and no other parent is. The best parent comes first.
- Each of a daughter's lactations is scored against all of her herdmates, except that parent's other daughters and, for a dam, the dam herself. So no cow is compared with herself here either.
- A daughter's score is the average of her scored lactations, and a parent's is the average of the scored daughters.

**Breeding list**
- Each cow who has been born and hasn't left is listed once, and no other is. She's excluded for the first reason that's true, and ranked if none is.
- A cow who's marked as not for breeding by the list's day is never ranked, nor is one whose sire, dam's sire or dam's dam's sire is the named bull.
- Every figure in a ranked row is worked out as "Family" and "Merit" say above. `sire_known` is true exactly if a cow on record is by the named bull.
- A row's `family_percent` is worked from the `granddam_percent` that it shows. With no score for her granddam, it's what her dam and sisters alone would give.
- A cow's own weights and butterfat never change her `family_percent`. That relies on the database's refusing to make a cow her own dam or granddam.
- Her merit is never above the highest, or below the lowest, of her lactations' scores and her `family_percent`.
- The best comes first, ties are in order of id, and a rank is one more than the number with a higher merit.

**Roles**
- A route that asks for the family admits only the family and owners, and one that asks for a tester admits only testers.
- A route that asks for the family, a tester or an owner runs a second check of the caller's token. That this check refuses a revoked token, and that each route asks for the right role, are only tested.

## What's checked at run time
The database refuses any write that would overlap two of a cow's lactations, put one before her birth or after she left, leave a result outside its lactation, make a cow as old as her dam, mark her as not for breeding before her birth, or change the admin's account.

## What's only tested
- Signing in, and that only owners manage accounts.
- That equal cows score from 85 to 115, if their yields follow a straight line and their tests are at most 60 days apart. Real yields rise and then fall, so a cow whose tests miss her peak can score well below that.
- Saving the records, reading them as of a day, and passing each report the right ones. The proofs rely on that to give each cow once and in order of id, her lactations oldest first, only whole days as tests, and the last day that she was weighed. src/records.tests makes generated changes to the server and to a plain model, and compares every report.
- Which reason is given for an unranked cow.
- That the breeding list's scores for a dam, a heifer's granddam and a sister equal those that the daughters' reports show. Each is proved against its own statement of the rule.
- Which dates are accepted for a mark, and which names for a bull.
- Which spellings are the same name, and that no cow is given another's tag, even by requests at the same time. That check is the server's, so it doesn't cover rows that are loaded straight into the database.
- That a report refuses a parameter that it doesn't take.
- That no parent is listed twice, and the order of a parent's daughters.

test/large_herd.py also compares the built server with a plain model, on ten years of monthly tests for 1,500 cows. Each report on those takes under a second. If all 1,500 were milked for the whole ten years, the slowest takes 2 to 4 s.

A report has no limit on its time or memory. test/many_weights.py asks for each on a herd that's weighed daily, in turn and then all at once. slow/big_herds.sh, which the gate doesn't run, does that for larger herds. With ten years of 1,500 cows weighed weekly, or of 300 weighed daily, each report takes under 5 s. With 1,500 weighed daily it takes under 20 s, and about 250 MB.
