# Milk yield herd rankings

This is an HTTP service that helps a dairy family decide which cows to breed from. It keeps one herd's records in Postgres. The family records calvings and occasional milk weights in kilograms, and a tester adds butterfat results.

From those, the service totals each *lactation*, which is the time that a cow is milked after a calf. It ranks each cow against her *herdmates*, who are the other cows of a similar age and stage of milking. It also flags sudden drops in milk, compares the daughters of each sire and dam, and lists the cows to breed from.

## Running it
From the project's top, these commands build the server and start it on a development database, which is kept in data/. The last one waits until it's up.

    stet build
    export ADMIN_TOKEN=$(openssl rand -hex 16)
    kit/bin/with-database tmp/main &
    curl -s --retry 30 --retry-connrefused --retry-delay 1 127.0.0.1:8080/healthz

For a real herd, run tmp/main by itself, with DATABASE_URL naming an empty database on Postgres 14 or later, such as `postgres://farm@127.0.0.1/herd`. The server creates its own tables. It listens on 127.0.0.1:8080, unless you set HOST or PORT. FARM_TZ, such as `Europe/Dublin`, says when the farm's day begins, and is UTC if it isn't set. ADMIN_TOKEN signs in the first owner, who is account 1. To replace that token, change the setting and restart.

### An example
A cow needs 60 days of records and two herdmates to be ranked. So this enters three cows and Bess's young daughter, who get the ids 1 to 4. The three calve together, and are weighed on their 30th and 60th days, when they give 33, 30 and 27 kg.

    api() { curl -s -H "Authorization: Bearer $ADMIN_TOKEN" "127.0.0.1:8080$@"; echo; }
    api /cows --json '{"tag": "Bess", "born_on": "2019-01-01", "sire": "Duke"}'
    api /cows --json '{"tag": "Clover", "born_on": "2019-01-01", "sire": "Rex"}'
    api /cows --json '{"tag": "Daisy", "born_on": "2019-01-01"}'
    api /cows --json '{"tag": "Holly", "born_on": "2024-06-01", "dam_id": 1}'

    milk() {  # This takes a cow's id, and her kilograms at each milking.
      api /cows/$1/lactations --json '{"calved_on": "2026-01-01"}'
      for milking in 2026-01-30/morning 2026-01-30/evening 2026-03-01/morning 2026-03-01/evening; do
        api /cows/$1/weights/$milking -X PUT --json "{\"kg\": $2}"
      done
    }
    milk 1 16.5; milk 2 15; milk 3 13.5

In the rankings, Bess's 33 kg a day is 115.8% of her herdmates' 28.5. The answers are broken into lines here.

    api '/rankings?as_of=2026-03-01'

    {"as_of":"2026-03-01","by":"milk","ranked":[
      {"rank":1,"cow_id":1,"tag":"Bess","percent_of_herdmates":115.8,"lactation_id":1,
        "days_compared":60,"kg_per_day":33.00,"herdmates":2,"herdmate_kg_per_day":28.50},
      {"rank":2,"cow_id":2,"tag":"Clover","percent_of_herdmates":100.0,"lactation_id":2,
        "days_compared":60,"kg_per_day":30.00,"herdmates":2,"herdmate_kg_per_day":30.00},
      {"rank":3,"cow_id":3,"tag":"Daisy","percent_of_herdmates":85.7,"lactation_id":3,
        "days_compared":60,"kg_per_day":27.00,"herdmates":2,"herdmate_kg_per_day":31.50}],
      "unranked":[]}

The breeding list for the bull Rex excludes his daughter Clover. Holly has never calved, so she's ranked by her dam's score. Bess's own 60 days are still too few to move her far from 100.

    api '/breeding-list?as_of=2026-03-01&sire=Rex'

    {"as_of":"2026-03-01","by":"milk","sire_known":true,"ranked":[
      {"rank":1,"cow_id":4,"tag":"Holly","merit":104.0,"family_percent":104.0,
        "dam_percent":115.8,"granddam_percent":null,"sisters_scored":0,"lactations":[]},
      {"rank":2,"cow_id":1,"tag":"Bess","merit":101.4,"family_percent":100.0,
        "dam_percent":null,"granddam_percent":null,"sisters_scored":0,
        "lactations":[{"lactation_id":1,"days_compared":60,"percent_of_herdmates":115.8}]},
      {"rank":3,"cow_id":3,"tag":"Daisy","merit":98.7,"family_percent":100.0,
        "dam_percent":null,"granddam_percent":null,"sisters_scored":0,
        "lactations":[{"lactation_id":3,"days_compared":60,"percent_of_herdmates":85.7}]}],
      "excluded":[{"cow_id":2,"tag":"Clover","reason":"related_to_sire"}]}

To let someone else in, add an account and give them its token.

    api /accounts --json '{"name": "Tess", "role": "tester"}'
    api /accounts/2/token -X POST

## Routes
An account is an `owner`, `family`, a `tester` or an `adviser`. An owner is family too, and an adviser only reads.

| Route | Who | What |
|-|-|-|
| `GET`, `POST /accounts` | owner | `name`, `role` |
| `POST`, `DELETE /accounts/:id/token` | owner | Replaces or revokes the account's token. Account 1 gets 409 |
| `POST /cows`; `PATCH`, `DELETE /cows/:id` | family | `tag`, `born_on`, and optionally `name`, `dam_id`, `sire`, `left_on`, `do_not_breed_since` |
| `POST /cows/:id/lactations`; `PATCH`, `DELETE /lactations/:id` | family | `calved_on`, and `last_milked_on` once milking stops |
| `PUT`, `DELETE /cows/:id/weights/:day/morning` or `/evening` | family | `kg` |
| `PUT`, `DELETE /cows/:id/butterfat/:day` | tester | `percent` |
| `GET /cows`, `/cows/:id` | all | The cows |
| `GET /cows/:id/test-days` | all | Her results, as they were recorded |
| `GET /cows/:id/lactations` | all | Each lactation's days in milk, milk and fat |
| `GET /rankings` | all | The herd, best first, and why any cow couldn't be ranked |
| `GET /cows/:id/herdmates` | all | The herdmates behind her rank |
| `GET /daughters/sires` or `/dams` | all | Each parent's daughters against the rest of the herd |
| `GET /drops` | all | The cows to look at this morning, and those who couldn't be checked |
| `GET /breeding-list` | all | The herd by merit, heifers included, and why any cow is excluded |

| Parameter | What it does | Routes that take it |
|-|-|-|
| `as_of=2026-06-30` | Answers for an earlier day than today | `/rankings`, `/cows/:id/herdmates`, `/daughters/sires`, `/daughters/dams`, `/breeding-list`, `/drops` and `/cows/:id/lactations` |
| `by=fat` | Compares kilograms of fat in place of milk | `/rankings`, `/cows/:id/herdmates`, `/daughters/sires`, `/daughters/dams` and `/breeding-list` |
| `sire=Duke` | Names the bull. The answer's `sire_known` says whether any cow on record is by him | `/breeding-list` |
| `tag=Bess` | Finds a cow by her tag | `/cows` |
| `after=…` | Gives the rest of a list, if you pass it that list's `next` | `/accounts`, `/cows` and `/cows/:id/test-days` |

The *reports on the herd* are `/rankings`, `/cows/:id/herdmates`, `/daughters/sires`, `/daughters/dams`, `/breeding-list` and `/drops`. Each answers 400 to any parameter that it doesn't take, and names it in `field`.

## Names
Tags and sires' names are kept and shown as they were typed. Two are the same, as a tag, a tag to look up, a sire or the named bull, if they differ only in:
- capitals, including `ß` and `SS`, both small Greek sigmas, and `i`, `ı`, `İ` and `I` as one letter;
- whether an accent is typed with its letter or separately;
- straight or curly apostrophes (`'`, `‘`, `’`);
- the kind or number of spaces between words.

Any other difference makes another name. So `Éire` isn't `Eire`, and `Big Ben` isn't `BigBen`. A tag that another cow has gets 409.

## How it calculates
NOTES.md has the finer points.

### Totals
A test is a day on which both of her milkings were weighed. Each day in milk gets the yield on the straight line between the tests on either side. The first test stands for the days before it, and the last for those after. Butterfat is filled in the same way.

### Scores
- **Days to compare.** A lactation's days to compare run from calving to the earliest of its latest test, day 305 and, by fat, its latest butterfat result. A lactation with fewer than 60 is in no score, even if it has ended.
- **Herdmates.** A herdmate is another cow, with a lactation that began like hers and has at least nine tenths as many days to compare. If several do, the one that began closest to hers counts. Two lactations began alike if:
  - the cows calved within 365 days of each other;
  - the older was at most a quarter older at calving, where any age over five years counts as five;
  - and their first tests were at most 45 days apart in their own lactations. To compare fat, so were their first butterfat results.
- **Her score.** This is her average daily yield over her days to compare, as a percentage of her herdmates' over the same days of their own lactations. A herdmate who's a little behind her is averaged over the days that she has. She needs two herdmates.
- **Further along than the rest.** If a lactation has fewer than two herdmates, its days to compare are cut to the most that two other cows both have, each in a lactation that began like hers and has 60 days. Her herdmates are then found, and she's scored, over those days, which `days_compared` shows. Without two such cows nothing is cut. Each score makes its own cut, counting only the cows who are allowed as herdmates for it. As another's herdmate she keeps all her days.

### Rankings
Each cow who has calved and hasn't left is ranked by the score of her latest lactation with 60 days to compare. If she can't be, she's unranked for one of these reasons:
- `not_tested`, if she has no lactation that was tested for what's compared;
- `too_few_days`, if she has one, but none with 60 days;
- `too_few_herdmates`, if she has fewer than two;
- or `herdmates_gave_nothing`, if their yields were all 0, so that hers is no percentage of theirs.

### Daughters
A parent is listed with each daughter who has calved. Each of a daughter's lactations is scored as above, but that parent's other daughters aren't allowed as herdmates, and nor is the dam herself. A daughter gets the average of her lactations, and a parent the average of the daughters. Look at `daughters_scored` before trusting one.

### Breeding list
- **Family.** A cow's `family_percent` is 100, plus a quarter of (her dam's score − 100), plus an eighth of (her granddam's score − 100), plus the sum of each (sister's score − 100) divided by (number of sisters + 10). Her dam is scored without any of the dam's daughters as herdmates. Her granddam is her dam's dam, who's scored in the same way, and also without the cow herself, since a cow's own results must not change her `family_percent`. So a milking cow's `granddam_percent` can differ from a cousin's and from the dams' report, and is null if too few herdmates remain. A row shows those scores as `dam_percent` and `granddam_percent`. A dam or granddam who's unknown or has no score is null there, and adds nothing. Her sisters are her sire's other daughters who have a score in the sires' report. Relatives count even if they've left or are excluded.
- **Merit.** This is the weighted average of her lactations' scores and her `family_percent`. Each lactation is scored as for the rankings and weighs its days compared, and the family weighs 600. Both figures are worked from scores as they're shown, and rounded once to a tenth, with halves away from zero.
- **Who is ranked.** Each cow who has been born and hasn't left is ranked by merit, or excluded for the first of these that's true: `do_not_breed`, from her `do_not_breed_since` on; `related_to_sire`, if the bull is her sire, her dam's sire or her dam's dam's sire; `too_young`, under 365 days; and `no_scores`, if neither she, her dam, her granddam nor a sister has one. `do_not_breed_since` is a day from her birth to today, and null clears it.

### Drops
Here her herdmates are simply the other cows who were tested on the same day, and gave milk at an earlier test of that lactation. A *herd test day* is one on which more than half of the cows who were then in milk had a test.
- **A drop.** A test is a drop if it's at least 2 kg and 15% below her one before, and her fall passes the herd's by at least 15 percentage points. The herd's drop is the median of her herdmates', and there have to be two to judge it. Each test is also judged in that way against her latest earlier test of the lactation that was on a herd test day, as though she'd had none between.
- **Flags.** A cow is flagged by her newest drop that stands. If one test has two, the one against her test just before is shown. A drop stands until milking stops, a later test is no longer both 2 kg and 15% below that drop's `previous_kg`, or she has a test over 14 days after the drop that can be judged.
- **Unchecked cows.** A cow in milk is listed as `too_few_tests` until her second test, `too_few_herdmates` if her latest test can't be judged, and `half_weighed` if her latest weights lack a milking. She's `missed_test` if a herd test day came after her last weight of this lactation. She has a row for each reason, and may be flagged as well.

## Limits
These are known, and the owner has chosen to leave them.

**Drops**
- Sick cows who are weighed together are their own herd that day, so they aren't flagged until they're tested with the rest.
- A slide in steps of under 15% is never flagged if each step is on a herd test day, however fast it is.
- A cow who stays low loses her flag at a test over 14 days later, and one who's sick from calving is never flagged.
- Her drop and the herd's can cover different times, so her fall overnight may be set against theirs over months.
- A cow who missed the herd's peak can fall unnoticed, since the herd's drop is from that peak.
- Herdmates who were weighed between herd test days, and gave more, can raise the herd's drop and so hide a cow's.
- The herd's drop counts cows at every stage, so fresh cows can get a well cow flagged for her natural decline.
- If no more than half of the herd is tested on a day, the rest aren't listed as having missed it.

**Scores**
- Equal cows can score tens of points apart, by when their tests fell.
- One sick day at a first test stands for all the days before it.
- A herdmate who's up to a tenth behind is averaged over fewer days. As yield falls, that favors the herdmate by about 2%.
- Drying off early costs nothing once she has 60 days.
- A cow whose tests began late may have no herdmates, so one who's bought in milk may have no score until she calves again.
- The first cows to calve in a season can be compared with last year's herd, if that gives them two herdmates.
- A score has no upper bound, so two poor herdmates can make it, and her family's merit, as high as any number.

**Records**
- An evening and the next morning don't make a test. Both milkings have to be on one day.
- A forgotten stop is credited up to today, even for years.
- If a stop and the next calving were both missed, later results go into the old lactation. They all have to be deleted, the butterfat by a tester, and typed again once the dates are in.

**Requests**
- `/cows`, and a cow's `/lactations` and `/test-days`, ignore a parameter that they don't take. So `/cows/1/lactations?asof=2026-03-01` answers for today, as its `as_of` shows.

## What's proved
The proofs start from the records once they've been read from the database, and end at each report before it's written as JSON. They hold for any records, whenever a report is returned. They don't show that one always is, or how soon. Whether two spellings name the same sire is only tested, and every rule about a sire, a sister or the named bull relies on that.

- **Totals** have each day in milk exactly once, so nothing is credited before calving or after the recorded last day. Each day's milk and fat are filled in as described, to the nearest gram. A test day gets what was weighed, and no day is above her best test or below her worst.
- **Scores** have the days, the herdmates, the cut and the percentage that are described, in every report. So a cow is never her own herdmate, and has herdmates whenever two allowed cows began like her and have 60 days. She's never under 100 if no herdmate beat her, or over 100 if she beat none.
- **The rankings** list each cow who has calved and hasn't left once, and rank her exactly if her latest lactation with 60 days has a score. The herdmates that are shown for her are the ones that she was scored against.
- **The daughters' reports** name every parent of a cow who has calved, and no other, with each such daughter once. Daughters and parents are scored and averaged as described.
- **The breeding list** has each cow who has been born and hasn't left once, and no other. She's excluded for the first reason that's true, and ranked if none is, so a marked cow or one of the bull's close kin is never ranked. `sire_known` and every figure in a row are as described.
- **Her merit** is never above the highest, or below the lowest, of her lactations' scores and her `family_percent`. A granddam with no score makes no difference to her `family_percent`, and her own weights and butterfat never change it. The latter relies on the database's refusing to make a cow her own dam or granddam.
- **The order** is best first in the rankings, the breeding list and the lists of parents. A rank is one more than the number of cows above her, and ties on the breeding list are in order of id.
- **A cow is flagged,** once, exactly if she's in milk and has a drop that stands. Her row shows the newest, and the largest percentage comes first. Her milk really fell, and more than half of her herdmates fell at least 15 points less. If her latest test is a drop from her one on the last herd test day before it, she's flagged, whatever she gave between.
- **The unchecked list** has one row for each reason that's true of a cow in milk, and no other rows. A cow who's in neither list may still have lost milk, as "Limits" says.
- **Roles.** A route that asks for the family admits only the family and owners, and one that asks for a tester admits only testers. Those, and the routes that ask for an owner, run a second check of the caller's token.

## What's checked at run time
The database refuses any write that would overlap two of a cow's lactations, put one before her birth or after she left, leave a result outside its lactation, make a cow as old as her dam, mark her as not for breeding before her birth, or change the admin's account.

## What's only tested
These are covered by tests, and by no proof:
- Signing in, that each route asks for the right role, that only owners manage accounts, and that the second check of a token refuses one that was revoked.
- That equal cows score from 85 to 115, if their yields follow a straight line and their tests are at most 60 days apart. Real yields rise and then fall, so a cow whose tests miss her peak can score well below that.
- Saving the records, reading them as of a day, and passing each report the right ones. The proofs rely on that to give each cow once and in order of id, her lactations oldest first, only whole days as tests, and the last day that she was weighed. src/records.tests makes generated changes to the server and to a plain model, and compares every report.
- Which reason is given for an unranked cow.
- That the breeding list's scores for a dam, a heifer's granddam and a sister equal those that the daughters' reports show. Both are proved against one rule for an average score, but each states for itself which kin are left out.
- Which dates are accepted for a mark, and which names for a bull.
- Which spellings are the same name, and that no cow is given another's tag, even by requests at the same time. That check is the server's, so it doesn't cover rows that are loaded straight into the database.
- That a report on the herd refuses a parameter that it doesn't take.
- That no parent is listed twice, and the order of a parent's daughters.

`stet prove` checks the proofs, and `stet test --scripts` runs the tests. test/large_herd.py also compares the built server with a plain model, on ten years of monthly tests for 1,500 cows. Each report on those takes under a second. If all 1,500 were milked for the whole ten years, the slowest takes 2 to 4 s.

A report has no limit on its time or memory. test/many_weights.py asks for each on a herd that's weighed daily, in turn and then all at once. slow/big_herds.sh, which the gate doesn't run, does that for larger herds. With ten years of 1,500 cows weighed weekly, or of 300 weighed daily, each report takes about 2 to 6 s. With 1,500 weighed daily it takes under 20 s, and about 250 MB.
