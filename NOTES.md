# Notes

## Open questions for the owner
- **Is the day that milking stopped a day in milk?** Here it is. The family records the last day she was milked (`last_milked_on`), and both that day and her calving day count. Schemes that leave one out give one day fewer.
- **Is there one herd?** Here there is. Everyone with a token may read all of it, so a second farm needs its own database.
- **Are weights in kilograms?** Here they are.

## Rules that must always hold
1. No cow is credited with milk from before she calved, or after her milking stopped.
2. Her days in milk are counted exactly, and no day belongs to two of her lactations.
3. A test day is credited with what was weighed, and filling in never goes above or below her tests.
4. A cow is never compared with herself, only with herdmates of similar age and stage of milking.
5. A drop is flagged only when her milk really fell, and by clearly more than the herd's on the same day.
6. Only the family records cows, calvings and weights, only a tester records butterfat, and an adviser changes nothing.
