# Notes

## Open questions
- **Which alterations matter?** The spec names air, coating and splitting. The service also knows
  resin, water, heat and radiation. A study can forbid any of them.
- **What is untouched?** Material with no exposure but `split`. A piece that was only broken off
  is as fresh as its grain was.
- **What if a lab returns a grain and has recorded no treatment?** It's taken to have had all of its
  technique's exposures, unless the lab says that it didn't run the study. Calling exposed material
  untouched is the worse mistake.
- **What if an exposure comes to light late?** It's recorded, and reaches every fragment that came
  from that material. A study may have received one by then, and all the service can do is say so.
- **Can a grain gain mass, as under a coating?** No, since the balance has only a loss. Labs report
  the asteroid material alone, in whole micrograms.

## Rules that must always hold
1. A fragment has every exposure that its parent had.
2. No exposure is ever erased.
3. A study never receives material that's known to be altered in a way that it forbids.
4. A parent's micrograms equal those of its fragments plus the recorded loss.
5. A fragment is never promised or lent to two studies at once.
6. A plan sends a grain to gentle studies first, and doesn't spend more untouched material than it
   showed, if the labs keep to their techniques.
7. A lab sees and records only its own studies and loans, and only curators decide who gets what.
