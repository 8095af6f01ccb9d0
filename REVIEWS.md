# Reviews

## 2027-01-09, at 3e86431
One small bug. I found no lost data, unbalanced mass, erased exposure, panic or leak between labs.

**Tried,** on the built program:
- README.md's example, odd names, numbers and queries, and the routes as a stranger and as another lab.
- Repeats with an `idempotency-key`, including a suggestion's after its plan was adopted.
- Ten callers drafting, adopting, cutting, lending, exposing and correcting at random for 100 s, with
  the server killed five times. Masses, exposures, holds, corrections and the inventory all agreed
  afterward. About 1 write in 1,000 got 503 at that load, and competing adoptions deadlocked for a
  second at a time. Each got its answer when it was sent again.
- Size: suggesting or adopting for 5,000 studies takes 1 s or less. Adopting 5,000 loans on one grain
  takes 6 s, and its cut 5 s. A late exposure of 80,000 fragments takes 10 s.

### Bug: the loser of two adoptions can get "it already exists", with no `code`
**Input.** On a new database, register 300 grains, approve 1,000 studies (four in five gentle, and the
rest consuming), and adopt the suggestion that serves them. Straight after that, add a grain of 1,000 µg
and two approved studies that consume and ask 50 µg. Draft two plans, each sending that grain whole to
one of the studies. Have two curators adopt one each, at the same time.

**Right answer.** One gets 200, and the other 409 `fragment_unavailable`, as it does when they take
turns. README.md says that a request that a rule refuses gets 409 with a `code`.

**What it did.** In 19 tries of 20, in each of two runs, the loser got 409 `{"error": "it already
exists"}`. With one study on two grains it was 20 of 20, in place of `study_unavailable`. That names no
fragment or study, and reads as if the curator's own plan were already adopted, though it's still a
draft. Nothing is lent twice, and sending it again gets the right answer.

It comes and goes. The same races were answered rightly on a small database, and on this one 70 s
later. In the random runs, with over 1,000 grains, it was about 50 of 1,500 adoptions.

### For the owner to decide
README.md or NOTES.md names each of these, so they aren't counted as bugs. I tried them all.

1. **A mass can't be corrected once the grain has been to a lab.** The ticket asks for any free
   fragment, but whatever comes back is a piece, even from a gentle study. A grain entered as 9,000 for
   900 and returned as `[9000]` gets 409 `divided`, and its one piece gets 409 `unbalanced`. So does a
   piece of any division.
2. **A lab that finds the slip has to record a false mass.** Once a grain entered as 90 for 900 has been
   received, returning `[900]`, correcting it and canceling the loan all get 409. The loan only ends
   with figures that add up to 90, and the other 810 µg can't then be put back on that grain.
3. **A lab's slip in a return is final.** `{"pieces_ug": [], "loss_ug": 900}` for a gentle study gets
   200, and the whole grain is lost on the books, with no curator's say.
4. **A lab can mark material for good, long after its loan.** A lab whose shipment was canceled reported
   `air` after the grain had been divided in the vault, and all 900 µg stopped counting as untouched. Its
   note, `Mass corrected from 9000 to 900 micrograms.`, was listed word for word as a real correction's is.
5. **`study_ran: false` is taken on trust.** A grain that was received for a technique that exposes it to
   air, and returned that way, still counts as untouched.
6. **A suggestion can spend untouched material for nothing,** though it shows the figure. Without `chips`,
   it consumes a grain of 1,000,000 µg for a study that asks 1. And take heated grains of 200 and 100 µg,
   an untouched one of 5,000, and three studies of 150: A coats and forbids coating, B airs and forbids
   air, and C airs and forbids coating. It spends the 5,000, where B, C, A on the 200 spends nothing. That
   was the only miss in 400 small collections of that kind.
7. **A late exposure can be held off.** On a grain of 25,000 fragments it got 503 after 23 s while a
   curator kept writing, and took 3 s once that stopped.

## 2027-01-09, at 1a1898d
No new bug. I looked where the review above didn't. The code hasn't changed, so its bug and gaps stand.

**Tried,** on the built program:
- Upgrades. Random histories were begun on the builds at 2b4e605 and 9f6e8e5, and carried on by later
  builds, with drafts and loans open. Nothing was changed or stuck. Restoring from `pg_dump`, changing
  the database's time zone and changing `ADMIN_TOKEN` were fine too.
- Several copies. Three started at once on an empty database. Two shared a link to it that was cut 1,153
  times, often at a commit. Each of 979 writes that went to both with one `idempotency-key` was done
  once, and no write that was answered 201 was lost.
- Pairs of actions on one grain, raced across two copies from the draft to the return. All 2,184 races
  ended as taking turns would have. Two competing adoptions weren't among them.
- 3,000 suggestions with `chips`, of up to 300 studies, against a checker of my own. All kept NOTES.md's
  four rules and showed the right spending. Of the 2,000 small ones, an exhaustive search beat one (gap 12).
- Misspelled, null and repeated fields, odd Unicode, bad cursors, a key that's repeated with a replaced
  token, and 100 requests whose bodies never finish.
- Size: a suggestion with chips for 5,000 studies, and a late exposure 3,000 divisions deep, each take
  under 1 s. A cut that cancels 5,000 loans takes 4 s. Adopting 3,000 loans while a lab works takes under 1 s.

### For the owner to decide
README.md or NOTES.md names these too, and I tried them all. The numbers go on from the list above.

8. **An exposure that's reported with a receipt is dropped without a word.** A receipt with
   `{"exposures": ["air"], "note": "The seal was broken."}` gets 200 and records neither. The grain still
   counted as untouched, and was shipped to the next study, which forbids air. A return with `exposures`
   gets 400.
9. **A mistyped technique can't be mended or retired.** A digestion that's registered without
   `"pieces": 0` counts as gentle. A suggestion chained three of them on one grain and showed 0 spent, and
   the 200 µg that came back from the first counted as untouched. Labs can still choose that technique,
   and registering it properly under its name gets 409 `name_taken`.
10. **Canceling a shipment hands on a grain that may be at the lab.** That lab's receipt and return then
    get 409, and the next loan can be shipped at once, at the old mass. Masses that are sent with the
    cancellation get 200, and are ignored.
11. **`spoiled_by` can be empty for material that's known to be unfit.** After `air` is recorded on a
    grain that awaits its cut, neither the plan nor the loan shows it. The cut gets 201, and only the
    shipment is refused, once the grain has been broken. It's also empty if a lab records its receipt
    first, and then reports that the parcel came with air in it.
12. **With `chips`, a suggestion can still consume a large grain whole,** though it shows the figure. On
    one grain of 1,000,000 µg, a digestion of 50 spends 60. Add a *gentle* study that forbids `split`, and
    it spends 1,000,000, where two plans in turn would spend 60. And take untouched grains of 1,000,000
    and 1,000, and four studies: A asks 200, loses 3 and returns 2 pieces, B asks 100 and irradiates, and
    C and D ask 150 and 180 and consume. All but A forbid `split`. It serves three and spends 1,000,003,
    where A on the large grain and B, C on the small one serve three for 1,003.
