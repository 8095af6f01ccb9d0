# Notes

## Rules that must always hold
1. A fragment has every exposure that its parent had.
2. No exposure is ever erased.
3. A study never receives material that's known to have been altered, before it arrived, in a way
   that it forbids.
4. A parent's micrograms equal those of its fragments plus the recorded loss, whether it was divided
   in the vault, cut or returned.
5. A fragment is never promised or lent to two studies at once. One that awaits its cut is held by one
   plan, and lent to nobody.
6. A plan sends a fragment or a chip to gentle studies first, and doesn't spend more untouched material
   than it showed, if the masses on record are right, and cuts and labs keep to what was planned.
7. A lab sees and records only its own studies and loans, and only curators decide who gets what.
8. No write begins for a token that has been replaced.
9. Once a study that consumes has run, its return leaves nothing that counts as untouched.
10. A chain that's planned on a chip starts with a piece of its own, within the range shown, and never
    gets the rest of the fragment.
11. Only a curator can correct a mass, and never that of material that's promised or lent, except in
    the return that ends its loan. Every correction stays on record, with the mass before and after it.
12. No POST is accepted with a field of its body ignored.
13. A 409 for losing a race has the `code` that coming second would get.

## Other rules
README.md explains the words, and has the rules that a user needs first. These are the rest.

### Material
- An exposure that comes to light late is recorded, and reaches every fragment that came from that
  material. A study may have received one by then, and all the service can do is say so.
- A division is refused for an unknown fragment, then as `fragment_unavailable`, then for too many
  pieces (400), then as `divided`, and then as `unbalanced`.
- Names, a study's terms, recorded losses and treatments can't be edited, even to mend a mistake.

### Studies
- A study can forbid any exposure, including `split` and `residue`.
- A study's `min_ug` has to be more than its technique's loss, unless the technique consumes.
- Retiring a technique can't be undone. A new study of it gets 409 `retired` before its `min_ug` is
  compared with the technique's loss.

### Plans
- A plan only counts on an even share going on from a study that splits, but counts the whole fragment as
  spent if a later study alters any of it.
- A written plan is refused for its first chain that has a fault. A chain's fragment and chip are checked
  first, then that all its studies are available, and then that each would get what it needs.
- A draft can't be adopted once its figures no longer hold, or once another plan has one of its fragments
  or studies.
- A suggestion with `chips` aims at the most studies, then the least spending, then the fewest
  fragments cut. It keeps four rules:
  - It uses no chips unless it then serves more studies than it would without, or as many for less.
  - Each chip is the lightest on which its chain is accepted.
  - No chain takes a fragment whole where a chip off it would spend less.
  - No study is left out that would fit on one more chip, off a fragment that isn't used whole.
- If material changes during a suggestion's search, as when a mass is corrected, its chains are judged
  on the new figures, and refused as a written plan's would be. It also gets 409 `fragment_unavailable`
  if a fragment that it picked by itself has become `residue`. A curator's own plan may use residue.

### Chips and cuts
- A plan may take several chips off a fragment or use it whole, but not both. The rest of a fragment that
  gives chips isn't spent.
- A fragment awaits its cut until that's recorded, or until all the loans of its chips are canceled. Until
  then it can't be divided in another way, or planned again.
- A cut has an entry for every planned chip, even one whose loans are all canceled. Each chip goes to
  the first loan of its chain that's still planned, or else is free. A null cancels that chain's loans.
- A cut is recorded even if it lost more than its plan allowed, or if the fragment has been exposed
  since the adoption. Shipping then judges the chip as it really is.
- A cut is a division. So its chips count toward the 1,000 pieces, a mass of 0 gets 400, and if it
  leaves just one piece, that piece isn't marked `split`. Its chips are checked before its balance.

### Loans
- A return implies all of its technique's exposures, unless it says that the study didn't run. Those
  include `split` if the technique may return several pieces, even when only one comes back, and
  `residue` if it consumes.
- A grain can't gain mass on a loan, even under a coating. Labs report the asteroid material alone.
- A return is recorded even if it lost more, or came back in more pieces, than its technique allows.
  If that leaves the next study unsuited, shipping is refused until a curator cancels that loan. If
  nothing comes back, the rest of the chain is canceled.
- Of a return's heaviest pieces, the first that's listed goes on. The other pieces are free.
- A study whose loan is canceled, or is returned with `study_ran` false, is approved and waiting again.
- A loan that has been received can't be canceled, only returned.
- A shipment that's returned without a receipt keeps a null `received_at`, whether or not its material
  suited the study.
- A curator's report on a lent fragment counts in that loan's `spoiled_by` even after the receipt, since
  it doesn't say when the exposure happened.
- A curator's receipt with `before_treatments` leaves out the treatments on that loan, whoever recorded
  them, and they stay on the fragment. An exposure that's inherited, or that's also recorded outside
  that loan, still refuses it. The loan's own lab gets 403 for it, whatever the loan's status.

### Corrections
- A correction isn't a loss or a gain. It changes the registered mass, and leaves a grain as untouched as
  it was.
- Only its note marks a treatment as a correction. One that a curator or a lab writes with the same words
  looks alike, and changes no mass.
- A correction is refused for a mass that's out of range (400), then for an unknown fragment, then as
  `divided` or `fragment_unavailable`. After those, the mass that it already has gets 200, even for a piece.
- A loan's own lab gets 403 for a return with `corrected_mass_ug`, whatever the mass or the loan's status,
  and any other lab gets 404. A null is the same as leaving it out.
- A return's correction is listed after the treatment that its study implies. Like any correction it has
  no `loan_id`, so it isn't among the loan's treatments. A return whose study didn't run may have one too.

### Privacy and sizes
- Ids count up, so from its own a lab can tell how many studies, loans, treatments and fragments there
  are. Of what they say, it only sees the mass and the exposures of material that's promised or lent
  to it.
- A chain has at most 50 studies, a division or a return 1,000 pieces, and a grain a tonne. A name has 1 to
  100 characters, a study's title 1 to 200, and a treatment's note at most 2,000. Nothing limits a
  grain's fragments, or how much a lab adds, since curators choose who gets an account.
