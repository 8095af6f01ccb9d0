# Grains From an Asteroid

This is an HTTP service on Postgres for the curators of an asteroid sample, who have a few hundred
grains and many labs that want them. It tracks how each loan changes a grain, and plans loans so that
one grain serves several studies, gentlest first. Each plan shows how much untouched material it would
spend before the curators commit to it.

## The words
**Material.** Every mass is a whole number of micrograms (µg).
- A *fragment* is one piece of the sample. A *grain* is a fragment as it was first registered.
- A *division* replaces a fragment with the *pieces* that were weighed, and records the rest of its mass
  as lost. Each piece is a new fragment. Curators can divide a fragment in the vault, and every return
  from a lab is a division too.
- An *exposure* is a change to material that can't be undone. The exposures are `air`, `coating`,
  `resin`, `water`, `heat`, `radiation`, `split` and `residue`. A piece inherits all of its parent's, and
  gains `split` if the division left several pieces. Whatever comes back after a study that consumes
  has `residue`.
- A *treatment* is a record that a fragment was exposed, with a note.
- Material is *untouched* if it has no exposure but `split`, and otherwise it's *altered*. Untouched
  material is *spent* when it's altered or lost.

**Studies.**
- A *technique* says which exposures it forbids and which it causes, the most that it loses, and the most
  pieces that it returns. It *consumes* if that's no pieces, and *splits* if it's several.
- A *study* is a lab's request to use a technique on at least a certain mass. A curator approves it.
- A study is *gentle* if its technique causes no exposure, loses nothing and returns one piece.

**Plans and loans.**
- A *chain* is the studies that one fragment or chip goes to, in order, with any gentle ones first. The
  material comes back to the curators after each study, and its heaviest piece goes on to the next.
- A *plan* is a set of chains, and has a *step* for each study. It's a *draft*, which reserves nothing,
  until a curator *adopts* it.
- A *chip* is a piece that a plan takes off a fragment, so that a chain gets only what it needs. A chain
  with no chip takes its fragment *whole*. The *cut* is the division that makes a fragment's chips.
- A *loan* is one step of an adopted plan. It's planned, shipped, received and then returned, unless
  it's canceled. Material is only lent in this way.
- A fragment is *held* while a loan that hasn't ended has it, or while it awaits its cut. An undivided
  fragment that isn't held is *free*.
- A loan's `spoiled_by` lists the exposures that its study forbids and its material is known to have.
  Once the lab has received it, the treatments on that loan are left out. It warns that a shipment will
  be refused, or that a study's results may be unsound.

## Running it
You need the Stet toolchain, and Postgres 14 or later installed. The example also needs bash, curl 7.82
or later, jq and openssl. Run these lines in the project's folder. They build the server and start it on
a database for development, which is empty the first time:

    stet build
    export ADMIN_TOKEN=$(openssl rand -hex 16)    # the first curator's token
    sh kit/bin/with-database tmp/main 2> server.log &
    until curl -sf -o /dev/null 127.0.0.1:8080/healthz; do sleep 1; done

These lines plan two studies, and take a grain to its first lab and back:

    api() { curl -s "127.0.0.1:8080$2" -H "Authorization: Bearer $1" ${3:+--json "$3"}; echo; }
    curator=$ADMIN_TOKEN

    api $curator /accounts '{"name": "Sendai", "role": "lab"}'
    lab=$(api $curator /accounts/2/token '{}' | jq -r .token)
    api $curator /grains '{"name": "A0001", "mass_ug": 900}'
    api $curator /grains '{"name": "A0002", "mass_ug": 80}'
    api $curator /techniques '{"name": "digestion", "forbids": ["coating"], "exposes": [], "pieces": 0}'
    api $curator /techniques '{"name": "imaging", "forbids": ["air"], "exposes": [], "pieces": 1}'

    api $lab /studies '{"title": "Amino acids", "technique_id": 1, "min_ug": 50}'
    api $lab /studies '{"title": "Porosity", "technique_id": 2, "min_ug": 20}'
    api $curator /studies/1/approve '{}'
    api $curator /studies/2/approve '{}'
    api $curator /plans/suggested '{"name": "Spring"}'    # images A0002, then digests it: 80 µg
    api $curator /plans/1/adopt '{}'

    api $curator /loans/1/shipment '{}'
    api $lab /loans/1/receipt '{}'
    api $lab /loans/1/treatments '{"exposures": ["air"], "note": "The glovebox leaked."}'
    api $lab /loans/1/return '{"pieces_ug": [60, 18], "loss_ug": 2}'
    api $curator /loans/2                                 # holds the 60 µg piece, with air and split
    api $curator /inventory

These go on to serve another digestion from a chip, and leave the rest of A0001 untouched:

    api $lab /studies '{"title": "Isotopes", "technique_id": 1, "min_ug": 100}'
    api $curator /studies/3/approve '{}'
    api $curator /plans/suggested '{"name": "Summer", "chips": true, "chip_loss_ug": 5}'
                                                          # a chip of 100 to 120 µg, which spends 125
    api $curator /plans/2/adopt '{}'                      # uncut_fragment_ids is [1]
    api $curator /fragments/1/cut '{"chips_ug": [112], "rest_ug": [785], "loss_ug": 3}'
    api $curator /loans/3/shipment '{}'                   # ships the 112 µg chip

Stop the server with `kill %1`. For real use, build it with `stet release`, and run `out/main` with
`ADMIN_TOKEN` set and `DATABASE_URL` naming a database. It makes its own tables, and listens on
127.0.0.1:8080 unless you set `HOST` and `PORT`.

## The API
Every request carries a curator's or a lab's token, as in the example. A list has `items`, and a `next`
to pass as `after`. A request that a rule refuses gets 409, with a `code` such as `forbidden_exposure`
or `unbalanced`. A write that's sent again with the same `idempotency-key` header is only done once,
apart from replacing a token.

A POST that's sent a field it doesn't take gets 400 `unknown_name`, and changes nothing. One that needs no
field takes no body or `{}`, and any other body that isn't a JSON object gets 400. In the tables, a field
marked ? may be left out. NOTES.md has the finer rules.

| Curators only | Body or query | |
|-|-|-|
| `POST /accounts` | `name`, `role` | The role is `lab` or `curator` |
| `GET /accounts` | | |
| `POST /accounts/:id/token` | | Replaces the account's token. For account 1, change `ADMIN_TOKEN` instead |
| `POST /grains` | `name`, `mass_ug`, `exposures`? | |
| `GET /fragments`, `/fragments/:id` | `grain`?, `divided`? | `loss_ug` is null until it's divided |
| `POST /fragments/:id/division` | `pieces_ug`, `loss_ug` | Divides a free fragment. With no pieces, it's written off |
| `POST /fragments/:id/cut` | `chips_ug`, `rest_ug`, `loss_ug` | Divides a fragment that awaits its cut. `chips_ug` has each planned chip's mass, in order, or null if it couldn't be made |
| `POST /fragments/:id/correction` | `mass_ug` | Corrects the mass of a free grain |
| `POST /fragments/:id/treatments` | `exposures`, `note`? | |
| `GET /fragments/:id/treatments` | | Lists its treatments, and those of its ancestors |
| `GET /inventory` | | Shows the untouched, altered and lost mass |
| `POST /techniques` | `name`, `forbids`, `exposes`, `loss_ug`?, `pieces` | `loss_ug` is the most that it loses, which is 0 by default, and `pieces` is the most that it returns |
| `POST /techniques/:id/retire` | | Frees its name, and a new study of it gets 409 `retired`. Its studies and loans carry on |
| `POST /studies/:id/approve`, `/decline` | | |
| `POST /plans/suggested` | `name`, `fragment_ids`?, `study_ids`?, `max_studies_per_fragment`?, `chips`? | Drafts a plan, by default from all that's free and approved, and with no chips. It leaves out `residue` that `fragment_ids` doesn't name. With chips, `max_studies_per_fragment` applies to each chain |
| `POST /plans` | `name`, `chains` of `fragment_id`, `chip_ug`? and `study_ids` | Drafts a plan of your own |
| `GET /plans`, `/plans/:id` | | Each has its `untouched_spent_ug`, and so has each step. `uncut_fragment_ids` lists what it holds that awaits a cut |
| `POST /plans/:id/adopt` | | Makes a loan of each step |
| `DELETE /plans/:id` | | Discards a draft |
| `POST /loans/:id/shipment`, `/cancel` | | |

| A lab for its own, or a curator for any | Body or query | |
|-|-|-|
| `GET /techniques` | | Includes those that are `retired` |
| `POST /studies` | `title`, `technique_id`, `min_ug`, `also_forbids`? | Only a lab can propose a study |
| `GET /studies`, `/studies/:id` | `status`? | A study is `proposed`, `approved`, `declined`, `withdrawn`, `scheduled` or `completed` |
| `POST /studies/:id/withdraw` | | |
| `GET /loans`, `/loans/:id` | `status`?, `plan_id`?, `study_id`?, `fragment_id`? | A loan is `planned`, `shipped`, `received`, `returned` or `canceled` |
| `POST /loans/:id/receipt` | `before_treatments`? | With true, a curator says that it arrived before anything recorded on this loan was done to it. A lab gets 403 |
| `POST /loans/:id/treatments` | `exposures`, `note`? | `GET` lists them |
| `POST /loans/:id/return` | `pieces_ug`, `loss_ug`, `study_ran`?, `corrected_mass_ug`? | No pieces means that it was consumed or lost. It needs a receipt first, unless `study_ran` is false. A lab gets 403 for `corrected_mass_ug` |

### Chips
Nobody can cut an exact mass, so a chip may weigh from its `chip_ug` up to that plus a margin, rounded
down. Both ways of drafting take `chip_margin_percent`, which is from 0 to 100 and is 20 by default. They
also take `chip_loss_ug`, the most that's lost in making each chip, which is 0 by default. Every plan
shows these two. A chip's steps show its `chip_ug`, and its number on that fragment as `chip`.

A fragment has at most 100 chips, which have to fit in it at their heaviest and with their losses.
Otherwise the plan gets 409 `too_many_chips`.

Adopting a plan cuts nothing. Until a curator records the cut, each loan of a chip has a null `fragment`,
and shipping it gets 409 `not_cut`. Its `spoiled_by` goes by the uncut fragment, so look there before you
cut. A cut gets 409 `wrong_chips` if it has the wrong number of entries, or a chip that's out of range.

### Correcting a mass
A curator can correct the mistyped mass of a free grain. The correction is listed among the grain's
treatments, with a note such as `Mass corrected from 9000 to 900 micrograms.` Sending the mass that it
already has records nothing. A fragment that's divided or used up gets 409 `divided`, and one that's held
gets 409 `fragment_unavailable`.

If a lab finds the mistake, a curator sends that loan's return with `corrected_mass_ug`. This records the
correction and balances the return against the new mass, or does neither. The chain's later loans are
canceled and their studies wait again, while the plan keeps the figures that it showed. With the mass
that the fragment already has, it's an ordinary return.

## Known limits
**What a lab reports is taken on trust, and is final.** No curator reviews it, and nothing can undo it.
- A return only has to add up. If a lab reports a whole grain as lost by mistake, it stays lost on the books.
- A lab can report a treatment at any time after the shipment, even once its loan is returned or
  canceled. That marks everything that has come of the fragment, for good.
- If a return says that `study_ran` is false, the technique's exposures aren't recorded. The material may
  then count as untouched though the lab did expose it.

**A canceled shipment goes on unweighed.** The next loan can be shipped at once at the old mass, even if
the parcel is still at the first lab, whose receipt and return are then refused. To record new masses or
a lost parcel, return the loan with `study_ran` false instead.

**A suggestion may spend more than it needs to,** so read its `untouched_spent_ug` before you adopt it.
- It serves as many studies as it can before it saves material. Without `chips`, it will consume a large
  grain for a study that needs 1 µg, if there's no other.
- Even with `chips`, one gentle study that forbids `split` can make it use a grain whole, and then consume
  that grain. Two plans in turn would spend only a chip.
- Its search is greedy, so it can miss a plan that serves more or spends less.

**Some mistakes can't be mended.**
- A piece's mass can't be corrected, since its parent would no longer add up. A new mass for one gets 409
  `unbalanced`, in a correction or a return. Chips are pieces, and so is whatever has come back from a lab.
  One that's lighter than recorded can be divided into one piece and a loss, but nothing helps one that's
  heavier.
- A technique's terms can't be edited. If you leave out its `loss_ug`, a technique that loses material may
  count as gentle. Retire it and register it again, though its studies keep the old terms.

**An empty `spoiled_by` doesn't always mean that all is well.** A loan that waits behind another lists
nothing until its turn, unless its chip is still to be cut. And if a lab records its receipt first, and
then reports that the parcel came with air in it, that counts as the lab's own doing.

**A write can get 503 while others compete with it,** and should then be sent again. Once a grain has
about 20,000 fragments, a late exposure on the whole grain gets 503 for as long as others are writing.

## What's proved, checked and tested
Some rules are proved for every input, some are checked by the database at every commit, and the rest
are only tested. `stet prove --thorough` checks the proofs, and `stet test --thorough --scripts` runs the
tests.

### Proved
These are proved of the functions that make the decisions.

*Masses and exposures*
- A division is accepted exactly when the pieces and the loss add up to the parent. Each piece has
  its parent's exposures and no others, but for `split` when there are several.
- Adding new exposures keeps all the old ones.
- When a study has run, its return adds just the exposures that plans expect of it. Those leave the
  material untouched only if the study doesn't consume it, and does no more than split it.
- Material passes a study's check exactly when it's heavy enough and has nothing that the study forbids.

*What a plan accepts and shows*
- Each study is shown the worst that may arrive: the studies before it do all that's expected of them,
  lose all that they may and split the rest evenly.
- A chain is accepted exactly when that worst case suits every study, nothing follows a study that
  consumes, and gentle studies come first.
- A chain is shown to spend nothing if its fragment is already altered. Otherwise it spends all of the
  fragment if a study consumes it or does more than split it, or else just the losses, up to its mass.
  Each step shows what it adds to the steps before it.
- A chip's chain goes by the same rules. The chip has its fragment's exposures and `split`, arrives at
  its lightest and is spent at its heaviest. If the fragment is untouched, the first step also spends
  `chip_loss_ug`.

*What then happens.* These two assume that the mass on record is right, that each lab keeps to its
technique, that the heaviest piece goes on, and that nothing else happens to the material, such as a leak:
- The material lasts to the end of the chain. Each lab gets at least the mass that was shown, and no
  exposure that wasn't. Together they spend no more untouched material than was shown.
- The labs also get what was shown from a chip of any mass in its range. If the cut lost no more than
  `chip_loss_ug` for that chip, they and the cut together spend no more than was shown for its chain.

*Cuts and suggestions*
- A cut's chips are accepted exactly when there's an entry for each, and each mass is in its range. The
  piece that's picked for a chip has the mass that was entered for it, and is neither another chip's nor
  part of the rest.
- Without chips, the planner places one study at a time. Of the places that it finds for a study, it
  picks one that adds the least spending. That doesn't make the whole plan the cheapest.

The proofs stop at those functions, and at one chain. These jobs are only tested: giving them the right
rows and saving their answers, handing on the heaviest piece, checking that a fragment's chips fit in
it, adding up a plan's chains or the inventory, and the rest of the planner, with or without chips.
All that's proved of corrections is that a return makes none unless its caller was let in as a curator.

### Checked by the database
The database refuses a commit that would break one of these, whichever route writes. Each table's rules
are in its own file in src/schema/.
- A parent's mass equals that of its pieces plus the loss. Pieces have their parent's exposures, and
  `split` if there are several.
- No exposure, treatment, fragment, technique, study or loan is erased.
- A mass only changes on a grain that's undivided until then, and that no loan or plan holds by the
  commit. That grain's latest treatment has to note the mass before and after.
- A study starts as proposed and forbids all that its technique does. Neither's terms can change.
- A retired technique stays retired and gets no new study. No two that are on offer share a name.
- A loan is only shipped or received with material that suits its study, and only shipped once the
  earlier loans of its chain have ended. A receipt with `before_treatments` leaves out that loan's own
  treatments, but not what's inherited or recorded outside it.
- A loan starts as planned, takes its steps in order, and keeps its study, its lab, its chip and its
  fragment.
- A loan is only returned without a receipt if its study goes back to waiting.
- A returned loan's fragment has been divided, and a completed study has left its exposures on it.
  If that study splits, each piece has `split`, even if there's only one. If it consumes, each has
  `residue`, unless it was returned before that exposure was added.
- No fragment or study is in two open loans, and a study is scheduled just while it's in one.
- A chip's chain starts with no fragment, and is first given a piece of the fragment that it was planned
  on, within its range. That fragment isn't divided while such a chain is left without a piece.
- No other plan starts a chain on a fragment that awaits its cut, or plans a chip off one that's lent.
- Exposures, statuses and roles are ones that the program knows, and masses are in its range.
- The admin has no stored token.

The database doesn't check a plan's figures, that a loan's fragment came from its own chain (apart from
a chip), or who made a change, so no other program should write to it.

### Only tested
- Tests check who may see and do what, including that only a curator corrects a mass. A lab has to get the
  same replies with and without another lab's study or note, apart from the ids of what it adds (see
  NOTES.md). Each write is also tried with a token that's replaced while its body is on the way.
- Generated histories for two labs test that the routes accept what they should. After each action, the
  server is compared with a model. That covers fragments, loans and their `spoiled_by`, the studies'
  statuses, the inventory and the techniques on offer. It also covers which plans, cuts, returns and
  corrections are accepted, what plans show and what's then spent.
- One test finds every POST by itself, and checks that it refuses a field that it doesn't take.
- Examples test which refusal comes first, the limits on names and notes, and that a suggestion leaves out
  `residue` unless it's named.
- A return, an adoption, a cancellation, a division, a cut and a correction are each tested to be done
  once, if they're sent again after a crash or a lost reply. The tests try most of the single faults in
  those, but not all.
- Competing writes are raced against each other. test/races.py does that on the built program, just after
  1,000 studies were scheduled, and checks that the loser gets the `code` that coming second would.
- test/collection.py takes 500 grains and 1,000 studies through the built program, and cuts 100 chips off
  one grain. The two scripts in slow/ are only run by hand. late_exposure.py exposes 10,000 fragments while
  others are written, and chips.py serves 1,000 studies from chips and cuts a grain that 5,000 loans await.

Each chain that the planner suggests is checked on every call, as a curator's would be. How good its
plans are is only tested. Without chips, it's tested to leave out no study that would fit into one of
its chains or onto an unused fragment, and to have no chain or single study that would spend less on an
unused fragment. Against an exhaustive search of 500 small collections, it serves fewer studies in 4 and
spends more in 68 others, or about 7% more in all. The test fails if those rise.

With chips, it's tested on thousands of small collections to keep the four rules that NOTES.md gives.
Against an exhaustive search of 300, it serves as many studies in all of them, spends more in 10 (1.3%
more in all), and cuts more fragments in 1 other. That test also fails if those rise.
