# Grains From an Asteroid

An HTTP service on Postgres for the curators of an asteroid sample. It tracks how each loan changes
a grain's condition, and chains approved studies so that one grain serves several, gentlest first.
Each plan shows how much untouched material it would spend, and may take chips off a grain so that
a study gets only what it needs.

## Running it
It needs Postgres 14 or later, and makes its own tables. Build it with `stet release`, and set
`DATABASE_URL` to an empty database's address. Then:

    export ADMIN_TOKEN=$(openssl rand -hex 16)    # the first curator's token
    out/main &                                    # on 127.0.0.1:8080, or HOST and PORT

Once it's listening, this takes a grain to its first lab and back:

    api() { curl -s "127.0.0.1:8080$2" -H "Authorization: Bearer $1" ${3:+--json "$3"}; echo; }
    curator=$ADMIN_TOKEN

    api $curator /accounts '{"name": "Sendai", "role": "lab"}'
    lab=$(api $curator /accounts/2/token '{}' | jq -r .token)
    api $curator /grains '{"name": "A0001", "mass_ug": 900}'
    api $curator /grains '{"name": "A0002", "mass_ug": 80}'
    api $curator /techniques '{"name": "digestion", "forbids": ["coating"], "exposes": [], "pieces": 0}'
    api $curator /techniques '{"name": "imaging", "forbids": ["air"], "exposes": [], "pieces": 1}'

    api $lab /studies '{"title": "Amino acids", "technique_id": 1, "min_ug": 50}'
    api $lab /studies '{"title": "Porosity", "technique_id": 2, "min_ug": 20}'
    api $curator /studies/1/approve '{}'
    api $curator /studies/2/approve '{}'
    api $curator /plans/suggested '{"name": "Spring"}'    # images A0002, then digests it: 80 µg
    api $curator /plans/1/adopt '{}'

    api $curator /loans/1/shipment '{}'
    api $lab /loans/1/receipt '{}'
    api $lab /loans/1/treatments '{"exposures": ["air"], "note": "The glovebox leaked."}'
    api $lab /loans/1/return '{"pieces_ug": [60, 18], "loss_ug": 2}'
    api $curator /loans/2                                 # holds the 60 µg piece, with air and split
    api $curator /inventory

This goes on to serve another digestion from a chip, and leaves the rest of A0001 untouched:

    api $lab /studies '{"title": "Isotopes", "technique_id": 1, "min_ug": 100}'
    api $curator /studies/3/approve '{}'
    api $curator /plans/suggested '{"name": "Summer", "chips": true, "chip_loss_ug": 5}'
                                                          # a chip of 100 to 120 µg, which spends 125
    api $curator /plans/2/adopt '{}'                      # uncut_fragment_ids is [1]
    api $curator /fragments/1/cut '{"chips_ug": [112], "rest_ug": [785], "loss_ug": 3}'
    api $curator /loans/3/shipment '{}'                   # ships the 112 µg chip

## The API
Masses are whole micrograms. The exposures are `air`, `coating`, `resin`, `water`, `heat`,
`radiation`, `split` and `residue`, which is on whatever comes back once a study that consumes has
run. A grain is a *fragment* with no parent, and each return or division replaces a fragment with new
ones. A field marked ? may be left out.

| Curators only | Body or query | |
|-|-|-|
| `POST /accounts` | `name`, `role` | The role is `lab` or `curator` |
| `GET /accounts` | | |
| `POST /accounts/:id/token` | | Replaces the account's token. For account 1, change `ADMIN_TOKEN` instead |
| `POST /grains` | `name`, `mass_ug`, `exposures`? | |
| `GET /fragments`, `/fragments/:id` | `grain`?, `divided`? | `loss_ug` is null until it's divided |
| `POST /fragments/:id/division` | `pieces_ug`, `loss_ug` | Splits or writes off a fragment that no loan or plan holds |
| `POST /fragments/:id/cut` | `chips_ug`, `rest_ug`, `loss_ug` | Divides a fragment that awaits its cut. `chips_ug` has each planned chip's mass, in order, or null if it couldn't be made |
| `POST /fragments/:id/correction` | `mass_ug` | Puts right the mistyped mass of an undivided grain that no loan or plan holds |
| `POST /fragments/:id/treatments` | `exposures`, `note`? | |
| `GET /fragments/:id/treatments` | | Includes those of its ancestors |
| `GET /inventory` | | The untouched, altered and lost mass |
| `POST /techniques` | `name`, `forbids`, `exposes`, `loss_ug`?, `pieces` | The most that it loses (0 by default) and returns. With 0 pieces it consumes |
| `POST /techniques/:id/retire` | | Frees its name, and a new study of it gets 409 `retired`. Its studies and loans carry on |
| `POST /studies/:id/approve`, `/decline` | | |
| `POST /plans/suggested` | `name`, `fragment_ids`?, `study_ids`?, `max_studies_per_fragment`?, `chips`? | Drafts a plan, by default from all that's free and approved, and with no chips. It leaves out `residue` that `fragment_ids` doesn't name |
| `POST /plans` | `name`, `chains` of `fragment_id`, `chip_ug`? and `study_ids` | Drafts a plan of your own |
| `GET /plans`, `/plans/:id` | | Each has its `untouched_spent_ug`, and so has each step. `uncut_fragment_ids` lists what it holds that awaits a cut |
| `POST /plans/:id/adopt` | | Makes a loan of each step |
| `DELETE /plans/:id` | | Discards a draft |
| `POST /loans/:id/shipment`, `/cancel` | | |

| A lab for its own, or a curator for any | Body or query | |
|-|-|-|
| `GET /techniques` | | Includes those that are `retired` |
| `POST /studies` | `title`, `technique_id`, `min_ug`, `also_forbids`? | Labs only |
| `GET /studies`, `/studies/:id` | `status`? | `proposed`, `approved`, `declined`, `withdrawn`, `scheduled` or `completed` |
| `POST /studies/:id/withdraw` | | |
| `GET /loans`, `/loans/:id` | `status`?, `plan_id`?, `study_id`?, `fragment_id`? | `planned`, `shipped`, `received`, `returned` or `canceled` |
| `POST /loans/:id/receipt` | `before_treatments`? | With true, a curator says that it arrived before anything recorded on this loan was done to it. A lab gets 403 |
| `POST /loans/:id/treatments` | `exposures`, `note`? | `GET` lists them |
| `POST /loans/:id/return` | `pieces_ug`, `loss_ug`, `study_ran`?, `corrected_mass_ug`? | No pieces means that it was consumed or lost. It needs a receipt first, unless `study_ran` is false. A lab gets 403 for `corrected_mass_ug` |

Either way of drafting also takes `chip_margin_percent` (0 to 100, and 20 by default) and `chip_loss_ug`
(the most that's lost for each chip, 0 by default), and every plan shows them. A chip may weigh from its
`chip_ug` up to that plus the margin, rounded down. A fragment has at most 100 chips, which have to fit in
it at their heaviest and with their losses, or the plan gets 409 `too_many_chips`. A chip's steps show
`chip_ug`, and `chip`, its number on that fragment. `max_studies_per_fragment` applies to each chain.
Shipping gets 409 `not_cut` until the cut, and a cut gets 409 `wrong_chips` if it has the wrong number
of entries or a chip that's out of range. Until the cut, each planned loan of a chip has a null `fragment`,
and lists in `spoiled_by` what the uncut fragment has that its study forbids. So look there before cutting.

A correction is listed among the grain's treatments, with a note such as `Mass corrected from 9000 to 900
micrograms.` Sending the mass that it already has records nothing. A fragment that's divided or used up
gets 409 `divided`, and one that's held gets 409 `fragment_unavailable`.

If a lab finds that a lent grain's mass was mistyped, a curator sends its return with `corrected_mass_ug`.
That records the correction and balances the return against the new mass, or does neither. The chain's
later loans are canceled and their studies wait again, while the plan keeps the figures that it showed.
With the mass that the fragment already has, it's an ordinary return.

A POST that's sent a field it doesn't take gets 400 `unknown_name`, and changes nothing. One that needs no
field takes no body or `{}`, and any other body that isn't a JSON object gets 400.

A list has `items`, and a `next` to pass as `after`. A request that a rule refuses gets 409, with a
`code` such as `forbidden_exposure` or `unbalanced`. A write that's sent again with the same
`idempotency-key` header is only done once, apart from replacing a token.

**Known limits:**
- A piece's mass can't be corrected, since its parent would no longer add up. A new mass for one gets 409
  `unbalanced`, in a correction or a return. Chips are pieces, and so is whatever has come back from a lab.
  One that's lighter than recorded can be divided into one piece and a loss. One that's heavier can't be mended.
- Once a grain has about 20,000 fragments, a late exposure on the whole grain gets 503 for as long as
  others are writing. Send it again when they stop.

## What's proved, checked and tested
**Proved,** of the functions that decide, for every input:

*Masses and exposures*
- A division is accepted exactly when the pieces and the loss add up to the parent. Each piece has
  its parent's exposures and no others, but for `split` when there are several.
- Adding new exposures keeps all the old ones.
- When a study has run, its return adds just the exposures that plans expect of it. Those leave the
  material untouched only if the study doesn't consume it, and does no more than split it.
- Material passes a study's check exactly when it's heavy enough and has nothing that the study forbids.

*What a plan accepts and shows*
- Each study is shown the worst that may arrive: the studies before it do all that's expected of them,
  lose all that they may and split the rest evenly.
- A chain is accepted exactly when that worst case suits every study, nothing follows a study that
  consumes, and gentle studies come first.
- A chain is shown to spend nothing if its fragment is already altered. Otherwise it spends all of the
  fragment if a study consumes it or does more than split it, or else just the losses, up to its mass.
  Each step shows what it adds to the steps before it.
- A chip's chain goes by the same rules. The chip has its fragment's exposures and `split`, arrives at
  its lightest and is spent at its heaviest. If the fragment is untouched, the first step also spends
  `chip_loss_ug`.

*What then happens.* These two assume that the mass on record is right, that each lab keeps to its
technique, that the heaviest piece goes on, and that nothing else happens to the material, such as a leak:
- The material lasts to the end of the chain. Each lab gets at least the mass that was shown, and no
  exposure that wasn't. Together they spend no more untouched material than was shown.
- The labs also get what was shown from a chip of any mass in its range. If the cut lost no more than
  `chip_loss_ug` for that chip, they and the cut together spend no more than was shown for its chain.

*Cuts and suggestions*
- A cut's chips are accepted exactly when there's an entry for each, and each mass is in its range. The
  piece that's picked for a chip has the mass that was entered for it, and is neither another chip's nor
  part of the rest.
- Without chips, the planner places one study at a time. Of the places that it finds for a study, it
  picks one that adds the least spending. That doesn't make the whole plan the cheapest (see below).

The proofs stop at those functions, and at one chain. These jobs are only tested: giving them the right
rows and saving their answers, handing on the heaviest piece, checking that a fragment's chips fit in
it, adding up a plan's chains or the inventory, and the rest of the planner, with or without chips.
Of corrections, it's only proved that a return makes none unless its caller was let in as a curator.

**Checked by the database at every commit,** whichever route writes:
- Masses balance. Fragments have their parents' exposures, and `split` if they have siblings.
- No exposure, treatment, fragment, technique, study or loan is erased.
- A mass only changes on a grain that's undivided until then, and that no loan or plan holds by the
  commit. That grain's latest treatment has to note the mass before and after.
- A study starts as proposed and forbids all that its technique does. Neither's terms can change.
- A retired technique stays retired and gets no new study. No two that are on offer share a name.
- A loan is only shipped or received with material that suits its study, and only shipped once the
  earlier loans of its chain have ended. A receipt with `before_treatments` leaves out that loan's own
  treatments, but not what's inherited or recorded outside it.
- A loan starts as planned, takes its steps in order, and keeps its study, its lab, its chip and its
  fragment.
- A loan is only returned without a receipt if its study goes back to waiting.
- A returned loan's fragment has been divided, and a completed study has left its exposures on it.
  If that study splits, each piece has `split`, even if there's only one. If it consumes, each has
  `residue`, unless it was returned before that exposure was added.
- No fragment or study is in two open loans, and a study is scheduled just while it's in one.
- A chip's chain starts with no fragment, and is first given a piece of the fragment that it was planned
  on, within its range. That fragment isn't divided while such a chain is left without a piece.
- No other plan starts a chain on a fragment that awaits its cut, or plans a chip off one that's lent.
- Exposures, statuses and roles are ones that the program knows, and masses are in its range.
- The admin has no stored token.

The database doesn't check a plan's figures, that a loan's fragment came from its own chain (apart from
a chip), or who made a change, so no other program should write to it.

**Only tested:**
- Who may see and do what, including that only a curator corrects a mass. Scenes with and without
  another lab's study or note check that a lab gets the same replies, apart from the ids of what it adds
  (see NOTES.md). Each write is tried with a token that's replaced while its body is on the way.
- That the routes accept what they should. Generated histories for two labs are compared with a model
  after each action: fragments, loans and their `spoiled_by`, the studies' statuses, the inventory,
  the techniques on offer, which plans, cuts, returns and corrections are accepted, what plans show and
  what's then spent.
- That every POST refuses a field that it doesn't take. The test finds the routes by itself.
- That a suggestion leaves out `residue` unless it's named.
- Races, and that a return, an adoption, a cancellation, a division, a cut or a correction is done once
  if it's sent again after a crash or a lost reply. The gate tries most of the single faults in those,
  but not all.
- That the loser of a race gets the `code` that coming second would. test/races.py races pairs of
  competing writes on the built program, just after 1,000 studies were scheduled.
- Size: test/collection.py takes 500 grains and 1,000 studies through the built program, and cuts 100
  chips off one grain. The gate doesn't run slow/. There, late_exposure.py exposes 10,000 fragments while
  others are written, and chips.py serves 1,000 studies from chips and cuts a grain that 5,000 loans await.

The planner is a greedy search, so a plan that serves more or spends less may exist. Each of its chains
is checked on every call, as a curator's would be. Without chips, it's tested to leave out no study
that would fit into one of its chains or onto an unused fragment, and to have no chain or single study
that would spend less on an unused fragment. Against an exhaustive search of 500 small collections, it
serves fewer studies in 4 and spends more in 68 others, or about 7% more in all. The test fails if
those rise.

With chips, it's tested on thousands of small collections to keep the four rules that NOTES.md gives.
Against an exhaustive search of 300, it serves as many studies in all of them, spends more in 10 (1.3%
more in all), and cuts more fragments in 1 other. That test also fails if those rise.
