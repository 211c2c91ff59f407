# Milking equipment parts finder
This is a TCP server that tells a dairy technician which spares to bring for one farm's milking machine. She chooses the machine, and sees only the parts that go with its serial number and its upgrades. The server follows discontinued parts to their replacements, kits and adapters, and makes a packing list from what's in stock. It then remembers what she fits, and puts the rest back on the shelf.

## Running it
Build the server, and start it on the example catalog:

    stet build
    TOKENS=mere:a-long-token-for-mere tmp/main --listen 127.0.0.1:9000 --catalog example/catalog.txt

Connect from another terminal with `nc 127.0.0.1 9000`, and type what follows each `>`. A reply is some indented rows, and then a line with `OK …` or `ERR reason …`. Here Mere stocks the shelf, records a farm and its machine, and takes the parts to service two pulsators. She records what she fits, and returns what's left.

    OK milking equipment parts finder, LOGIN to begin
    > LOGIN a-long-token-for-mere
    OK kia ora mere
    > RECEIVE PK-20 6
    OK 6 x PK-20 Pulsator service kit
    > RECEIVE OR-7 40
    OK 40 x OR-7 O-ring
    > NEWFARM rimu Rimu Downs
    OK rimu Rimu Downs
    > FARM rimu
    OK rimu Rimu Downs
    > INSTALL shed ROTARY-50 1500
    OK shed ROTARY-50 serial 1500
    > MACHINE shed
    OK shed ROTARY-50 serial 1500
    > OPEN bail:7-8/pulsator
      diaphragm: 4 x PD-10 Rubber diaphragm (discontinued)
      seal: 6 x OR-7 O-ring
      spring: 2 x PS-10 Steel spring (discontinued)
    OK /bail:7-8/pulsator
    > FIND diaphragm
      has 4 x PD-10 Rubber diaphragm (discontinued)
        use PD-20 Silicone diaphragm, 0 in stock
          comes in PK-20 Pulsator service kit, 6 in stock
    OK /bail:7-8/pulsator/diaphragm
    > ORDER
    OK 0 places on the order
    > ADD diaphragm
    OK 1 place on the order
    > ADD seal
    OK 2 places on the order
    > PACK
      bring 2 x PK-20 Pulsator service kit
      fit 6 x OR-7
      fit 4 x PD-20 for PD-10
      spare 2 x PS-20 Stainless spring
    OK 2 to bring, 0 short
    > TAKE
    OK taken, 2 to bring, 0 short, job 1
    > JOB 1
      fit 4 x PD-20 at /bail:7-8/pulsator:1/diaphragm:1-2
      fit 6 x OR-7 at /bail:7-8/pulsator:1/seal:1-3
      van 2 x PK-20 Pulsator service kit
    OK 10 to fit, 0 short
    > DONE 1 bail:7
    OK fitted 5, 5 to fit, 0 short
    > FIT diaphragm PD-20
    OK fitted 4 x PD-20 at /bail:7-8/pulsator/diaphragm
    > RETURN 1
      van 3 x OR-7 O-ring
      van 2 x PS-20 Stainless spring
    OK returned 5
    > LIST
      diaphragm: 4 x PD-20 Silicone diaphragm
      seal: 6 x OR-7 O-ring
      spring: 2 x PS-10 Steel spring (discontinued)
    OK /bail:7-8/pulsator

HELP lists all the commands, and QUIT hangs up.

TOKENS has a `name:token` pair for each technician, with commas between. Tokens travel as plain text, so use a private network or a tunnel. Guesses from there aren't slowed, so make each token from 16 random bytes.

Farms, machines, fittings, jobs and stock are saved in data/, or in the folder that `--data DIR` names. Back that up before you move to a newer build, since an older one may not open it afterward. The catalog is read as the server starts, so restart it to load a new one.

## The words that are used here
- The *catalog* is the maker's list of what each model of machine is made of. A *part* is sold and fitted whole, an *assembly* is a group of parts that isn't, and a *kit* is a box of parts. An *adapter* is a part that another one needs in order to go on.
- An *upgrade* is a named change to a machine, such as `vsd`, that alters which parts the catalog gives it.
- A *position* is a named spot in a model, an assembly or a part, such as `pulsator`. The *listed* part is the one that the catalog puts there.
- A *unit* is one physical part or assembly in a machine. Its *path* numbers every step down to it, as in `/bail:7/pulsator:1`.
- A *place* names one or more units. `bail:7/pulsator` is one pulsator, `bail:1-10/pulsator` is ten, and `bail/pulsator` is all of them. A place starts from the one that she has opened, which is `.`, or from the top of the machine if it begins with `/`.
- A part's *options* are the parts that may be fitted in its place on this machine.
- A *piece* is one spare part, loose or in a kit. A *fitting* is the record that a piece has gone on a unit.
- A *lookup* is a LIST, an OPEN or a FIND.
- A *job* follows what one TAKE took off the shelf, until RETURN ends it. Its *van* holds what hasn't been used.

## Using it
[NOTES.md](NOTES.md) has the finer rules, and the largest sizes that are allowed.

### Ordering
ORDER begins an order, and ADD puts a place on it. Ordering an assembly orders every part in it. PACK shows a packing list, and TAKE takes that list off the shelf.

In a packing list, the `bring` rows are all that comes off the shelf. The `fit`, `adapter` and `spare` rows say what those pieces are for, and `short` rows name the installed parts that there's nothing for today. A kit stays behind, even if it's old stock, when the list's other kits have spare pieces for all that it would supply. Those may be kits of the same number.

### Recording a fitting
`FIT place number` records that this part has gone on every unit at the place, and later lookups show it there.

UNFIT takes back the latest FIT of each unit at a place, and brings back what was recorded there just before. It keeps one *step back* for each unit, so a second UNFIT puts the listed part there.

A fitting that was made inside a part is hidden while UPGRADE or DOWNGRADE has put another part in that one's place. It comes back with its part, unless its own place has been fitted since.

### Jobs
Every TAKE starts a job, in which each ordered unit is *waiting* for one of the list's pieces, or is *short*. Anyone may use these, without choosing a machine:

| Command | Does |
|-|-|
| `JOBS` | Lists the open jobs, each with its farm, its machine and who took it. |
| `JOB job` | Shows which piece goes where, what's stale, what's short, and the `van` rows that RETURN would show now. Its places can be given to ADD and DONE. |
| `DONE job [place]` | Records each waiting unit's piece at or inside the place, as FIT would, outer parts first. The place is read from the machine's top, and is `/` by default. If one of those units is stale, it answers `ERR stale` with that unit's place, and records nothing. |
| `RETURN job` | Puts what's unused back on the shelf, and ends the job. A kit that the server counts as opened goes back as its unused pieces, and any other goes back whole. |

A waiting unit's *share* is its piece and its adapters. It's *stale* while its place is gone, its piece is no longer an option there, or its share lacks that piece or an adapter that's now needed. JOB then shows `stale` in place of `fit`, and still counts it as "to fit". FIT pays no heed to that.

Any fitting, by DONE or FIT, *settles* the units at or inside it in every open job, and they're no longer shown. DONE uses up its job's pieces, and any fitting uses up only the adapters that the machine needs at that time.

FIT first uses each unit's own piece, from the oldest job that was waiting to fit it there. For each other unit, in the order of their paths, it uses one from the machine's oldest open job that has one, unless an open job has already used one on that unit. The adapters come from the same van, as far as it has them. In a van, pieces that no unit is waiting for go first, and then the waiting unit that was served last loses its own. The server can't tell where a piece really came from, so **a piece from elsewhere is counted as the van's**. RECEIVE the one that's left over after RETURN.

UNFIT undoes all of this while the job is open, and never changes the shelf. A machine can't be retired until its jobs have been returned.

There's no limit on open jobs but the server's memory. A job is saved with the path of each of its units, and one change may write 64 MB, so TAKE gets `ERR not_saved` if those come to more. The largest order fits while its paths average under 300 bytes. A piece that's fitted on another unit is saved with that unit's path too, which counts toward the 64 MB of that FIT, and of each later change to the job. DONE is held to FIT's limits, which NOTES.md lists.

A place has at most 32 steps, but ordering an assembly can reach units that are deeper. Such a unit may be taken, and JOB shows it, but it can't be fitted. ADD, FIT and DONE refuse its place, and DONE of a place around it gets `ERR stale` if it would have to fit that unit.

### Correcting a serial number
`SERIAL 1600` corrects the chosen machine's serial number, and answers as UPGRADE does: `OK shed ROTARY-50 serial 1600 with vsd`. Every connection then goes by that number. The machine keeps its name, model, upgrades, fittings with their steps back, and open jobs. Her open place and her order stay, but a list that was packed for another number gets `ERR stale` from TAKE. Giving the number that the machine already has is OK, and changes nothing.

A SERIAL that's refused changes nothing:

| Refusal | When |
|-|-|
| `ERR usage` | It isn't given just one number, in digits, up to 999999999999. |
| `ERR choose_machine` | No machine is chosen. |
| `ERR no_machine` | The chosen machine has been retired. |
| `ERR wrong_serial` | The model wasn't made with that number. |
| `ERR fitting_in_way` | With that number, a fitting on record would have no place, or lookups would stop showing it. The reply names one such place. |
| `ERR not_saved` | It couldn't be saved. As with any write, `ERR unsure` means that it may have been. |

For example, a rotary with serial 2500 has PU-200 pulsators, which have no diaphragms. So `SERIAL 2500` is refused while a diaphragm or a PU-100 is recorded as fitted, and either the number or that record is wrong. If it's the record, UNFIT the place and try again. If upgrades hide the fitting, change them with UPGRADE or DOWNGRADE while you do. A fitted part that's still shown doesn't stop a correction, even outside its own range. It's marked `(not for this machine)`, and isn't offered.

## The catalog
[example/catalog.txt](example/catalog.txt) shows the format. `model`, `assembly`, `part` or `kit`, with a number and a title, declares an item. An assembly isn't sold whole. These lines describe the item above them:

| Line | Means |
|-|-|
| `only CONDITION` | The item is only for these machines. With several such lines, any one will do. |
| `has POSITION COUNT NUMBER [CONDITION]` | It holds that many of a part or an assembly. |
| `discontinued` | It's offered only while stock lasts. |
| `replaced-by PART [CONDITION]` | That part may take this one's place, but never the reverse. |
| `swaps-with PART [CONDITION]` | Either may take the other's place. |
| `needs COUNT PART [CONDITION]` | Each one needs these adapters. A replacement lists its own, and inherits none. |
| `contains COUNT PART` | The kit holds these. |
| `comes-in KIT` | That kit is brought when this part isn't on the shelf by itself. |

A condition is any of `serials 1000-1999` (either end may be open), `with UPGRADE` and `without UPGRADE`. Where a kit replaces a part, the old part is `replaced-by` the piece that takes its place, and that piece `comes-in` the kit. So two old parts can share one kit.

### Renaming a position
Fittings are saved under their positions' names, so the server refuses a catalog that has no place for one, and names it. To rename `cup` to `teatcup`:

1. Restart on a catalog that has both `has cup 4 CUP` and `has teatcup 4 CUP`. Orders count both until step 4, so do this while no job is open.
2. On each machine, LIST what's under the old name, and FIT the same under the new one, outer parts first: `FIT bail:7/cluster/teatcup/liner LN-30`. If upgrades hide a fitting, change them with UPGRADE or DOWNGRADE while you move it.
3. UNFIT each old place, outer parts first, until it answers `OK unfitted 0`: `UNFIT bail/cluster/cup/liner`. The first UNFIT may bring back an earlier fitting.
4. Restart on the catalog that has only `teatcup`. If a fitting was missed, the server exits with 2 and names it, and the catalog of step 1 still works.

To remove a position or some of its units, do step 3 on the old catalog.

### Renaming an upgrade
The server exits with 2, and changes no saved data, if a machine has an upgrade that the catalog doesn't mention. It names one such upgrade, its machine and its farm. To rename `vsd` to `vs-drive`:

1. Restart on the new catalog, with two more lines that mention the old name: `assembly OLD Old names`, and under it `only with vsd`. A machine shows the wrong parts until step 2, so do this while nobody is ordering or fitting.
2. On each machine that FARM shows `with vsd`, give `UPGRADE vs-drive` and `DOWNGRADE vsd`.
3. Restart without those two lines. If a machine was missed, the server names it, and the catalog of step 1 still works.

## What's proved
The prover has shown that these hold for any catalog that's accepted, any machine and any stock. They say nothing of a request that panics, runs out of time or can't be saved, and they take the store library at its word. They judge ranges and adapters by the machine as it is when it's asked about, and they take as given which fittings are hidden.

**Ranges and upgrades**
- Every part, adapter and kit that FIND offers or PACK brings meets one of its `only` lines in full, if it has any. So does everything in such a kit. The `has`, `each needs` and `short` rows aren't offers, and may name a part that doesn't.
- A machine has a position just when it meets the condition of that `has` line, and the item that holds it is for this machine.

**Quantities**
- A place names exactly the units that the catalog and the fittings put there, and LIST's totals count what's in them.
- FIND and PACK count each part at their places once, however many of the places share it.
- For one place with nothing fitted inside it, that's the catalog's counts, multiplied down each branch and added up across them.

**Replacements and fittings**
- A part's options are itself and all that its replacements lead forward to, less any that don't suit the machine.
- A catalog is refused if a detour leads back along a one-way replacement. While a unit's record has the newer part and isn't hidden, and the same part is listed there, the older one isn't among its options. UNFIT, RETIRE, or a later fitting of that unit or of a part that it's in, ends that record.
- Once an upgrade, a SERIAL or a new catalog has listed another part for a position, an earlier fitting there brings no offer that the listed part wouldn't. The older part can then come back, but only if the fitted one may not take its place on this machine.
- FIT records only an option for what was there. A lookup of that place then finds the same units with the new part. Units outside that place, other machines and the stock stay as they were.
- An UNFIT that's accepted gives each fitted unit at its place just the fittings that its latest FIT ended, and counts those units. One doesn't come back if the catalog has dropped its part, or if a new catalog or a SERIAL has taken away its place. What comes back has no step behind it. Every other fitting stays as it was.
- If the catalog has all of a machine's parts and places, an UNFIT straight after a FIT of the same place restores the parts on record, and the units at every place.
- No change to the saved data alters a machine's model, changes more than one of its serial number, its upgrades and its fittings, or leaves it without a farm.

**SERIAL**
- It gives the chosen machine the number that she asked for. The rest of that machine's record, other machines, the stock, the jobs, her open place and her order stay as they were. If the number is refused, or is the one that the machine has, nothing changes.
- The machine's own number is accepted. Any other is accepted just if, with that number, the model suits the machine, every fitting has a place, and every fitting that lookups showed is still shown. That doesn't count the earlier fittings that are kept for UNFIT.

**A new catalog**
- The startup check of a machine's places passes just if, for each fitting, some choice of upgrades would let a lookup find its unit, with just the fittings hidden around it that were when it was made. The check of its upgrades passes just if each is on the catalog's list of upgrades.
- If the check of places passes, it still does after any FIT, DONE, UNFIT, SERIAL, UPGRADE or DOWNGRADE. UPGRADE accepts just the upgrades on that list.

**FIND**
- Under each installed part are all its options. Under each option are its kits and every adapter that it needs, and under each adapter are that adapter's options. A discontinued part or kit that has run out is left off, and nothing else is offered.

**The packing list**
- Each part and adapter to be fitted is an option for the one that was called for.
- The list has exactly the adapters that its parts need. That counts every part in its kits, even a spare one that won't be fitted.
- The loose parts are exactly those to be fitted, less what the kits hold. None comes while a kit has a spare piece that may take its place.
- Every kit is needed for some `fit` or `adapter` row. One that only holds adapters for another kit's spare pieces may still come back unopened.
- The shelf has every kit and loose part.
- What's supplied and what's short add up to what was wanted.
- A part isn't short if one more could simply be added to the list, with its adapters. That means from the list's spare pieces, the loose stock that's left, and at most one more kit that the part comes in. It doesn't cover using an adapter's replacement.
- The `bring` rows show all of those kits and loose parts, and the `short` rows show all that's short.

**Jobs**
- A TAKE starts one job, under the next number, whose van has just what left the shelf.
- For each part, what RETURN puts back, loose or in kits, and the pieces and adapters that the job has marked as used add up to what was taken. That holds for every job that TAKE, FIT, DONE or UNFIT saves. For the last three, it rests on a check in the next section.
- RETURN raises the stock by exactly that, ends the job, and leaves other jobs and the machines alone. It doesn't consult the catalog for that, and is refused only if the job isn't open or the shelf has no room.
- Within one job, a fitting settles just the waiting and short units at or inside it, and marks a unit's share as used there only if its own piece went on.
- A waiting unit is judged ready to fit only if the machine has it, and its piece is an option there now.
- DONE records a piece only on a unit that FIT could name, and only if it's an option for what that unit showed. It keeps a step back as FIT does, leaves no more than 100,000 fittings, and changes nothing outside those units.
- RETIRE doesn't delete a machine that has an open job.

**TAKE and the dialogue**
- TAKE lowers the stock by exactly the `bring` rows that PACK last showed, and a list is good for one try.
- It refuses a list if the machine's serial number, its upgrades or the count of any part at the order's places has changed, or if the stock no longer covers it.
- FIT, TAKE, DONE, RETURN and SERIAL are confirmed only after the store has said that they're saved.
- Only TAKE, RETURN, RECEIVE and COUNT set a stock level. Only FIT, DONE and UNFIT record or remove a fitting, only SERIAL corrects a serial number, and only RETIRE deletes a machine.
- No request is carried out before a token has been accepted.

`stet prove --list-claims` shows the claims themselves. src/layout.stet is the plain description of a machine that many of them use.

## What's checked as it runs
The server tests these on every call, and would end the request without saving anything if one were false. Some of the proofs above rely on that. That they never are false is only tested.
- When PACK leaves behind a kit that others cover, or turns to every replacement and kit for an adapter as a last resort, the list is still complete and in stock.
- At TAKE, no unit's share lacks an adapter, and the van covers all of the shares.
- Whenever FIT, DONE or UNFIT changes a job, that job has used no more than it took.

## What's only tested
Tests show that these hold for chosen and for random cases, but nothing proves them.

**Reading and answering**
- A catalog's lines and a request's words are read as they're meant, and a good catalog is accepted. Its list of upgrades has just those that it mentions.
- LIST, FIND, ADD, PACK and UNFIT are given the machine and the place that she chose.
- FIND, PACK and UNFIT answer when they should, including an UNFIT straight after a FIT. The known limits below have two cases where they don't.
- The replies are printed rightly. One test compares the whole server's text with a plain model of a shed, through random fittings, orders and power cuts.

**Packing**
- The search for a list ends. It tries a listed part before its replacements, and turns to an adapter's replacements and other kits where the first choice can't be completed.
- No kit comes whose work the other kits' spare pieces could do.

**Fittings**
- Upgrades hide just the fittings that they should, and those come back with their parts. One test compares random fittings and upgrades with a plain model.
- Every machine is checked at startup. FIT and DONE never record a kit, which would stop the server from starting.

**Jobs**
- A job has just the units that were ordered, each gets the piece and the adapters that NOTES.md says, and each kit is saved with what the catalog says it holds.
- A unit is stale just when it should be, and JOB and DONE go by that. DONE fits the units that are waiting at her place.
- A fitting settles its units in every open job, and uses the right job's piece and adapters, even on a unit that they weren't meant for. UNFIT gives those back, and reopens the units.
- RETURN opens kits in the order that NOTES.md gives, and the rows of JOBS, JOB and RETURN are right. One test compares random jobs, fittings and returns with a plain model.
- No catalog stops the server over an open job.

**Saving, races and sizes**
- Technicians can act at once, and confirmed writes survive crashes and power cuts, along with their steps back and their jobs.
- The jobs and fittings that an earlier build saved are read as it left them.
- The server keeps to the sizes in NOTES.md. PACK's time limit, and the `ERR busy` replies, have no test.

test/run.stet packs the largest allowed order, which takes ten to twenty seconds, and follows its job to the end. It also records and takes back the most fittings that a machine may have, and corrects that machine's serial number. Then it fits that many pieces on other units than their job named, and hides them with an upgrade.

To run all the proofs and tests, give `stet prove --thorough` and then `stet test --thorough --scripts`.

## Known limits
- **PACK can run out of time on a small order.** If an adapter comes in about eight kits, and each of those holds a part that needs more of that adapter than the kit has, PACK answers `ERR busy` after 30 seconds. Trying again doesn't help, and she gets no list even for the other parts.
- **UNFIT wrongly answers `ERR not_a_part`** if an upgrade has put an assembly in the fitted part's place. DOWNGRADE, UNFIT and UPGRADE again.
- **Old stock doesn't always go first.** If a part lists a newer replacement above a discontinued one, PACK brings the newer one. It also brings an adapter's replacement while the discontinued adapter is in stock, if the replacement has fewer `needs` lines of its own.
- **RETURN can count sealed kits as opened.** The server isn't told which kit she opened. If two kinds of kit hold a piece that was used, it may pick the wrong one, and shelve that kit's contents as loose pieces. The total of each piece is still right.
- **A catalog that isn't UTF-8 makes the server exit with 1,** where a malformed line makes it exit with 2.
- **Confirmed writes can be lost if the data folder is damaged or replaced.** If a file there is cut short after a crash, the server starts without the writes that were cut off. If the folder is replaced while the server runs, it goes on confirming writes that are missing after a restart. So keep backups, and stop the server before you copy or restore that folder.
- **A job can give scarce pieces to the inside of a part that it's replacing.** If she orders two pulsators and their diaphragms, with one pulsator and one service kit in stock, JOB puts both at the first bail and nothing at the second.
- **UNFIT of a part that an upgrade has displaced also forgets what has been fitted inside the part that took its place.**
- **A whole part is offered even if a piece that's built into it is out of range,** though a kit isn't.
- **Starting can be slow if one part's replacements mention many upgrades.** With fittings inside such a part, each upgrade can double the time. One catalog with 18 of them took a minute.
- **PACK can show one adapter on two `adapter` rows.** Its `bring` row has the right total.
