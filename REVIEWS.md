# Reviews

## 2027-01-08, at 6631b5b
I read the code and drove the built server over TCP. These showed nothing wrong:
- Odd numbers, text and line endings, a line cut off, strangers, and a second server on the same data.
- Eight technicians taking, returning and correcting at once, through eight kills. The shelf and the vans added up each time.
- Data saved by two older versions, a catalog of 100,000 parts, and three open jobs of 100,000 units through a restart.

I also packed about 27,000 orders on 2,300 random catalogs, with jobs, fittings, upgrades, SERIAL and restarts between them. Nothing panicked, an UNFIT straight after a FIT always undid it, and no restart changed a lookup. But six PACKs timed out, which led to bug 1.

Each case below starts with new data, the example catalog with the changes given, and a chosen ROTARY-50 with serial 1500.

### Bugs
**1. PACK can't answer a one-bail order when an adapter comes in several kits that need it themselves.**
- Catalog: add eight kits, MK-1 to MK-8, each with `contains 1 AD-1` and `contains 1 CL-5`. Give CL-5 a `comes-in` line for each.
- Input: COUNT 20 of each kit, 4 LN-30, and 1 each of PU-200, AD-1 and AD-2. Then ORDER, `ADD bail:7` and PACK.
- Right: at once, `bring 4 x LN-30`, with the O-ring and the pulsator short. An AD-1 needs two clamps, and each kit has only one. The order has six units, far inside every limit.
- Seen: `ERR busy the server is busy, try again later` after 30 seconds on an idle server, and the same when tried again. She gets no list, even for the liners. With seven of the kits in stock the right list takes 7 seconds, and with six, 0.5. The random catalogs that timed out had at most 22 parts and 7 kits.

**2. UNFIT is refused for a fitting that an upgrade has displaced with an assembly.**
- Catalog: change `has pump 1 VP-2 with vsd` to `has pump 1 VSD with vsd`, and add `assembly VSD Drive set` with `has pump 1 VP-2`.
- Input: `FIT pump VP-1`, `UPGRADE vsd`, `UNFIT pump`.
- Right: `OK unfitted 1 at /pump`. NOTES.md says that UNFIT takes back a FIT, "even one that an upgrade has displaced".
- Seen: `ERR not_a_part`. The fitting stays on record, and UNFIT works only after `DOWNGRADE vsd`.

**3. PACK takes a replacement while its discontinued part is still in stock.**
- Catalog: under LN-10, add `replaced-by LN-30` above `replaced-by LN-20`.
- Input: `COUNT LN-20 4`, `COUNT LN-30 4`, ORDER, `ADD bail:7/cluster/cup/liner`, PACK.
- Right: `bring 4 x LN-20`. It's discontinued and replaced by LN-30, and NOTES.md says that such stock "is used ahead of its replacement".
- Seen: `bring 4 x LN-30`. Once those are fitted, the LN-20 can't be used there.

### For the owner to decide
I tried the gaps that README.md and NOTES.md name. These work as they say, but could hurt a technician. The worst come first.

1. **An open job ignores a corrected serial number's adapters.** Take a PU-200 at serial 2500, and then `SERIAL 1500`. JOB still says to fit it, with no adapters and no warning, and DONE records it. The other way around, DONE uses up an AD-1, an AD-2 and two CL-5 that the machine doesn't need, so RETURN leaves them off the shelf. Should JOB warn, or DONE refuse?
2. **JOB goes on naming a piece that's now out of range.** Take 4 LN-31, and then `SERIAL 1199`. JOB says `fit 4 x LN-31`, unmarked. She learns only from DONE's `ERR stale`, when they may be on already.
3. **Correcting a FIT with another FIT overstates the stock.** Take 4 LN-30, FIT LN-20 there by mistake, and then FIT LN-30. RETURN puts 4 LN-30 on the shelf, though they're in the machine. With UNFIT between the two, it comes out right.
4. **A confirmed fitting can drop out of lookups with no warning.**
   - FIT `bail:7/pulsator/diaphragm PD-20`, and then `bail:7/pulsator PU-200` by mistake. After `SERIAL 2500`, `UNFIT bail:7/pulsator` and `SERIAL 1500`, the diaphragms are PD-10 again.
   - Only one step back is kept. After FIT LN-30 twice and LN-31 once, two UNFITs show LN-10, and not the first LN-30.
   - A new catalog that lists another liner, which doesn't lead to the fitted LN-30, starts and shows the listed one.
   - A SERIAL that's refused for a fitted meter is accepted after `DOWNGRADE meters`. If the new number lists another meter, that one shows after the next UPGRADE.
5. **A kit's spare pieces need their adapters too.** Give PS-20 `needs 1 CL-5`, and have CL-5 come in a pack of ten. With PK-20 in stock but no clamps, diaphragms are short, and nothing says why. With a pack in stock, she brings it for the spare spring, and it comes back unopened. That goes against rule 5 in NOTES.md, though rule 3 asks for it.
6. **A part can be short when it needn't be.** If A may become X or Y, B may become X or Z, and the shelf has an X and a Y, then B is short. And a PU-200 that's already on its adapters can't be replaced unless another set is in stock.
7. **A dialogue follows a machine's name.** If someone retires `shed` and installs a HERRINGBONE-20 under that name, her next FIT is recorded on the new machine, with no warning.
8. **A data file that's cut short after a crash loses confirmed writes.** After 200 RECEIVEs and a kill, I cut the journal in half. The server logged that it had removed 32 bytes, and started with 71 in stock. After a clean stop it refuses to start. This is the store library's way, and README.md says nothing of backups.

A catalog that isn't UTF-8 is also refused with exit code 1, where NOTES.md gives 2 for a malformed one.

## 2027-01-08, at 93dfcbe
The code is the same as above, so I looked where that review didn't, and haven't repeated its findings. These showed nothing wrong:
- About 10,000 kills and restarts on randomly edited catalogs, among fittings and open jobs. Nothing panicked, a refused catalog changed nothing, RETURN matched JOB's `van` rows, and an UNFIT straight after a FIT or a DONE restored the jobs too.
- Writes that fail and then work again, a catalog and a data folder reached through links, a catalog overwritten while in use, and README.md's steps for renaming a position.
- Eight PACKs that time out at once, and a client that never reads. Neither held up another technician. A stop during such a PACK was clean.
- 50,000 farms, 100 machines on a farm, and 1,000 places on an order. Whole machines of 500 different parts, with shared kits and scarce adapters, packed in under 2 seconds.

I also compared about 117,000 packing lists, on 4,700 small random catalogs, with a brute-force search. None lacked a piece or an adapter. But 226 had a kit that the rest of the list made needless, which led to bug 2, and 30 orders for just one part were short when they needn't be, as README.md allows.

Each case below starts with new data, the example catalog with the changes given, and a chosen ROTARY-50 with serial 1500.

### Bugs
**1. After a catalog renames an upgrade, she's sent with the wrong part, and nothing warns of it.**
- Input: `UPGRADE vsd`, `FIT pump VP-2`, `COUNT VP-1 1`, `COUNT VP-2 1`. Restart on a catalog that has `vs-drive` for each `vsd`. Choose the machine, and then ORDER, `ADD pump`, PACK.
- Right: the server refuses that catalog and names the machine, as it does for a renamed model, fitted part or fitted position, or at least it warns. NOTES.md doesn't list that refusal, but it says that "an upgrade has to be one that the catalog mentions", and rule 7 says that lookups show a confirmed fitting.
- Seen: it starts, and logs nothing about it. MACHINE still says `with vsd`, but LIST shows the VP-1, and PACK says `bring 1 x VP-1 Vane vacuum pump`. Renaming `meters` likewise hides 50 fitted meters. `UPGRADE vs-drive` brings the VP-2 back, but nothing says which machines need it.

**2. PACK brings a second kit for parts that a kit on the list already covers.**
- Catalog: add `kit PK-10 Old service kit`, with `contains 2 PD-10` and `contains 1 PS-10`. Give PD-10 and PS-10 `comes-in PK-10`, and OR-7 `comes-in PK-20`.
- Input: `COUNT PK-10 50`, `COUNT PK-20 50`, ORDER, ADD each of `bail/pulsator/diaphragm`, `bail/pulsator/seal` and `bail/pulsator/spring`, and PACK.
- Right: just `bring 50 x PK-20`. Those have to come for the seals, and they hold all the diaphragms and springs too. SPEC.md and rule 5 rule out ordering again what a kit contains. It isn't a case of old stock going first, since PACK leaves the PK-10 behind if the springs aren't ordered, and leaves the old parts behind if they're loose.
- Seen: `bring 50 x PK-10` as well, with `spare 100 x PD-20` and `spare 50 x PS-20`. She opens 100 kits, fits the discontinued parts, and returns their 150 replacements loose.
- A smaller case: have LN-30 and LN-31 come in a kit with two of each, and order `bail:7/cluster/cup/liner`. With one kit in stock, it fills the order. With two, PACK brings both.

**3. PACK takes an adapter's replacement while the discontinued adapter is in stock.**
- Catalog: add `part AD-3 Clip-on adapter`, and give AD-1 `discontinued` and `replaced-by AD-3`.
- Input: COUNT 2 CL-5, and 1 each of PU-200, AD-1, AD-2 and AD-3. Then ORDER, `ADD bail:7/pulsator`, PACK.
- Right: the AD-1 and its two clamps. NOTES.md says that such stock "is used ahead of its replacement", and makes no exception for adapters.
- Seen: `adapter 1 x AD-3 for AD-1`. The AD-1 comes only once AD-3 has run out. A test in src/load.tests expects that for an adapter that isn't discontinued, so it may be the note that's wrong.

### For the owner to decide
These go against nothing in NOTES.md, but could hurt a technician. The worst come first.

1. **A job can give its only service kit to the pulsator that it's replacing.** On the unchanged catalog, stock one PU-100 and one PK-20, and take `bail:7-8/pulsator` with `bail:7-8/pulsator/diaphragm`. JOB puts both the pulsator and the diaphragms at bail 7, and bail 8 gets nothing. If she then does `DONE 1` and `FIT bail:8/pulsator/diaphragm PD-20`, RETURN puts the kit on the shelf as unopened.
2. **A piece that goes on another unit is put back on the shelf.** Take 2 LN-20 and 2 LN-30 for bail 7's liners, fit them the other way around from JOB's rows, and record that with FIT. RETURN adds all four to the stock, though the van is empty. The same happens if liners taken for bail 7 are fitted at bail 8.
3. **RETURN can record sealed kits as opened.** Have LN-30 come in a kit CK-1, of 4 LN-30 and 1 OR-7. Take 3 CK-1 and a PK-20 for `bail:1-3/cluster` and bail 7's diaphragms, pulsator seals and spring. `DONE 1 bail:7` uses exactly what's in the PK-20, but RETURN gives 12 loose LN-30, 3 OR-7 and no CK-1. That's the order that NOTES.md gives, though README.md says that an unopened kit goes back whole.
4. **UNFIT of a displaced part forgets fittings in the part that displaced it.** Give both pumps `has spring 1 PS-10`. After `FIT pump VP-1`, `UPGRADE vsd`, `FIT pump/spring PS-20` and `UNFIT pump`, the VP-2's spring is PS-10 again.
5. **A whole part is offered with an out-of-range piece inside it,** though a kit isn't. Give PC-20 `only serials 2000-`. PACK brings a PU-200, and once it's fitted, its coils are `(not for this machine)`.
6. **The first kit listed is taken, however large.** Have OR-7 come first in a kit of 1 VP-1 and 1 OR-7, and then in PK-20, with three of each in stock. For one pulsator's seals she brings three vacuum pumps, where one PK-20 would do.
7. **DONE doesn't say which unit is stale.** Take four liners and a VP-1, and then `UPGRADE vsd`. `DONE 1` records nothing, and tells her to "PACK again". JOB marks no row.
8. **A data folder that's replaced while the server runs goes unnoticed.** I moved it aside and put a copy in its place. Two more RECEIVEs were confirmed, and were missing after a restart.
9. **Starting takes twice as long for each upgrade that one part's replacements mention.** List a PU-300 `with smart` above the PU-100 `without smart`, and give it replacements that each need a different upgrade. Fit 50 PU-100, and then their diaphragms. A restart takes 3 seconds with 14 such upgrades, and 57 with 18. I doubt that a real catalog has so many.

PACK can also print one adapter on two rows. If PU-200 `needs 1 CL-5`, the list has `adapter 1 x CL-5` and `adapter 2 x CL-5`, and rightly brings three.
