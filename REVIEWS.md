# Reviews

## 2027-01-08, at 6631b5b
I read the code and drove the built server over TCP. These showed nothing wrong:
- Odd numbers, text and line endings, a line cut off, strangers, and a second server on the same data.
- Eight technicians taking, returning and correcting at once, through eight kills. The shelf and the vans added up each time.
- Data saved by two older versions, a catalog of 100,000 parts, and three open jobs of 100,000 units through a restart.

I also packed about 27,000 orders on 2,300 random catalogs, with jobs, fittings, upgrades, SERIAL and restarts between them. Nothing panicked, an UNFIT straight after a FIT always undid it, and no restart changed a lookup. But six PACKs timed out, which led to bug 1.

Each case below starts with new data, the example catalog with the changes given, and a chosen ROTARY-50 with serial 1500.

### Bugs
**1. PACK can't answer a one-bail order when an adapter comes in several kits that need it themselves.**
- Catalog: add eight kits, MK-1 to MK-8, each with `contains 1 AD-1` and `contains 1 CL-5`. Give CL-5 a `comes-in` line for each.
- Input: COUNT 20 of each kit, 4 LN-30, and 1 each of PU-200, AD-1 and AD-2. Then ORDER, `ADD bail:7` and PACK.
- Right: at once, `bring 4 x LN-30`, with the O-ring and the pulsator short. An AD-1 needs two clamps, and each kit has only one. The order has six units, far inside every limit.
- Seen: `ERR busy the server is busy, try again later` after 30 seconds on an idle server, and the same when tried again. She gets no list, even for the liners. With seven of the kits in stock the right list takes 7 seconds, and with six, 0.5. The random catalogs that timed out had at most 22 parts and 7 kits.

**2. UNFIT is refused for a fitting that an upgrade has displaced with an assembly.**
- Catalog: change `has pump 1 VP-2 with vsd` to `has pump 1 VSD with vsd`, and add `assembly VSD Drive set` with `has pump 1 VP-2`.
- Input: `FIT pump VP-1`, `UPGRADE vsd`, `UNFIT pump`.
- Right: `OK unfitted 1 at /pump`. NOTES.md says that UNFIT takes back a FIT, "even one that an upgrade has displaced".
- Seen: `ERR not_a_part`. The fitting stays on record, and UNFIT works only after `DOWNGRADE vsd`.

**3. PACK takes a replacement while its discontinued part is still in stock.**
- Catalog: under LN-10, add `replaced-by LN-30` above `replaced-by LN-20`.
- Input: `COUNT LN-20 4`, `COUNT LN-30 4`, ORDER, `ADD bail:7/cluster/cup/liner`, PACK.
- Right: `bring 4 x LN-20`. It's discontinued and replaced by LN-30, and NOTES.md says that such stock "is used ahead of its replacement".
- Seen: `bring 4 x LN-30`. Once those are fitted, the LN-20 can't be used there.

### For the owner to decide
I tried the gaps that README.md and NOTES.md name. These work as they say, but could hurt a technician. The worst come first.

1. **An open job ignores a corrected serial number's adapters.** Take a PU-200 at serial 2500, and then `SERIAL 1500`. JOB still says to fit it, with no adapters and no warning, and DONE records it. The other way around, DONE uses up an AD-1, an AD-2 and two CL-5 that the machine doesn't need, so RETURN leaves them off the shelf. Should JOB warn, or DONE refuse?
2. **JOB goes on naming a piece that's now out of range.** Take 4 LN-31, and then `SERIAL 1199`. JOB says `fit 4 x LN-31`, unmarked. She learns only from DONE's `ERR stale`, when they may be on already.
3. **Correcting a FIT with another FIT overstates the stock.** Take 4 LN-30, FIT LN-20 there by mistake, and then FIT LN-30. RETURN puts 4 LN-30 on the shelf, though they're in the machine. With UNFIT between the two, it comes out right.
4. **A confirmed fitting can drop out of lookups with no warning.**
   - FIT `bail:7/pulsator/diaphragm PD-20`, and then `bail:7/pulsator PU-200` by mistake. After `SERIAL 2500`, `UNFIT bail:7/pulsator` and `SERIAL 1500`, the diaphragms are PD-10 again.
   - Only one step back is kept. After FIT LN-30 twice and LN-31 once, two UNFITs show LN-10, and not the first LN-30.
   - A new catalog that lists another liner, which doesn't lead to the fitted LN-30, starts and shows the listed one.
   - A SERIAL that's refused for a fitted meter is accepted after `DOWNGRADE meters`. If the new number lists another meter, that one shows after the next UPGRADE.
5. **A kit's spare pieces need their adapters too.** Give PS-20 `needs 1 CL-5`, and have CL-5 come in a pack of ten. With PK-20 in stock but no clamps, diaphragms are short, and nothing says why. With a pack in stock, she brings it for the spare spring, and it comes back unopened. That goes against rule 5 in NOTES.md, though rule 3 asks for it.
6. **A part can be short when it needn't be.** If A may become X or Y, B may become X or Z, and the shelf has an X and a Y, then B is short. And a PU-200 that's already on its adapters can't be replaced unless another set is in stock.
7. **A dialogue follows a machine's name.** If someone retires `shed` and installs a HERRINGBONE-20 under that name, her next FIT is recorded on the new machine, with no warning.
8. **A data file that's cut short after a crash loses confirmed writes.** After 200 RECEIVEs and a kill, I cut the journal in half. The server logged that it had removed 32 bytes, and started with 71 in stock. After a clean stop it refuses to start. This is the store library's way, and README.md says nothing of backups.

A catalog that isn't UTF-8 is also refused with exit code 1, where NOTES.md gives 2 for a malformed one.
